# Notes

## Open questions
- **What about a manager who was removed before senders were saved?** Their invitations can't be told from anyone else's, so they work until they expire, a week after they were sent, or until another manager is disabled or demoted. If a manager has left lately, withdraw the invitations in People that you don't know.
- **Is someone who's invited as a manager one yet?** The app says no, since they can't have invited anyone. So disabling or demoting them withdraws nothing.
- **Should names that only look alike be refused too?** They aren't. Names are compared as tables' are, so "Manager" with a Cyrillic "а", or with an invisible character in it, is another name. A name is also free for anyone once its owner has changed it. Only having managers set every name would close both.

## Rules that must always hold
Who may do what:
- Nobody sees anything without signing in, and nobody gets an account without a manager's invitation.
- Nobody gets an account through an invitation whose sender was disabled or demoted before it was accepted.
- No change gives an account a name that another account has, whatever the capitals or extra spaces. Invited and disabled accounts count too.
- A **viewer**, such as a trustee, sees the charts and downloads their figures. They change nothing, and never learn who counted a table.
- **Staff** also start this hour's round, and count its tables while it's open.
- Only a **manager** changes the tables or the time zone, invites people and gives roles, adds a round for an earlier hour and fills it in, corrects a closed round or deletes one.

Counting:
- Nobody replaces a table's count without having seen it first.
- A count never has more people and belongings than its table has seats.
- A count is saved with the account that made it, and only goes when its round is deleted.
- An hour has at most one round, even the one that repeats in autumn, and an hour that hasn't come has none.
- A round keeps the hour and the tables that were listed when it began, so changing the furniture never rewrites the past.

The charts:
- A round joins the charts only when every one of its tables has been counted.
- A party is never split across tables, and never takes a seat that holds a person.
- A seat that holds only belongings isn't empty, until the switch clears them away. Clearing never leaves less room, and changes nothing that's saved.
- In Patterns, a zero always means never, and "100%" means every round.

## Other rules that you'd notice
- An invitation belongs to whoever sent it last. Disabling or demoting a manager withdraws all of theirs that haven't been accepted, and any that have no known sender. Enabling or promoting them brings none back.
- People shows who invited each person, by that manager's name today. It's blank where that isn't known.
- A rename or an invitation that asks for someone else's name gets "Someone already has that name.", changes nothing and sends no mail. Accounts that already share a name keep it, and may change its capitals or be invited again under it.
- A manager who's added at start-up gets the first name that's free of "Manager", "Manager 2", "Manager 3" and so on.
- A round belongs to the hour on the library's clock in which it's started, so one begun at 2:55 is the 2 PM round. Whoever starts it second joins the first. It can't start until there's a time zone and a table.
- An hour that's skipped when summer time begins can't have a round.
- A round closes to staff 60 minutes after it's started, so that it stays a picture of one moment.
- A round that a manager adds for an earlier hour, as from a paper sheet, has today's tables. Staff can read it, but only managers type it in. If its day is more than 364 days before today on the library's clock, it gets "That's a year or more ago. Check the year." Older rounds that are saved can still be seen, corrected and deleted.
- Changing the time zone moves no round that's already there, and is refused while that would leave one in the future.
- Parties share tables, so five empty seats at one table hold two parties of two. A second switch counts only the tables that are wholly free, at one party each.
- A family is four, unless the reader picks two or three.
- Parties of two, three and four are alternatives. Each figure supposes that only parties of that size came.
- An hour is marked "No table" when there were enough empty seats for the family but no table for it, and "Half empty" as well when at least half of all seats were empty. With too few empty seats, it's "Full".
- A day opens on its emptiest "No table" hour, as staff found it, or else on its latest finished round.
- Patterns go back one, four or twelve weeks from today, and are worked out when they're opened. Their "no table" counts include the rounds that were full. An average of ten or more is shown as a whole number.
- An average above zero that would round to "0.0" is shown as "<0.1". A share that would wrongly round to "0%" or "100%" is shown as "<1%" or ">99%", and sorts between its neighbors.
- In Patterns, a table that was renamed or resized has one row, with its name and seats from the latest finished round that had it.
- A table's count isn't kept until its Save is pressed, so the page asks before one is left. If the round closes first, it's shown as "Not saved".
- A library has up to 200 tables, each with 1 to 20 seats and a name of its own, whatever the capitals or extra spaces.
