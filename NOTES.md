# Notes

## Open questions
None.

## Rules that must always hold
Who may do what:
- Nobody sees anything without signing in, and nobody gets an account without a manager's invitation.
- Nobody gets an account through an invitation whose sender was disabled or demoted before it was accepted.
- No change gives an account a name that another account has, whatever the capitals or extra spaces. Invited and disabled accounts count too.
- A **viewer**, such as a trustee, sees the charts and downloads their figures. They change nothing, and never learn who counted a table.
- **Staff** also start this hour's round, and count its tables while it's open.
- Only a **manager** changes the tables, their areas or the time zone, invites people and gives roles, adds a round for an earlier hour and fills it in, corrects a closed round or deletes one.

Counting:
- Nobody replaces a table's count without having seen it first.
- A repeated tap never saves or picks anything for another table, within a second of the first one's result.
- Picks that the round's closing cut off are never hidden. Their table shows with its "Not saved" line, whatever the switch and the area.
- A count never has more people and belongings than its table has seats.
- "Out of use" is a count like any other, in place of numbers, and lasts for that round alone.
- A press of "Whole area out of use" puts the whole area out of use or saves nothing, even if the server stops partway. It never changes a table in another area, or another round.
- A count is saved with the account that made it, and only goes when its round is deleted.
- An hour has at most one round, even the one that repeats in autumn, and an hour that hasn't come has none.
- A round keeps the hour and the tables that were listed when it began, so changing the furniture never rewrites the past. Moving a table to another area changes no figure of a round that has begun.

The charts:
- A round joins the charts only when every one of its tables has been counted, in every area.
- A table that's out of use, or outside the chosen areas, never adds a seat or a party, whatever the switches.
- No screen shows a table that's out of use as empty. A tab that's left open across an upgrade shows the right figures, or else takes in no new ones and asks to be reloaded.
- In every round, the areas' seats, empty seats and parties add up to the whole library's.
- A party is never split across tables, and never takes a seat that holds a person.
- A seat that holds only belongings isn't empty, until the switch clears them away. Clearing never leaves less room, and changes nothing that's saved.
- In Patterns, a zero always means never, and "100%" means every round.

## Other rules that you'd notice
- An invitation belongs to whoever sent it last. Disabling or demoting a manager withdraws all of theirs that haven't been accepted, and any that have no known sender. Enabling or promoting them brings none back.
- An invitation with no known sender works until it expires, a week after it was sent, or until a manager is next disabled or demoted. That's so even if its sender was removed before senders were saved.
- Someone who's invited as a manager isn't one until they accept, so disabling or demoting them withdraws nothing.
- Names that only look alike, as with a Cyrillic "а" or an invisible character, are different names. A name is free for anyone once its owner has changed it.
- People shows who invited each person, by that manager's name today. It's blank where that isn't known.
- A rename or an invitation that asks for someone else's name gets "Someone already has that name.", changes nothing and sends no mail. Accounts that already share a name keep it, and may change its capitals or be invited again under it.
- A manager who's added at start-up gets the first name that's free of "Manager", "Manager 2", "Manager 3" and so on.
- A round belongs to the hour on the library's clock in which it's started, so one begun at 2:55 is the 2 PM round. Whoever starts it second joins the first. It can't start until there's a time zone and a table.
- An hour that's skipped when summer time begins can't have a round.
- A round closes to staff 60 minutes after it's started, so that it stays a picture of one moment.
- A round that a manager adds for an earlier hour, as from a paper sheet, has today's tables and areas. Staff can read it, but only managers type it in. If its day is more than 364 days before today on the library's clock, it gets "That's a year or more ago. Check the year." Older rounds that are saved can still be seen, corrected and deleted.
- Changing the time zone moves no round that's already there, and is refused while that would leave one in the future.
- Parties share tables, so five empty seats at one table hold two parties of two. A second switch counts only the tables that are wholly free, at one party each.
- A family is four, unless the reader picks two or three.
- Parties of two, three and four are alternatives. Each figure supposes that only parties of that size came.
- An hour is marked "No table" when there were enough empty seats for the family but no table for it, and "Half empty" as well when at least half of the seats in use were empty. With too few empty seats, it's "Full".
- A finished round with no table in use in the chosen areas is marked "No seats" and has no bars. It's left out of averages, "no table" counts and the CSV file. Its headline is "At 5 PM, every table was out of use.", or "At 5 PM, there were no tables in the chosen areas." if that round had none there.
- If some finished rounds had seats in the chosen areas and others had none, By day and Patterns say "in every round that had seats." for "in every round." That, or the "had no table in" wording, then ends with "1 round with no seats is left out.", "2 rounds with no seats are left out." and so on. The number includes rounds that had no tables there, but not unfinished ones.
- A headline is in the warning color when it says that a family had no table, even if that's because the room was full or had no seats.
- With forced colors, as in high contrast mode, the bars and their key are hollow for empty seats, dotted for parties of two, striped for three and solid for four. The chosen hour and a picked number have the system's highlight. A seat that holds a person is solid, one with belongings has a bag, and an empty one is hollow.
- A day opens on its emptiest "No table" hour, as staff found it, or else on its latest finished round that had seats, or else on its latest finished round. All of that goes by the chosen areas. So it doesn't open on a "No seats" hour while another finished round has seats, though the reader can still pick that hour.
- Patterns go back one, four or twelve weeks from today, and are worked out when they're opened. Their "no table" counts include the rounds that were full. An average of ten or more is shown as a whole number.
- An average above zero that would round to "0.0" is shown as "<0.1". A share that would wrongly round to "0%" or "100%" is shown as "<1%" or ">99%", and sorts between its neighbors.
- In Patterns, a table that was renamed or resized has one row, with its name and seats from the latest finished round that had it in the chosen areas.
- A table's "Out of use" is the number of finished rounds that found it so. Those aren't among its "Rounds" or in its shares. With no rounds left, its shares show "–" and sort as less than "0%".
- The second in which the tables take no taps also follows a Save or a Replace that's refused, or made by key. It doesn't follow someone else's save, Change or "Whole area out of use". A tap that begins in it does nothing, however long it's held.
- A table's count isn't kept until its Save is pressed, so the page asks before one is left. If the round closes first, it's shown as "Not saved".
- A tab that's told "This page is out of date." on a round's screen can't save a count until it's reloaded, and the reload drops its unsaved picks.
- A library has up to 200 tables, each with 1 to 20 seats and a name of its own, whatever the capitals or extra spaces.
- A table may have an area, whose name has up to 40 characters once extra spaces are dropped. A name that an area has, whatever the capitals or extra spaces, means that area, even if it has no tables now. Blank means "No area", and the names "No area" and "Whole library" are refused.
- Renaming an area shows in past rounds too. It can't take another area's name, and areas are never merged or deleted.
- Staff can narrow a round's screen to one area, and keep their unsaved picks in the others. Its progress stays the whole round's.
- On a screen that's narrowed to an area, or to "No area", whoever may count has "Whole area out of use", until all of its tables are saved so. It asks first. A yes saves every table that the round has there as out of use, in their name, even one that has numbers. One that's already out of use keeps its counter's name and time.
- That question lists the numbers that it would replace, since counted tables may be hidden. If a table in the area has been given other numbers since it was asked, nothing is saved. One that has been put out of use meanwhile stops nothing. If the button goes before they answer, as when the round closes, so does the question, and the screen says so.
- Once an area is saved as out of use, that person's unsaved picks in it are dropped, and the others stay. If it can't be saved, the screen says why and they all stay.
- On By day and Patterns, a reader chooses one or more areas, or "Whole library". They're offered the areas of the rounds on show and any that they've chosen, and the choice is hidden while that's only "No area". On By day an unfinished round is on show, since its hour is on the chart. In Patterns only finished rounds are. Like the switches, the choice carries between both screens until the page is reloaded. A choice of "No area" stays in force while it's hidden, and the screen says so.
- Every figure, mark, sentence and picture goes by the tables that were in the chosen areas in each round. The room's picture groups them by area, in alphabetical order with "No area" last.
- The CSV file follows the choice. "Areas" has "Whole library", or the chosen names in alphabetical order, joined by "; ". "Seats out of use" counts those in the chosen areas. If a name has a character outside ASCII, the file begins with a byte-order mark, which Excel needs. A name that could run as a formula gets a ' before it.
