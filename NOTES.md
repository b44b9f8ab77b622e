# Notes

## Open questions
None.

## Rules that must always hold
Who may do what:
- Nobody sees anything without signing in, and nobody gets an account without a manager's invitation.
- Nobody gets an account through an invitation whose sender was disabled or demoted before it was accepted. Its sender is whoever sent it last, and enabling or promoting them doesn't bring it back. One with no known sender goes when any manager is next disabled or demoted, and someone who's invited as a manager isn't one until they accept.
- No change gives an account a name that another account has, whatever the capitals or extra spaces. Invited and disabled accounts count too.
- A **viewer**, such as a trustee, sees the charts and downloads their figures. They change nothing, and never learn who counted a table.
- **Staff** also start this hour's round, and count its tables while it's open.
- Only a **manager** changes the tables, their areas or the time zone, invites people and gives roles, adds a round for an earlier hour and fills it in, corrects a closed round or deletes one.

Counting:
- Nobody replaces a table's count without having seen it first.
- A repeated tap never saves or picks anything for another table, within a second of the first one's result. For that second after a person's own Save, "Replace with mine", "Keep theirs" or Cancel, even one that's refused or made by key, the tables are dimmed. A tap or a click that begins then does nothing, however long it's held, but keys work. Change, "Whole area out of use" and someone else's save start no pause.
- Picks that the round's closing cut off are never hidden. Their table shows with its "Not saved" line, whatever the switch and the area.
- A count never has more people and belongings than its table has seats.
- "Out of use" is a count like any other, in place of numbers, and lasts for that round alone.
- A press of "Whole area out of use" puts the whole area out of use or saves nothing, even if the server stops partway. It never changes a table in another area, or another round.
- A count is saved with the account that made it, and only goes when its round is deleted.
- An hour has at most one round, even the one that repeats in autumn. An hour that hasn't come has none, and nor does one that's skipped when summer time begins.
- A round keeps the hour and the tables that were listed when it began, so changing the furniture or the time zone never rewrites the past. Moving a table to another area changes no figure of a round that has begun.

The charts:
- A round joins the charts only when every one of its tables has been counted, in every area.
- A table that's out of use, or outside the chosen areas, never adds a seat or a party, whatever the switches.
- No screen shows a table that's out of use as empty. A tab that's left open across an upgrade shows the right figures, or else takes in no new ones and asks to be reloaded.
- In every round, the areas' seats, empty seats and parties add up to the whole library's.
- A party is never split across tables, and never takes a seat that holds a person.
- A seat that holds only belongings isn't empty, until the switch clears them away. Clearing never leaves less room, and changes nothing that's saved.
- In Patterns, a zero always means never, and "100%" means every round. So an average that would wrongly round to "0.0" is shown as "<0.1". A share that would wrongly round to "0%" or "100%" is shown as "<1%" or ">99%", and sorts between its neighbors.

## Other rules that you'd notice
People:
- An invitation expires a week after it was sent. People shows who sent each person's, by that manager's name today, or a blank where that isn't known.
- A rename or an invitation that asks for a name that someone else has now gets "Someone already has that name.", changes nothing and sends no mail. Accounts that already share a name may change its capitals, or be invited again under it. Names that only look alike, as with a Cyrillic "а" or an invisible character, are different names.
- A manager who's added at start-up gets the first name that's free of "Manager", "Manager 2", "Manager 3" and so on.

Tables and areas:
- A table has 1 to 20 seats. Its name and its area's have up to 40 characters, and are saved without extra spaces.
- Typing a name that an area has means that area, even if it has no tables now. Blank means "No area".
- Renaming an area shows in past rounds too. Areas are never merged.

Rounds:
- A round belongs to the hour on the library's clock in which it's started, so one begun at 2:55 is the 2 PM round. Whoever starts it second joins the first. It can't start until there's a time zone and a table.
- A round that a manager adds for an earlier hour has today's tables and areas, and staff can read it. A day that's too long ago on the library's clock gets "That's a year or more ago. Check the year."
- A table's count isn't kept until its Save is pressed, so the page asks before one is left.
- A tab that's told "This page is out of date." on a round's screen can't save a count until it's reloaded, and the reload drops its unsaved picks.
- Staff can narrow a round's screen to one area, and keep their unsaved picks in the others. Its progress is the whole round's.
- On a screen that's narrowed to an area, or to "No area", whoever may count has "Whole area out of use", until all of its tables are saved so. A yes to its question saves them in that person's name, even those that have numbers, and drops that person's unsaved picks in that area alone. If it can't be saved, the screen says why and every pick stays.
- That question lists the numbers that it would replace, since counted tables may be hidden, and only those count as seen. If the button goes before it's answered, as when the round closes, so does the question, and the screen says so.

The charts:
- Parties share tables unless the second switch is on, so five empty seats at one table hold two parties of two. Parties of two, three and four are alternatives, and each figure supposes that only parties of that size came.
- A family is four, unless the reader picks two or three.
- An hour is marked "No table" when there were enough empty seats for the family but no table for it, and "Half empty" as well when at least half of the seats in use were empty. With too few empty seats, it's "Full".
- A finished round with no table in use in the chosen areas is marked "No seats", has no bars, and is left out of averages, "no table" counts and the CSV file. Its headline is "At 5 PM, every table was out of use.", or "At 5 PM, there were no tables in the chosen areas." if it had none there. If other rounds had seats, By day and Patterns say "in every round that had seats." for "in every round.", and end that or the "had no table in" wording with "1 round with no seats is left out.", "2 rounds with no seats are left out." and so on.
- A headline is in the warning color when it says that a family had no table, even if that's because the room was full or had no seats.
- A day opens on its emptiest "No table" hour as staff found it, and on the later of two that are equal. With none, it opens on its latest finished round that had seats, or else on its latest finished round.
- Patterns go back one, four or twelve weeks from today, and are worked out when they're opened. Their "no table" counts include the rounds that were full. An average of ten or more is shown as a whole number.
- In Patterns, a table that was renamed or resized has one row. If every round found it out of use, its shares show "–" and sort as less than "0%".
- On By day and Patterns, a reader chooses one or more areas, or "Whole library". They're offered the areas of the rounds on show and any that they've chosen, and the choice is hidden while that's only "No area". On By day an unfinished round is on show, since its hour is on the chart. In Patterns only finished rounds are. Like the switches, the choice carries between both screens until the page is reloaded. A choice of "No area" stays in force while it's hidden, and the screen says so.
- Every figure, mark, sentence and picture goes by the tables that were in the chosen areas in each round, and so do the hour that a day opens on and the CSV file. The room's picture groups them by area, in alphabetical order with "No area" last.
- In the CSV file, "Areas" has "Whole library", or the chosen names in alphabetical order, joined by "; ". If a name has a character outside ASCII, the file begins with a byte-order mark, which Excel needs. A name that could run as a formula gets a ' before it.
- With forced colors, as in high contrast mode, the bars and their key are hollow for empty seats, dotted for parties of two, striped for three and solid for four. The chosen hour and a picked number have the system's highlight. A seat that holds a person is solid, one with belongings has a bag, and an empty one is hollow.
