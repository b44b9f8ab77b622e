# Reviews

## 2027-01-08, at 116e978
I found two bugs. Both are on a round's screen, with "Hide counted tables" on.

### Bugs, worst first
**1. A second tap on Save saves the next table as empty, and hides it.** Seen with the built program in Chromium, every time.
- Input: three tables of 4 seats, each with 2 people at it. On a phone 360 pixels wide, whose network takes 0.6 s to answer, Ann turns on "Hide counted tables". She picks 2 people for Table 1 and taps Save. She taps the same spot again 0.8 s later, as people do when a save is slow. Table 3 is then saved with 2 people.
- Right answer: Table 2 is still waiting, since nobody has counted it, and SPEC.md keeps such a round off the chart. Once it's counted, the hour has 6 of 12 seats empty, with nowhere for a family of four.
- What it did: it saved Table 2 as wholly free in Ann's name and hid it, with no notice. By day said "8 of 12 seats were empty, with room for a family of four."
- It also happened with a 1.5 s network and taps 1.7 s apart, with a fast one and taps 0.6 s apart, and on a slow one with a tablet or a mouse. A quick double tap did no harm, and nor did a tap while the save was on its way.

**2. A correction that the round's closing cuts off vanishes, as if it had been saved.** Seen in a scene, in the simulated browser and in Chromium.
- Input: Oak is saved with 3 people, and other tables are uncounted. Ann presses Change on Oak and picks 1 person. She turns on "Hide counted tables", and Oak rightly stays. The round closes before she saves.
- Right answer: Oak stays in sight, with "Not saved: 1 person, 3 empty". NOTES.md says "If the round closes first, it's shown as 'Not saved'."
- What it did: Oak disappeared, just as a saved table does, and kept its 3 people. The screen said that the round had closed, but "Not saved" only appeared once the switch was turned off. She could leave without being asked.
- It also happens if Bo counted the table while she had picks for it, and she hadn't yet chosen between them.

### For the owner to decide
These follow NOTES.md or could fairly be wanted, but could mislead someone. I saw each one.
- **A shut room reads as good news.** Children is empty at 9 AM and wholly out of use at 10 AM. By day then shows "At 10 AM, every table was out of use." just above "A family of four had a table in every round." Patterns has that second sentence too. Should it say that rounds with no seats were left out?
- **Unsaved picks in another area go quietly.** If the round closes while the screen is narrowed to Children, nothing there says that Fir's picks weren't saved, and leaving doesn't ask.
- **A round can be charted nearly two hours early.** One that was started at 10:55 and counted at 11:50 is shown as "At 10 AM".
- **A paper round has today's tables.** Last week's sheet has no place for a table that has since been removed, and needs a count for one that wasn't there yet.
- **Staff can pass as the manager.** Ann renamed herself "Manager" plus a zero-width space, and her counts then showed under that name.
- **A table that's removed and listed again has two rows in Patterns.** Both read "Oak", and nothing says which is today's.

### What else I tried, and found no bug in
- With the built server: a stranger and a viewer on the staff's calls, eight saves of one table at once, two managers demoting each other, a kill and restart, and a restart with the first manager demoted or disabled.
- 300 CSV files against my own arithmetic, with rounds on both sides of each period's first day. Areas had names with accents, emoji, quotes, semicolons and formulas. I also tried old names for time zones.
- The largest library: 200 tables on the page, and twelve weeks through slow/twelve_weeks.sh's program, where Patterns took 0.5 s.
- On the page: a colleague's save just before a tap, "Whole area out of use" crossing other saves, deleting a round while it's counted, an outage or an ended session with unsaved picks, midnight, odd addresses, typing a date, the proved percentages, and disabled, expired and repeated invitations.
- If every reply to a save is lost for two minutes, Ann is shown a clash with her own count. The screen warns that it may have been saved, and nothing is lost.

I didn't try damaged data files, a real mail relay, or invitations from before senders were saved.
