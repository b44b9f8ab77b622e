# Reviews

## 2027-01-08, at 116e978
I found two bugs. Both are on a round's screen, with "Hide counted tables" on.

### Bugs, worst first
**1. A second tap on Save saves the next table as empty, and hides it.** Seen with the built program in Chromium, every time.
- Input: three tables of 4 seats, each with 2 people at it. On a phone 360 pixels wide, whose network takes 0.6 s to answer, Ann turns on "Hide counted tables". She picks 2 people for Table 1 and taps Save. She taps the same spot again 0.8 s later, as people do when a save is slow. Table 3 is then saved with 2 people.
- Right answer: Table 2 is still waiting, since nobody has counted it, and SPEC.md keeps such a round off the chart. Once it's counted, the hour has 6 of 12 seats empty, with nowhere for a family of four.
- What it did: it saved Table 2 as wholly free in Ann's name and hid it, with no notice. By day said "8 of 12 seats were empty, with room for a family of four."
- It also happened with a 1.5 s network and taps 1.7 s apart, with a fast one and taps 0.6 s apart, and on a slow one with a tablet or a mouse. A quick double tap did no harm, and nor did a tap while the save was on its way.

**2. A correction that the round's closing cuts off vanishes, as if it had been saved.** Seen in a scene, in the simulated browser and in Chromium.
- Input: Oak is saved with 3 people, and other tables are uncounted. Ann presses Change on Oak and picks 1 person. She turns on "Hide counted tables", and Oak rightly stays. The round closes before she saves.
- Right answer: Oak stays in sight, with "Not saved: 1 person, 3 empty". NOTES.md says "If the round closes first, it's shown as 'Not saved'."
- What it did: Oak disappeared, just as a saved table does, and kept its 3 people. The screen said that the round had closed, but "Not saved" only appeared once the switch was turned off. She could leave without being asked.
- It also happens if Bo counted the table while she had picks for it, and she hadn't yet chosen between them.

### For the owner to decide
These follow NOTES.md or could fairly be wanted, but could mislead someone. I saw each one.
- **A shut room reads as good news.** Children is empty at 9 AM and wholly out of use at 10 AM. By day then shows "At 10 AM, every table was out of use." just above "A family of four had a table in every round." Patterns has that second sentence too. Should it say that rounds with no seats were left out?
- **Unsaved picks in another area go quietly.** If the round closes while the screen is narrowed to Children, nothing there says that Fir's picks weren't saved, and leaving doesn't ask.
- **A round can be charted nearly two hours early.** One that was started at 10:55 and counted at 11:50 is shown as "At 10 AM".
- **A paper round has today's tables.** Last week's sheet has no place for a table that has since been removed, and needs a count for one that wasn't there yet.
- **Staff can pass as the manager.** Ann renamed herself "Manager" plus a zero-width space, and her counts then showed under that name.
- **A table that's removed and listed again has two rows in Patterns.** Both read "Oak", and nothing says which is today's.

### What else I tried, and found no bug in
- With the built server: a stranger and a viewer on the staff's calls, eight saves of one table at once, two managers demoting each other, a kill and restart, and a restart with the first manager demoted or disabled.
- 300 CSV files against my own arithmetic, with rounds on both sides of each period's first day. Areas had names with accents, emoji, quotes, semicolons and formulas. I also tried old names for time zones.
- The largest library: 200 tables on the page, and twelve weeks through slow/twelve_weeks.sh's program, where Patterns took 0.5 s.
- On the page: a colleague's save just before a tap, "Whole area out of use" crossing other saves, deleting a round while it's counted, an outage or an ended session with unsaved picks, midnight, odd addresses, typing a date, the proved percentages, and disabled, expired and repeated invitations.
- If every reply to a save is lost for two minutes, Ann is shown a clash with her own count. The screen warns that it may have been saved, and nothing is lost.

I didn't try damaged data files, a real mail relay, or invitations from before senders were saved.

## 2027-01-08, at b096e4a
This second review looked where the first didn't, at the same code. I found one new bug, and that the first review's bug 1 doesn't need "Hide counted tables". Everything here was seen with the built program, and the pages in Chromium.

### Bugs, worst first
**1. With "Hide counted tables" off, a second tap on Save can still save the next table as empty.**
- Input: the tables are Long (16 seats), and then Oak, Elm and Ash (4 each). Long has 15 people, and the others have 2 each. On a phone 360 pixels wide, whose network takes 0.6 s to answer, Ann picks 15 people for Long and taps Save. She taps the same spot again 0.8 s later. Elm and Ash are then saved with 2 people.
- Right answer: Oak is still waiting, since nobody has counted it, and SPEC.md keeps such a round off the chart. Once it's counted, the hour has 7 of 28 seats empty, with nowhere for a family of four.
- What it did: it saved Oak as wholly free in Ann's name. Oak stays in sight as a counted table. By day said "9 of 28 seats were empty, with room for a family of four."
- It also happened with 14 seats and then 6, and with 14 and then 4 on a fast network with taps 0.6 s apart.
- After a smaller table, the second tap picks a number for the next one, which isn't saved until she presses its Save. That was "People: 2" with 4 seats and then 4, and "Only belongings: 2" with 12 and then 4.

**2. A tab that was opened before the release with areas shows tables that are out of use as empty.** It only affects a library that upgrades from such a release, and only until the tab is reloaded.
- Input: build 8cf341c, and list Oak (4 seats), Elm (6) and Ash (4). A viewer leaves By day open, and Ann leaves Rounds open. Start today's build on the same data and port. The manager moves Oak and Elm to Children, starts a round, puts Children out of use and saves Ash with 2 people.
- Right answer: "2 of 4 seats were empty, too few for a family of four", as a new tab says, or else a request to reload. NOTES.md says that a table that's out of use never adds a seat or a party.
- What it did: the viewer's tab took in the new round by itself, and said "12 of 14 seats were empty, with room for a family of four." There was no notice, even after three minutes. Going to Patterns showed "Something went wrong.", and By day was still wrong after that.
- Ann's tab showed Oak and Elm as "All empty", in the manager's name. Her own save was rightly refused with "This page is out of date."

### For the owner to decide
- **A renamed area can come back as a second one, for good.** One manager has Tables open while another renames Children to Kids. The first is still offered Children, and picks it for Fir. That makes a new Children beside Kids without asking, and areas can't be merged or deleted. Any round that starts before Fir is moved leaves it out of Kids.
- **An invitation that the mail relay refuses looks as if it was sent.** Inviting succeeds, and People lists the person as usual. Only the server's log says that the mail was given up.
- **Signing out in one tab drops another tab's unsaved picks without asking.** Signing out in the round's own tab does ask.
- **The charts have no bars in high contrast mode.** With forced colors, the bars, their key's colors and the chosen hour's label vanish. The figures stay, with nothing to say which is which.
- **A data file that's cut short loses the later rounds, and the server still starts.** It warns in its log, unless the cut falls at the end of a record. That's how Stet's store works, and README.md already says not to back up with cp.

### What else I tried, and found no bug in
- Mail through a relay on the same machine: refused, hanging and odd addresses among good ones, 60 invitations in a row, four forms of SITE_URL, and a kill while the relay was down. A withdrawn or disabled person's waiting mail wasn't sent.
- Data files that were emptied, missing, changed by one bit or reached through a link, a second server on the same folder, and a limit on file size that stood in for a full disk. Each either kept every round or was refused, and the area that didn't fit saved nothing.
- Data from 9902073, before senders were saved, with waiting invitations, a shared name and a round in the year 27. Going back to that build was refused.
- A year of the largest library, with 1.7 million counts, all of them out of use. It took 470 MB of memory and 6 s to start, and no call that I timed took over 0.6 s.
- On the page: the forms after each save, the area field by keyboard, Back and reload, going back from one round to another with unsaved picks, and a change of password in another tab. Also dragging tables on a slow or dead network, narrowing Patterns from a late page, Patterns offline, odd names for tables and areas, far-off device time zones, dark mode, the print style, and nine tabs over plain HTTP under a local name.

I didn't try Safari, Firefox, a screen reader, a relay with TLS or a login, or out/backup.
