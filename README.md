# Empty Seats, No Free Table

Library staff count who is sitting at each table, and this web app shows when a half-empty room has nowhere for a family to sit.

- **By day** charts each hour's empty seats beside the parties of two, three and four that could have sat together, and draws the room seat by seat. A switch clears unattended belongings away. It can go by the whole library or by some of its areas, and so can Patterns.
- **Patterns** has the average day, the worst hours of the week and each table's use, for up to twelve weeks, and a CSV file of those rounds.
- **Rounds** is where staff count, on a phone, alone or together, or say that a table or a whole area is out of use.
- **Tables**, with their areas, and **People** are the manager's.

Saving a table can move the next one under your finger. So for one second after your own Save, "Replace with mine", "Keep theirs" or Cancel shows its result, the tables are dimmed and a tap or a click on any of them does nothing. Keys still work. A tap that comes any later counts, even if it was meant as a repeat.

[NOTES.md](NOTES.md) has the rules, and the questions that are still open. [REVIEWS.md](REVIEWS.md) has what reviews have found.

## Starting it
It's written in Stet, and needs Node 22.15 or later to run this way.

    ADMIN_EMAIL=you@example.com ADMIN_PASSWORD=a-long-password stet run --watch

Open http://127.0.0.1:8081 and sign in with those, as the first manager. List the tables, set the time zone, and invite your staff. With no mail settings, the server prints each invitation's link.

## What's proved
`stet prove` shows the rules below. They share these gaps:
- They cover the server and the arithmetic. What the page shows is only tested, and so is that it sends the round, table, area and numbers that a person picked.
- They take Stet's store on trust. That a crash saves all of a change or none of it is only tested, and they say nothing of a call that panics.
- Reading the library's clock is only tested, and so is which spellings count as the same name.

**Every change to saved data** (src/state.stet):
- A count fits its table, and is saved with the account that made it. It stays until its round is deleted, or until a save names it as the count to replace.
- Only staff and managers count or start a round. Only a manager changes the tables, the areas or the time zone, adds an earlier round, counts in a closed one or deletes one. A round for an earlier hour is closed from the start.
- A round begins with exactly the tables that are listed, each in its area. Its hour, its tables and their areas never change. Editing a table changes no count (src/tables.stet).
- No round is added for an hour that hasn't come, or for a day more than 364 days ago. No change of time zone puts a round in the future.
- A table is only put in an area that exists. No area is removed, or called "No area" or "Whole library". Finding the area whose name was typed is only tested.
- No account is given a name that another has, though accounts that already shared one may keep it. That a free name is accepted is only tested.
- When an invitation's sender is saved, it's the manager who made that change. That the sender is always saved, and that disabling or demoting them withdraws the invitation, is only tested.

**Counting** (src/counting.stet):
- A manager may count in any round. Staff may for its first 60 minutes, unless it's from paper.
- A count is saved exactly when the person may count, it fits a table in the round, and their screen names the count that's saved there now, if there is one. It's stored as they sent it, and no other count changes.
- "Whole area out of use" is saved exactly when the person may count, the round has tables in that area, and their screen names every count there that has numbers. All of those tables are then out of use. If it's refused, no count changes.
- That button never changes a count in another area or another round, or one that was already out of use.
- A round's screen is sent all of its tables. Any numbers or "Out of use" that it's sent are that table's saved ones. That it's sent every count, with the right counter's name and time, is only tested.
- So "nobody replaces a count without having seen it" is proved for the server alone. That a screen only names counts that it has shown is only tested.

**The charts:**
- Each party fits in the empty seats of one table, and no more parties would fit. If they won't share, each takes one wholly free table. Clearing belongings never leaves room for fewer. The choice between "No seats", "Full", "No table" and "Half empty" follows NOTES.md (share/seating.stet).
- A table that's out of use, or outside the chosen areas, adds no seat, empty seat or party, whatever the switches. The areas' seats, empty seats and parties add up to the whole library's (share/choices.stet).
- A round has figures exactly when each of its tables has been counted. They come from those counts, and from the areas that the round began with (src/rooms.stet).
- By day is sent every round of its day and no other, and its "today" is the library's (src/day.stet). The functions that total each hour and count the rounds with no table are right for the rounds that they're given (share/figures.stet). That By day gives them just the chosen areas, and no round without seats, is only tested, as is its number of rounds left out.
- Patterns goes by the chosen areas of every finished round in its period, including today's, and by nothing else. That covers each hour's totals, the "no table" counts and each table's use. A round with no seats there is in no total or "no table" count, and the number that's left out is just those rounds (src/patterns.stet).
- In Patterns, the rounds that found a table out of use are counted apart from its others. Its name and seats are from the latest finished round that had it in the chosen areas.
- A percentage is worked out as 0 only for never, and as 100 only for every round (site/src/pattern_tables.stet).

The CSV file, the averages, all other rounding and "Seats out of use" are only tested. So is that no round, table or hour of the week is counted or listed twice.

**Privacy:** the one function that looks up who made a count for a screen tells only staff and managers (src/access.stet). That no other reply lets a viewer work it out is only tested.

## What's checked as it runs
A change that breaks one of these saves nothing:
- A count has a later id than the one that it replaces, which is what makes a stale screen's save fail. This has a proof too, but only because each save tests the id that the store gave it.
- An hour has at most one round, and a round's counts go with it.
- No two tables have the same name, whatever its capitals. Tidying its spaces first is only tested.
- No two areas have the same name, whatever its capitals or extra spaces.
- A table that's out of use has no numbers.
- Only a manager sets someone else's name.

## What's only tested
Everything else, which includes accounts and their roles, who may see each screen's data, the limit of 200 tables, which rounds staff are asked to join, which areas a reader is offered, which unsaved picks are dropped or stay in sight, the second in which tables take no taps, what a tab from an earlier release is sent, high contrast mode, that a skipped hour has no round, and that no reply gives away an email address.

    stet test --scripts                   # needs Chromium and Python 3
    stet build && slow/twelve_weeks.sh    # about 400,000 counts, in a few minutes
    stet build && slow/old_tab.sh         # tabs that are left open across an upgrade

The tests have people race for one table or a whole area, lose replies and crash the server. They compare the charts with figures that were worked out by hand, and the server's figures, the screen for counting, invitations and names with plain models. They open accounts that were saved before senders were, or that share a name, and rounds from before there were areas. They also keep the library's clock on another date than UTC's, half an hour off, and across both changes for summer time. They tap every button of every table just after a save, and read each main screen's pixels with forced colors, in Chromium alone. No test can see that the half line breaks off behind a figure, so look at a picture after changing site/src/hour_chart.css.

## Reading the code
Begin with share/seating.stet, which is the arithmetic. src/state.stet has the saved data and its rules, and src/access.stet says who may do what. The rest of src/ is what the screens in site/src/ call.

The page uses Stet's look, data table, sortable list, dialogs, menus, toasts, tooltips and combobox, whose MultiSelect is the choice of areas. Staff narrow a round with a plain select and not tabs, since 20 long names wouldn't fit across a phone. Stet has no part for charts, so the bars are plain CSS. The choices of family size and period are segmented buttons and not tabs, since they change figures all over the screen and have no panel of their own. A round is filled in with a button for each number and not the data table's grid, which is made for a keyboard.

## Putting it online
Stet's pages are experimental, and `stet doc KNOWN.pages` lists their known bugs.

For a hosting service, run `stet release --verify --target x86_64-linux-gnu` and then `stet deploy docker`, which adds a Dockerfile and out/backup. Ship everything in out/, and give it these settings. `stet doc DEPLOY BACKUPS` has the rest.
- HOST=0.0.0.0 serves other machines, and PORT is 8080 by default. HOSTS lists the names that people call it by, separated by commas, such as seats.example.com or a router's nas.lan or nas.fritz.box. The server refuses any other, apart from an address or a local name such as localhost.
- STET_BEHIND_PROXY=https says that a proxy in front of it handles TLS. With no proxy, as on a local network, set it to `none`. Passwords and cookies then travel unencrypted.
- DATA is the folder that it saves in, which has to be on a disk that lasts. After the first start, set DATA_THERE=1, so that it won't start empty if that disk is missing. Back it up with `out/backup --from FOLDER --to NEW_FOLDER`, and never with cp.
- ADMIN_EMAIL and ADMIN_PASSWORD add a manager. Use an address that's yours, since its mail can reset the password. Managers can demote or disable each other, and if none can sign in, a new address adds another.
- SMTP is the mail relay's HOST:PORT, and SMTP_LOGIN is user:password@HOST if it needs a login. MAIL_FROM is the sender's address, and SITE_URL is where a mail's links lead.
