# Empty Seats, No Free Table

Library staff count who is sitting at each table, and this web app shows when a half-empty room has nowhere for a family to sit.

- **By day** charts each hour's empty seats beside the parties of two, three and four that could have sat together, and draws the room seat by seat. A switch clears unattended belongings away. It can go by the whole library or by some of its areas, and so can Patterns.
- **Patterns** has the average day, the worst hours of the week and each table's use, for up to twelve weeks, and a CSV file of those rounds.
- **Rounds** is where staff count, on a phone, alone or together, or say that a table or a whole area is out of use.
- **Tables**, with their areas, and **People** are the manager's.

[NOTES.md](NOTES.md) has the rules, and the questions that are still open.

## Starting it
It's written in Stet, and needs Node 22.15 or later to run this way.

    ADMIN_EMAIL=you@example.com ADMIN_PASSWORD=a-long-password stet run --watch

Open http://127.0.0.1:8081 and sign in with those, as the first manager. List the tables, set the time zone, and invite your staff. With no mail settings, the server prints each invitation's link.

## What's proved
`stet prove` shows the following. It takes Stet's store on trust, and says nothing of a call that panics. Reading the library's clock is only tested.

**For every mutation** (src/state.stet):
- A count is only replaced by one that names it, and only goes when its round does. It fits its table, and is saved with the account that made it.
- No account is given a name that another has, though accounts that already shared one may keep it. Which spellings count as one name is only tested, and so is that a free name is accepted.
- Whoever is saved as an invitation's sender is the manager who made that change. That every invitation has its sender saved, and is withdrawn when they're disabled or demoted, is only tested.
- Only staff and managers count or start a round. Only a manager changes the tables, the areas or the time zone, adds an earlier round, counts in a closed one or deletes one. A round for an earlier hour is closed from the start.
- A round begins with exactly the tables that are listed, each in its area, and its hour, its tables and their areas never change. Editing a table also leaves every count alone (src/tables.stet).
- A table is only put in an area that's there. No area is removed, or called "No area" or "Whole library". Which spellings count as those, and finding an area by the name that was typed, are only tested.
- No round is added for an hour that hasn't come, and no change of time zone puts one there. None is added for a day more than 364 days ago.

**For saving a count** (src/counting.stet):
- It's saved exactly when the table's count is the one that the caller says they saw, the new one fits a table in the round, and the caller is a manager, or is staff and within the 60 minutes of a round that isn't from paper.
- A round's screen is sent all of its tables, and any count that it's sent is that table's saved one. That it's sent every count, shows it and sends back the id of the one that it showed is only tested.
- It stores what they reported, whether that's numbers or "Out of use", and touches no other count.

**For putting a whole area out of use** (src/counting.stet):
- It's saved exactly when the caller may count in that round, the round has tables in that area, and the caller names each count there that has numbers. That the question lists those counts, and that the page names no others, is only tested.
- Every table that the round has in that area is then out of use. If it's refused, no count changes. That a crash partway saves all or nothing rests on Stet's store, and is only tested.
- It changes no count in another area or another round, and none that was already out of use.

**For the charts,** from the saved counts to what the server sends:
- Each party fits in the empty seats of one table, and no more would fit. Clearing belongings never leaves room for fewer. "No seats", "Full", "No table" and "Half empty" mean what NOTES.md says (share/seating.stet).
- Narrowing a room keeps just the tables of the chosen areas. One that's out of use, or outside them, adds no seat, empty seat or party, whatever the switches. However a room is split into areas, their seats, empty seats and parties add up to the whole room's (share/choices.stet).
- A round has a room exactly when each of its tables has a count, and that room has those counts and the round's own areas (src/rooms.stet).
- By day is sent every round of its day and no other, with a room for just the finished ones. Its "today" is the library's (src/day.stet). The two functions that the page then calls give each hour the totals of its own rooms, and count the rooms where no one table had space for the family (share/figures.stet). That the page first narrows those rooms, and leaves out any with no seats, is only tested.
- Patterns and the CSV file get their rounds from one function, which gives every finished round of the period, today's included, and no other. The totals for each hour, the "no table" counts and each table's use are from just the chosen areas of those rounds. A round with no seats there is in no total or "no table" count. One that found a table out of use is counted apart from that table's other rounds, and a table has the name and seats of its latest one (src/patterns.stet).

On the page, the function that works out a percentage gives 0 only for never, and 100 only for every round (site/src/pattern_tables.stet).

These stop short of the screen. What the page passes to its functions, its averages, the rest of its rounding, all that it draws and the CSV file's rows are only tested. So is that no round, table or hour of the week is listed twice.

**For privacy:** the one function through which a query can read who made a count tells only staff and managers (src/access.stet).

## What's checked as it runs
A change that breaks one of these saves nothing:
- A count has a later id than the one that it replaces, which is what makes a stale screen's save fail. This has a proof too, but only because each save tests the id that the store gave it.
- An hour has at most one round, and a round's counts go with it.
- No two tables have the same name, whatever its capitals. Tidying its spaces first is only tested.
- No two areas have the same name, whatever its capitals or extra spaces.
- A table that's out of use has no numbers.
- Only a manager sets someone else's name.

## What's only tested
Everything else, which includes all that the page shows, accounts, who may call each query, the limit of 200 tables, which rounds staff are asked to join, which areas a reader is offered, which unsaved picks are dropped, that a skipped hour has no round, and that no reply gives away an email address or tells a viewer who counted.

    stet test --scripts                   # needs Chromium and Python 3
    stet build && slow/twelve_weeks.sh    # about 400,000 counts, in a few minutes

The tests have people race for one table or a whole area, lose replies and crash the server. They compare the charts with figures that were worked out by hand, and the server's figures, the screen for counting, invitations and names with plain models. They open accounts that were saved before senders were, or that share a name, and rounds from before there were areas. They also keep the library's clock on another date than UTC's, half an hour off, and across both changes for summer time. No test can see that the half line breaks off behind a figure, so look at a picture after changing site/src/hour_chart.css.

## Reading the code
Begin with share/seating.stet, which is the arithmetic. src/state.stet has the saved data and its rules, and src/access.stet says who may do what. The rest of src/ is what the screens in site/src/ call.

The page uses Stet's look, data table, sortable list, dialogs, menus, toasts, tooltips and combobox, whose MultiSelect is the choice of areas. Staff narrow a round with a plain select and not tabs, since 20 long names wouldn't fit across a phone. Stet has no part for charts, so the bars are plain CSS. The choices of family size and period are segmented buttons and not tabs, since they change figures all over the screen and have no panel of their own. A round is filled in with a button for each number and not the data table's grid, which is made for a keyboard.

## Putting it online
Stet's pages are experimental, and `stet doc KNOWN.pages` lists their known bugs.

For a hosting service, run `stet release --verify --target x86_64-linux-gnu` and then `stet deploy docker`, which adds a Dockerfile and out/backup. Ship everything in out/, and give it these settings. `stet doc DEPLOY BACKUPS` has the rest.
- HOST=0.0.0.0 serves other machines, and PORT is 8080 by default. HOSTS lists the names that people call it by, separated by commas, such as seats.example.com or a router's nas.lan or nas.fritz.box. The server refuses any other, apart from an address or a local name such as localhost.
- STET_BEHIND_PROXY=https says that a proxy in front of it handles TLS. With no proxy, as on a local network, set it to `none`. Passwords and cookies then travel unencrypted.
- DATA is the folder that it saves in, which has to be on a disk that lasts. After the first start, set DATA_THERE=1, so that it won't start empty if that disk is missing. Back it up with `out/backup --from FOLDER --to NEW_FOLDER`, and never with cp.
- ADMIN_EMAIL and ADMIN_PASSWORD add a manager. Use an address that's yours, since its mail can reset the password. Managers can demote or disable each other, and if none can sign in, a new address adds another.
- SMTP is the mail relay's HOST:PORT, and SMTP_LOGIN is user:password@HOST if it needs a login. MAIL_FROM is the sender's address, and SITE_URL is where a mail's links lead.
