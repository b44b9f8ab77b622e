# Empty Seats, No Free Table

Library staff count who is sitting at each table, and this web app shows when a half-empty room has nowhere for a family to sit. It has five screens:

- **By day** charts each hour's empty seats beside the parties of two, three and four that could have sat together, and draws the room seat by seat. One switch clears unattended belongings away, and another supposes that parties won't share a table.
- **Patterns** shows the average day, the worst hours of the week and each table's use, for up to twelve weeks, and offers a CSV file of those rounds. Like By day, it can go by the whole library or by some of its areas.
- **Rounds** is where staff count, on a phone, alone or together, or say that a table or a whole area is out of use.
- **Tables** is where a manager lists up to 200 tables, gives them areas and sets the time zone.
- **People** is where a manager invites others and gives them roles.

[NOTES.md](NOTES.md) has the rules in detail.

## Count your first round
You need Stet, and Node 22.15 or later. Start the app from this folder:

    ADMIN_EMAIL=you@example.com ADMIN_PASSWORD=a-long-password stet run --watch

1. Open http://127.0.0.1:8081, and sign in with that address and password. You're the first manager.
2. Press **Set up the library**. Under "Add tables", enter `Window` as the name, `4` seats at each and `3` for how many, and press **Add**.
3. Under "The library's clock", press **Use this device's** and then **Save time zone**.
4. Go to **Rounds**, and press **Start counting**.
5. For Window 1, press **1** under "People" and then **Save**. Do the same for Window 2. The tables are dimmed for a second after each save, and take no taps until that's over.
6. For Window 3, press **1** under "Only belongings" and then **Save**.
7. Press **See it on the chart**.

If you started the round between 9 and 10 in the morning, the headline reads:

> At 9 AM, 9 of 12 seats were empty, with nowhere for a family of four to sit.

Turn on **Clear unattended belongings**, and it changes to:

> Clearing belongings at 9 AM would have left 10 of 12 seats empty, with room for a family of four.

To count with others, invite them from People. When it's started this way, the server prints each invitation's link and sends no mail.

## What's proved
`stet prove` shows that the server and the arithmetic keep the rules below, for every input. The proofs take Stet's store on trust, and say nothing of a call that panics.

**Every change to saved data keeps these rules** (src/state_rules.stet):
- A count fits its table, and is saved with the account that made it. It stays until its round is deleted, or until a save names it as the count to replace.
- Only staff and managers count or start a round. Only a manager changes the tables, the areas or the time zone, adds an earlier round, counts in a closed one or deletes one. A round for an earlier hour is closed from the start.
- A round begins with exactly the tables that are listed, each in its area. Its hour, its tables and their areas never change. Editing a table changes no count (src/tables.stet).
- No round is added for an hour that hasn't come, or for a day more than 364 days ago. No change of time zone puts a round in the future.
- A table is only put in an area that exists. No area is removed, or called "No area" or "Whole library".
- No account is given a name that another has, though accounts that already shared one may keep it.
- When an invitation's sender is saved, it's the manager who made that change.

**The server saves a count by these rules** (src/counting.stet):
- A manager may count in any round. Staff may for its first 60 minutes, unless it's from paper.
- A count is saved exactly when the person may count, it fits a table in the round, and their screen names the count that's saved there now, if there is one. It's stored as they sent it, and no other count changes.
- "Whole area out of use" is saved exactly when the person may count, the round has tables in that area, and their screen names every count there that has numbers. All of those tables are then out of use. If it's refused, no count changes.
- That button never changes a count in another area or another round, or one that was already out of use.
- A round's screen is sent all of its tables. Any numbers or "Out of use" that it's sent are that table's saved ones.

**The charts' figures follow these rules:**
- Each party fits in the empty seats of one table, and no more parties would fit. If they won't share, each takes one wholly free table. Clearing belongings never leaves room for fewer. The choice between "No seats", "Full", "No table" and "Half empty" follows NOTES.md (share/seating.stet).
- A table that's out of use, or outside the chosen areas, adds no seat, empty seat or party, whatever the switches. The areas' seats, empty seats and parties add up to the whole library's (share/choices.stet).
- A round has figures exactly when each of its tables has been counted. They come from those counts, and from the areas that the round began with (src/rooms.stet).
- By day is sent every round of its day and no other, and its "today" is the library's (src/day.stet).
- The functions that leave out the rounds with no seats, total each hour and count the rounds with no table are right for the rounds that they're given (share/figures.stet).
- Patterns goes by the chosen areas of every finished round in its period, including today's, and by nothing else. That covers each hour's totals, the "no table" counts and each table's use. A round with no seats there is in no total or "no table" count, and the number that's left out is just those rounds (src/patterns.stet).
- In Patterns, the rounds that found a table out of use are counted apart from its others. Its name and seats are from the latest finished round that had it in the chosen areas.
- A percentage is worked out as 0 only for never, and as 100 only for every round (site/src/pattern_tables.stet).

**Who made a count is private.** The one function that looks that up for a screen tells only staff and managers (src/access.stet).

## What's checked as it runs
The server checks these on every change, and saves nothing if one is broken:
- A count has a later id than the one that it replaces, which is what makes a stale screen's save fail.
- An hour has at most one round, and a round's counts go with it.
- No two tables have the same name, whatever its capitals.
- No two areas have the same name, whatever its capitals or extra spaces.
- A table that's out of use has no numbers.
- Only a manager sets someone else's name.

## What's only tested
Everything else is only tested. That includes these jobs, many of which the proofs above depend on:
- **The page** shows the right things, in high contrast mode too, and sends the round, table, area and numbers that a person picked. It only names counts that it has shown, which is its half of "nobody replaces a count without having seen it". It keeps, drops and shows the right unsaved picks, and takes no taps for a second after a save.
- **The store** saves all of a change or none of it in a crash. A tab from an earlier release is sent nothing that it would misread.
- **The library's clock** is read rightly, and an hour that it skips has no round.
- **Names** count as the same in the right cases, and a free one is accepted. A table's name is tidied before it's saved, and the area whose name was typed is the one that's found.
- **Accounts** have the roles that they were given, and each role sees only its own screens' data. An invitation's sender is always saved, and disabling or demoting them withdraws it. No reply gives away an email address, or lets a viewer work out who counted.
- **Rounds** are offered to staff while they can join them, and have at most 200 tables. A round's screen is sent every count, with the right counter's name and time.
- **The charts** offer the right areas. By day gives the proved functions the finished rounds of just the chosen areas, and shows the number that's left out. The CSV file, the averages, all other rounding and "Seats out of use" are right, and no round, table or hour of the week is counted or listed twice.

These commands run the tests:

    stet test --scripts                   # needs Chromium and Python 3
    stet build && slow/twelve_weeks.sh    # about 400,000 counts, in a few minutes
    stet build && slow/old_tab.sh         # tabs that are left open across an upgrade

The tests have people race for one table or a whole area, lose replies and crash the server. They compare the charts with figures that were worked out by hand, and they compare the server's figures, the screen for counting, invitations and names with plain models. They open data that earlier releases saved. They keep the library's clock on another date than UTC's, half an hour off, and across both changes for summer time. They tap every button of every table just after a save, and read each main screen's pixels with forced colors. Chromium is the only real browser that they use.

No test can see that the half line breaks off behind a figure, so look at a picture after changing site/src/hour_chart.css.

## Known limits
- A Tables screen that's behind can bring a renamed area back as a second one.
- An invitation that the mail relay refuses looks sent. Only the log says otherwise.
- Signing out in one tab drops another tab's unsaved picks.
- A table that's removed and listed again has two rows in Patterns.
- A data file that's cut short loses the later rounds, and the server still starts.
- Nothing limits one account's requests, and many for Patterns at once can take gigabytes in the largest library.
- A second tap counts if it comes more than a second after the first one's result, even if it was meant as a repeat.
- Stet's support for web pages is experimental.

## Reading the code
Begin with share/seating.stet, which is the arithmetic. src/state.stet has the saved data, src/state_rules.stet has its rules, and src/access.stet says who may do what. The rest of src/ is what the screens in site/src/ call. [AGENTS.md](AGENTS.md) says where the tests are, and what to keep in mind as you change things.

The page uses Stet's look, data table, sortable list, dialogs, menus, toasts, tooltips and combobox, whose MultiSelect is the choice of areas. Staff narrow a round with a plain select and not tabs, since 20 long names wouldn't fit across a phone. Stet has no part for charts, so the bars are plain CSS. The choices of family size and period are segmented buttons and not tabs, since they change figures all over the screen and have no panel of their own. A round is filled in with a button for each number and not the data table's grid, which is made for a keyboard.

## Putting it online
Run `stet release`, which builds the server as out/main. To build it for another kind of machine, add a target such as `--target x86_64-linux-gnu`. Ship everything in out/, and start out/main with these settings:
- HOST=0.0.0.0 serves other machines, and PORT is 8080 by default. HOSTS lists the names that people call it by, separated by commas, such as seats.example.com or a router's nas.lan or nas.fritz.box. The server refuses any other, apart from an address or a local name such as localhost.
- STET_BEHIND_PROXY=https says that a proxy in front of it handles TLS. With no proxy, as on a local network, set it to `none`. Passwords and cookies then travel unencrypted.
- DATA is the folder that it saves in, which has to be on a disk that lasts. After the first start, set DATA_THERE=1, so that it won't start empty if that disk is missing.
- ADMIN_EMAIL and ADMIN_PASSWORD add a manager. Use an address that's yours, since its mail can reset the password. Managers can demote or disable each other, and if none can sign in, a new address adds another.
- SMTP is the mail relay's HOST:PORT, and SMTP_LOGIN is user:password@HOST if it needs a login. MAIL_FROM is the sender's address, and SITE_URL is where a mail's links lead.

**Back it up** by stopping the server and copying the whole DATA folder. Never copy it while the server runs. Some copies of Stet also have `stet deploy docker`, which adds a Dockerfile and out/backup, and then `out/backup --from FOLDER --to NEW_FOLDER` makes a backup too.

**Upgrades belong between rounds.** An open tab may be asked to reload, and it can't save until then, and the reload drops its unsaved picks. The first start of a new release may also check every saved count, which takes about five seconds for twelve weeks of the largest library.
