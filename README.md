# Tablets That Die by Lunch

Teachers report dead tablets, and the district can't afford to replace them all. This page reads the tablets' battery readings, and sorts the worn batteries from missed charges, dead cart slots and heavy lessons. It starts with four weeks of made-up readings from 144 tablets, and can open a district's own. It runs in the browser with no server, and sends and saves nothing.

It's written in Stet, whose pages are experimental. It has been tried only in Chromium.

    stet run --watch    # serves the page, and needs Node 22.15 or later
    stet test           # runs the tests
    stet prove          # proves the claims

## Limits

Failures:

- **The bells and the apps' power are fixed.** School is seven lessons of an hour, from 8 am to 3 pm, and the files can't change that or what an app draws.
- **A tablet that goes silent above 10%, or from 2 pm on, isn't counted as dead.** Nor is one that goes silent before 8 am with some charge, or that switches off and reports again by 3 pm, even from its charger. After more than an hour of school time, its day has a gap.
- **A level may be old.** A tablet that read 0% at 5 am and 95% at 8:05 "was flat before school". One that went silent at 4% at 2 pm "lasted, with 4% to spare".
- **Monday needs readings from 3 pm on Sunday.** Without them it has a gap, and its failures are mostly "Unexplained".

Batteries and slots:

- **Each is judged on the whole period.** One that has just gone bad may read "Sound" or not be blamed, and one that's been replaced or mended may still be called for. After a repair, open only the days since.
- **A battery that's truly a little under 70% may never be called worn,** since it can read as too close to call, or as sound. In 18 of the first 1,000 districts, one worn battery is a close call. One that a charger holds under 100% in class reads too high as well.
- **A good slot can be blamed if tablets stop charging at 80%,** since a night from 73% to 80% counts as failed.
- **A cart with no power isn't noticed.** If that's on some nights, all its slots may be blamed. If it's on every night, none is, and the plan says to check the tablets' ports.

The replay and the plan:

- **A narrow replay counts as an answer.** It uses an estimated health and the apps' listed power, so about 1 in 150 tablets that "would have lasted from full" wouldn't have. One that dies late, a few points sooner than expected, can be a "Missed charge" even though it was charged to full in class.
- **A replay runs down to 0%,** even for a tablet that switches off sooner. So one that "would have ended the day at 2%" may still switch off in its last lesson.
- **A battery with too few readings is replayed as new,** though it may be worn. Its sheet and its stories say so.
- **The plan credits only what one job would prevent.** With $2,000 it claims 514 of the first district's 584 failures, though its jobs together would prevent 545. A battery that would help only along with another job is never offered.
- **The budget stops at $2,000,** and the repairs that are left can't go on the work order. The plan also says "The budget doesn't cover any repair" when none is called for.

Files:

- **A file of over about 520 MB may be refused for its header,** though that's right. Export fewer days.
- **A row of blank cells above the header refuses the files,** and so does a space outside a cell's quotes.

## Using it

- **Failures** has a dot for each time that a tablet died. Click a cause, school, model, lesson or cart slot to filter them, and again to undo that. A slot also shows who failed to charge in it.
- **Replay** plays a day again. Switch on a full charge, new batteries or a lighter timetable, and see which tablets last.
- **Batteries** sets each battery's health against how often its tablet died.
- **Repair plan** spends a budget where it prevents the most failures, and gives you a work order.

Click any tablet to see its charging and draining spells, and the story of each of its days. **Another district** makes up new readings.

## Your own readings

**Open readings** takes three CSV files together, and **Download readings** gives the district on show as those three. They're told apart by their headers. Columns and rows come in any order, extra columns are ignored, and numbers are whole.

| File | Columns | What it holds |
|-|-|-|
| Tablets | `tablet,school,cart,model,watt_hours` | 1 to 500 tablets, each named once. A cart is 1 to 99 within its school. A model has one size, 10 to 99 watt-hours. |
| Timetable | `school,cart,date`, and `lesson1` to `lesson7` | 1 to 30 weekdays, written 2026-10-05. Every cart has exactly one row for each. |
| Readings | `tablet,time,level,app,slot` | A time such as 2026-10-05 08:15, a level of 0 to 100, the app that ran since the reading before, and a slot of 1 to 40 or a blank. |

The page lists its lessons and apps where you choose the files. A repeated reading counts once. Two different ones for one tablet and time are a mistake if that time is in a day, and are otherwise ignored. An unknown tablet or cart is a mistake too. Any mistake refuses all three files and leaves the district as it was, and the first ten are shown. Opening files clears the filters and the replay's day, and **Another district** goes back to made-up ones, whose year is 2026.

- A tablet's day has its readings from 3 pm the day before to 3 pm, both included. Readings in no day are ignored, though any other mistake in their rows still refuses the files.
- Its slot is the last one named up to 5 am, or up to 8 am on a day with a gap. With none, it was left out. A cart shows its slots up to the highest named, and one with no night that counts reads "Not enough evidence".
- A 0% reading in school time always makes the day a failure, flat by that quarter hour or the next.
- A tablet has switched off if its day's last reading is 1% to 10%, and came from 8:00 am to 1:59 pm. It's flat from the first quarter hour after that reading, and the day counts like any other on which it ran flat. Its story says when it went silent, and at what level.
- A day has a gap if more than three hours of its night, or more than one hour of school time, pass with no reading. Silence in school time after a 0% reading is no gap, and nor is the silence after switching off.
- A day with a gap is never said to have lasted, and no fix changes it. It's a failure only if it reads 0% in school time or switches off. That's "Unexplained", unless it was already flat at the first bell.
- A day with a gap never counts toward a battery's health, the evidence about a slot, or a job.
- Reordering or repeating readings changes no finding, and nor does downloading a district and opening it again.

Files of 500 tablets for 30 days, with 660,000 readings, opened in about 3 seconds where this was written. With 500 carts of 40 slots and a failure on every day, it took 25.

## The rules that it keeps

The proofs cover the rules that turn readings into findings, for any tablets and days, made up or opened. They don't rule out the page's stopping with an error. Two phrases below mean less than they seem to:

- **"Would have" and "should have" mean going by the replay.** It takes a tablet to run the apps that its readings name, up to its last reading before it ran flat, or its last of all on a day that it lasted. After that it runs its timetable's, and stays on down to 0%. A reading after 8 am, and before it first ran flat, shows a charge if it's above the one before or at 100%. There the replay rises to that level, if it's lower, and goes on from it.
- **The level at the first bell is the last reading up to 8 am,** which may be three hours old.

**A tablet is never called worn merely because it started the day low.** Health compares the points that a battery lost with the energy that its apps took, going by its readings from 8 am to 3 pm, both included. A battery isn't judged until it has lost 150 points. Then it's worn at 65% or under, and sound at 70% or over. From 66% to 69% it's "Too close to call", since a sound one reads that low if its apps draw 5% extra. A close call counts as neither, is replayed at the health that it reads, and is never blamed or replaced.

- Proved: a battery isn't called worn if it never fell faster than one at 70% would, with its apps drawing 5% extra. That's so however low it started, and even if it went dark with charge left. If it needs no extra 5%, it isn't a close call either. This looks only at the school time that it was on, on days with no gap, and allows a point for rounding.
- Proved: readings before 8 am never change a battery's health, unless they decide whether a day has a gap.
- Proved: two tablets of one model that rise and fall alike in school, on the same apps, get the same health, however much lower one is. They must be at 0% or 100% at the same times, and have gaps on the same days.
- Proved: a failure is put down to wear only if that tablet's battery reads 65% or under, and it ran out from a full charge or would have. No other battery is replaced.
- Only tested: that every draining spell is counted, the percentage itself, and that worn batteries are found. All 132 sound batteries of the first district meet the first proof's condition, and so do 36 made up at exactly 70%.
- Only tested: near the line, a battery that's charged to 100% on most nights reads from 1 point under to 3 over. So one at 68% or 69% may pass as sound, and one at 70% may be a close call.

**A slot is blamed only after several different tablets failed to charge there.** A night runs from the day's first reading to the first bell. If a reading after 5 am and up to 8 am names another slot, it ends at the reading before that. It fails if it adds under 10 points and leaves the tablet under 90%.

- Proved: a slot is called faulty exactly when three tablets with different names failed in it, each of which gained 10 points or more on a night in another slot, and it failed on at least a quarter of its nights. Only the nights of days with no gap count, each once.
- Proved: a tablet that's put in a slot only after 5 am is never evidence against it, and a slot's night leaves out what came after its tablet was moved.
- Proved: a failure is put down to a slot only if the tablet spent the night before in a faulty one, and that night failed or left it flat at the first bell.
- Proved: a slot reads "Charges" exactly when it failed on under half of its nights, and on two at most. Any other that isn't blamed reads "Not enough evidence", and so does one with no night that counts.
- Only tested: that every slot is listed, and that the rule finds the dead ones.

**Every failure is counted once, under one cause or as unexplained.**

- Proved: there's exactly one failure for each tablet and day that reads 0% from 8 am to 3 pm, that switches off, or that has no gap and last read 0% before the first bell. There are no others. Its cart, slot, levels, time and battery health are that tablet's own for that day, and its cause follows the rules under "Where the brief was silent".
- Proved: a tablet that's at 0% at the first bell is under "Bad cart slot" if it spent the night in a faulty one, and otherwise under "Missed charge". It's never under wear, lessons or unexplained.
- Proved: for any list of failures, the five causes' counts add up to its size. Filters never repeat a failure, and one that passes them is on its own cause's card and no other.
- Proved: on a day with no gap, a failure has a lesson just when the tablet went into that lesson with some charge, and ran out during it.
- Proved: if a tablet got through a lesson with no heavy app, which lesson it was changes no cause. "Got through" means that a reading at the lesson's end or later shows it still on. Lessons are blamed only if a heavy one had a heavy app, or had time left after the tablet's last reading before it ran flat.
- Only tested: which failures a school, model, lesson or slot matches, and which filter replaces which.

**A tablet is never taken to have switched off above 10%, or if it reports again later that day.**

- Proved: it has switched off exactly when its day's last reading is 1% to 10%, from 8:00 am to 1:59 pm. Its record for the replay is 0% from the first quarter hour after that, and switching off changes no earlier level.
- Proved: on a day with no 0% reading, a failure is timed after every reading, and the last of them is 10% or under.
- Only tested: that failures, health and jobs are as they were where no tablet switches off, and what the story says.

**A day with a gap never counts toward a battery's health, the evidence about a slot, or a job.**

- Proved: a day has a gap exactly when it has one of the two silences under "Your own readings".
- Proved: whatever such a day's readings are, the battery's health is the same. The day gives no slot a night, and no job is credited with its failure.
- Proved: its failure is unexplained unless it was flat at the first bell. The replay has no level for it but 0%, and that only if it's a failure.
- Only tested: that no fix changes it, the counts of such days, and which readings show that it was flat at the first bell.

**Reordering or repeating readings changes no finding, and nor does a download.**

- Proved: a day has just its tablet's readings from 3 pm to 3 pm, and the slot that "Your own readings" gives it. Two lists of the same readings give the same days, whatever their order and repeats.
- Proved: two different readings for one tablet and time count as a mistake exactly when that time is in a day.
- Only tested: reading the files' text, refusing their mistakes, that readings which differ in no day still open, and that a downloaded district opens with the same findings.

**The spells, the replay and the plan.**

- Proved: the spells cover a day's readings with nothing left out and no overlap. A level that holds steady after a rise is still "Charging", up to 8 am.
- Proved: a replay keeps to the record until a fix changes something, and all day if the tablet should still have had over 15% when it died. Once a fix acts, its levels are what its charges and the apps' listed power would leave, but never less than the tablet really had. They rise only where a reading does, or is at 100%, and to no more than that reading.
- Proved: the plan stays within its budget, and lists no job twice. It lists a free job exactly when that prevents 5 failures or more. Every job with a price is either bought or left waiting.
- Proved: a job is credited with just the failures whose cause it mends, and that it would have prevented alone. Mending a slot, checking a port and putting tablets away are each taken to give a charge of 100%.
- Only tested: which sentence a story ends with, the prices, and that the plan is the best one, against every other choice from six repairs.

What the screens show is only tested, and so is their passing the right values to the rules. Where it isn't proved that a number is in range, such as a made-up level or the day to replay, that's checked as the page runs, and so is the readings' order.

## Where the brief was silent

- A "midday failure" is any from the first bell to the last. The first screen says how many came by the end of lunch, or by 1 pm if the carts don't all have lunch at one hour every day. A failure's lesson is the one that it died in, so a tablet that was flat before school has none.
- A tablet that was flat before school is put down to its night. Its story and the replay still say all that it needed, and if that was more than a charge, no job is credited with it.
- Any other failure's cause is the first fix that would have saved it: a full charge, then that and a new battery in place of a worn one, then lighter lessons. So a worn tablet that also started low counts under wear, if it would have died from full. One that needs both a battery and lighter lessons counts under lessons.
- Such a failure is unexplained if no fix saves it, or if the tablet should still have had over 15% when it died. Its story says which, and in the first case whether its battery is too close to call.
- On a day with a gap, the level at the first bell is the last reading up to 8 am, if that's from 5 am or later. An older one counts only if it's 0% and the next reading is 0% too. Otherwise the level is "Unknown".
- In the replay, a failure on a day with a gap counts as dead while it reads 0% or has switched off, and is listed under "Gap in readings".
- "Later that day" means up to 3 pm. A reading after that is in the next day or in none, so a tablet that's back on its charger at 4 pm has still switched off.
- A tablet that reads 0%, comes back on and then switches off is one failure, timed by the 0%. Its story tells of both.
- Headers, lessons and apps are spelled as the page lists them, in UTF-8. Spaces around an unquoted cell are ignored, and so are rows of blank cells below the header. A blank name is a mistake, and so is a row with more or fewer cells than its header.
- A downloaded name that a spreadsheet would run as a formula gets a ' before it, which opening takes off.
- A battery with too few readings has no health, and is never blamed or replaced.
- A lighter timetable swaps only a heavy app in a heavy lesson, for the browser. The heavy lessons are Coding, Film and Science, and their three apps are the heavy ones. The apps' power and the prices are made up, and a made-up district treats a weekend as one night.
- The plan credits a job only with the failures that it would have prevented alone, and each failure to one job at most. It leaves out a free job that would prevent fewer than 5 failures, and so does the work order.

## The code

In site/src, rules/ has the analysis and its claims, with no vars or views. made_up/ plants the faults and makes the readings, and the rules see only the readings. files/ reads and writes the three files. dashboard.stet and player.stet hold the shared state, and views/ draws it.

The page uses Stet's look, icons, tabs, dialog, tooltips, extra/data_table, and uploads' button and drop zone. It leaves uploads' queue, since nothing is sent. The charts' dots have the browser's own titles, since they can't take the focus, and the table under each chart says the same. Stet has no part for charts, so they're drawn in SVG.
