# Tablets That Die by Lunch

Teachers report dead tablets, and the district can't afford to replace them all. This page reads the tablets' battery readings, and sorts the worn batteries from missed charges, dead cart slots and heavy lessons. It then gives the district's technician a work order that fits a budget.

It runs in the browser with no server, and sends and saves nothing. It's written in Stet, whose pages are experimental, and has been tried only in Chromium.

## From three files to a work order

Run this in the project's folder, and go to the address that it prints. It needs Node 22.15 or later.

    stet run --watch

The page starts with four weeks of made-up readings from 144 tablets. To use your own, you give it three CSV files. These three are in example/, and tell of one tablet on two school days.

tablets.csv lists the tablets.

```csv
tablet,school,cart,model,watt_hours
Zed,Elm Street,3,Wren 7,20
```

timetable.csv gives each cart's lessons.

```csv
school,cart,date,lesson1,lesson2,lesson3,lesson4,lesson5,lesson6,lesson7
Elm Street,3,2027-01-06,Reading,Reading,Reading,Reading,Reading,Reading,Reading
Elm Street,3,2027-01-07,Reading,Reading,Reading,Reading,Reading,Reading,Reading
```

readings.csv has each battery level, with the app that ran since the reading before, and the cart slot that the tablet was in.

```csv
tablet,time,level,app,slot
Zed,2027-01-05 18:00,100,Asleep,4
Zed,2027-01-05 21:00,100,Asleep,4
Zed,2027-01-06 00:00,100,Asleep,4
Zed,2027-01-06 03:00,100,Asleep,4
Zed,2027-01-06 06:00,100,Asleep,4
Zed,2027-01-06 08:00,100,Asleep,4
Zed,2027-01-06 09:00,80,E-reader,
Zed,2027-01-06 10:00,60,E-reader,
Zed,2027-01-06 11:00,40,E-reader,
Zed,2027-01-06 12:00,20,E-reader,
Zed,2027-01-06 13:00,0,E-reader,
Zed,2027-01-06 18:00,100,Asleep,4
Zed,2027-01-06 21:00,100,Asleep,4
Zed,2027-01-07 00:00,100,Asleep,4
Zed,2027-01-07 03:00,100,Asleep,4
Zed,2027-01-07 06:00,100,Asleep,4
Zed,2027-01-07 08:00,100,Asleep,4
Zed,2027-01-07 09:00,80,E-reader,
Zed,2027-01-07 10:00,60,E-reader,
Zed,2027-01-07 11:00,40,E-reader,
Zed,2027-01-07 12:00,20,E-reader,
Zed,2027-01-07 13:00,0,E-reader,
```

1. Click **Open readings**, and choose all three files together. The page says "1 of 1 tablet died in class. Only 1 battery is worn."
2. Click **Zed** in the first row of the table of failures. Its sheet says "Worn battery: it holds 55% of what a new one does." The story of its day ends "A full charge isn't enough, but with a new battery too, it would have ended the day at 23%."
3. Close the sheet, and click **Repair plan**. With the budget at $400, it says "Spend $60, do the free jobs, and prevent 2 of 2 failures."
4. Click **Download the work order**, and you get work-order.csv.

```csv
Job,Dollars,Failures prevented
Replace the battery in Zed,60,2
```

There's more to see on the way.

- **Failures** has a dot for each time that a tablet died. Click a cause, school, model, lesson or cart slot to filter them, and again to undo that. A slot also shows who failed to charge in it.
- **Replay** plays a day again. Switch on a full charge, new batteries or a lighter timetable, and see which tablets last.
- **Batteries** sets each battery's health against how often its tablet died. Click a tablet on any screen to see its charging and draining spells, and the story of each of its days.
- **Download readings** gives the district on show as three files, and **Another district** makes up a new one. A made-up district's year is 2026, and it treats a weekend as one night.

## The rules and their limits

### The files

The files are UTF-8, and are told apart by their headers. Columns and rows come in any order, and numbers are whole. Headers, lessons and apps are spelled as the page lists them where you choose the files. It ignores extra columns, spaces around an unquoted cell, and rows of blank cells below the header.

- There are 1 to 500 tablets, each named once. A cart is numbered 1 to 99 within its school. A model has one size, from 10 to 99 watt-hours.
- The timetable has 1 to 30 weekdays, and every cart has exactly one row for each.
- A reading's level is 0 to 100, and its slot is 1 to 40 or blank.
- A tablet's *day* has its readings from 3 pm the day before to 3 pm, both included. A repeated reading counts once, and one that's in no day is ignored.
- It's a mistake to have a blank name, an unknown tablet or cart, a row with more or fewer cells than its header, or two different readings for one tablet at a time that's in a day. Any mistake, even in a reading that's in no day, refuses all three files and leaves the district as it was. The first ten are shown.
- Opening files clears the filters and the replay's day.
- A downloaded name that a spreadsheet would run as a formula gets a ' before it, which opening takes off.

**Limits.** A row of blank cells above the header refuses the files, and so does a space outside a cell's quotes. A file of over about 520 MB may be refused for its header, though that's right, so export fewer days. Files of 500 tablets for 30 days, with 660,000 readings, opened in about 3 seconds where this was written. With 500 carts of 40 slots and a failure on every day, it took 25.

### Failures

School is seven lessons of an hour, from the first bell at 8 am to the last at 3 pm.

- A tablet has *switched off* if its day's last reading is 1% to 10%, and came from 8:00 am to 1:59 pm. That's so even if it's back on its charger at 4 pm, which isn't in that day. It's flat from the first quarter hour after that reading, and its story says when it went silent, and at what level.
- A day has a *gap* if more than three hours of its night, or more than one hour of school time, pass with no reading. Silence in school time after a 0% reading or after switching off is no gap.
- The *level at the first bell* is the last reading up to 8 am. One from before 5 am counts only if it's 0% and the next reading is 0% too. Otherwise the level is "Unknown".
- A day is a *failure* if the tablet reads 0% in school time, or switches off, or has no gap and is at 0% at the first bell. A 0% reading makes it flat by that quarter hour or the next. If it comes back on and then switches off, that's one failure, timed by the 0%, and its story tells of both.
- A failure's lesson is the one that the tablet died in, so one that was flat before school has none.
- A day with a gap is never said to have lasted, and never counts toward a battery's health, the evidence about a slot, or a job.

The first screen says how many failures came by the end of lunch, or by 1 pm if the carts don't all have lunch at one hour every day.

**Limits.** The files can't change the bells. A tablet isn't counted as dead if it goes silent above 10%, or with some charge before 8 am or from 2 pm on. Nor is one that goes silent and reports again by 3 pm, even from its charger. A level may be old, so a tablet that read 0% at 5 am and 95% at 8:05 "was flat before school", and one that went silent at 4% at 2 pm "lasted, with 4% to spare". Monday needs readings from 3 pm on Sunday, or it has a gap.

### Batteries

A battery's *health* is the share of a new one's energy that it holds. It compares the points that the battery lost with the energy that its apps took, going by the readings from 8 am to 3 pm, both included.

- A battery has no health until it has lost 150 points. Then it's worn at 65% or under, and sound at 70% or over.
- From 66% to 69% it's "Too close to call", since a sound one reads that low if its apps draw 5% extra.
- Only a worn battery is ever blamed or replaced.
- On a tablet's sheet, a level that holds steady after a rise is still "Charging", up to 8 am.

**Limits.** The apps' power is made up, and the files can't change it. A battery that's truly a little under 70% may read as a close call or as sound, and one at 70% may be a close call. In 18 of the first 1,000 made-up districts, one worn battery is a close call. Steady time in class counts toward health, so a battery that a charger holds under 100% in class reads too high.

### Slots

A tablet spent the night in the last slot that it named up to 5 am, or up to 8 am on a day with a gap. With none, it was left out. The *night* runs from the day's first reading to the first bell. If a reading after 5 am and up to 8 am names another slot, it ends at the reading before that. A night *fails* if it adds under 10 points and leaves the tablet under 90%.

- A slot is *faulty*, and reads "Doesn't charge", if it failed on at least a quarter of its nights, and with three different tablets that each gained 10 points or more on a night in another slot.
- It reads "Charges" if it failed on under half of its nights, and on two at most.
- Any other reads "Not enough evidence", and so does one with no night that counts. A cart shows its slots up to the highest that's named.

**Limits.** A good slot can be blamed if tablets stop charging at 80%, since a night from 73% to 80% fails. A cart with no power isn't noticed. If that's on some nights, all its slots may be blamed. If it's on every night, none is, and the plan says to check the tablets' ports.

### The replay

The *replay* works out what a tablet should have had, and what it would have had with a *fix*. The fixes are a full charge, a new battery and a lighter timetable. Wherever the page or this file says "should have" or "would have", it goes by the replay.

- The tablet runs the apps that its readings name, up to its last reading before it ran flat, or its last of all on a day that it lasted. After that it runs its timetable's.
- Its battery has the health that it reads, and is taken to be new if it has none.
- A reading after 8 am, and before it first ran flat, shows a charge if it's above the one before or at 100%. There the replay rises to that level, if it's lower, and goes on from it.
- A lighter timetable swaps only a heavy app in a heavy lesson, for the browser. The heavy lessons are Coding, Film and Science, and their three apps are the heavy ones.
- The replay keeps to the record until a fix changes something. Only a charge then lifts it above the level that it had, and it never gives a tablet less than it really had. If the tablet should still have had over 15% when it died, no fix changes its day.
- No fix changes a day with a gap either. It's listed under "Gap in readings", and if it's a failure, the tablet counts as dead while it reads 0% or has switched off.

**Limits.** The replay uses an estimated health and the apps' listed power, so about 1 in 150 tablets that "would have lasted from full" wouldn't have. It runs down to 0%, so a tablet that "would have ended the day at 2%" may still switch off in its last lesson. A battery with no health may be worn, as its sheet and its stories say.

### Causes

A tablet that was flat at the first bell is put down to its night. Its story and the replay still say all that it needed. Any other failure's cause comes from the first of these that would have saved it.

1. If a full charge would have, it's put down to its night too.
2. If that and a new battery would have, it's "Worn battery", even if it also started low.
3. If a full charge and a lighter timetable would have, with a new battery or without, it's "Heavy lessons".
4. Otherwise it's "Unexplained". Its story says whether the day has a gap, the tablet should still have had over 15%, or it drained as expected. In the last case, it also says if the battery is too close to call.

A failure that's put down to its night is "Bad cart slot" if the tablet was in a faulty slot, and that night failed or it was flat at the first bell. Otherwise it's "Missed charge".

**Limits.** A later 100% doesn't rule out "Missed charge". So a tablet that started low, and died late and a few points sooner than expected, can have that cause though it was charged to full in class.

### The plan

The plan spends its budget where that prevents the most failures. Batteries and slots have made-up prices, and the other jobs are free.

- A job is credited with just the failures whose cause it mends, and that it would have prevented alone, so each goes to one job at most. Mending a slot, checking a port and putting tablets away are each taken to give a charge of 100%.
- The plan and the work order leave out a free job that would prevent fewer than 5 failures. Every job with a price is either bought or left waiting.

**Limits.** A battery that would help only along with another job is never offered. With $2,000, the plan claims 514 of the first made-up district's 584 failures, though its jobs together would prevent 545. The budget stops there, and the repairs that are left can't go on the work order. The plan says "The budget doesn't cover any repair" even when none is called for.

Batteries and slots are judged on the whole period, which limits the plan too. One that has just gone bad may read "Sound" or not be blamed, and one that's been replaced or mended may still be called for. After a repair, open only the days since.

## What's proved, and what's only tested

`stet prove` proves the claims, and `stet test` runs the tests. The proofs cover the rules that turn readings into findings, for any tablets and days, made up or opened. They don't rule out the page's stopping with an error.

**A tablet is never called worn merely because it started the day low.** These are proved.

- A battery isn't called worn if it never fell faster than one at 70% would, with its apps drawing 5% extra. That's so however low it started, and even if it went dark with charge left. If it needs no extra 5%, it isn't a close call either. This looks only at the school time that it was on, on days with no gap, and allows a point for rounding.
- Readings before 8 am never change a battery's health, unless they decide whether a day has a gap.
- Two tablets of one model that rise and fall alike in school, on the same apps, get the same health, however much lower one is. They must be at 0% or 100% at the same times, and have gaps on the same days.
- A failure is put down to wear only if the battery is worn, and it ran out from a full charge or would have. No other battery is replaced.

It's only tested that every draining spell is counted, that the percentage is right, and that worn batteries are found. Near 70%, a battery that's charged to 100% on most nights reads from 1 point under to 3 over. All 132 sound batteries of the first made-up district meet the first proof's condition, and so do 36 made up at exactly 70%.

**A slot is blamed only after several different tablets failed to charge there.** It's proved that each night has the slot and the levels that "Slots" gives it, that it counts once, and that each slot gets just the verdict given there. So a tablet that's put in a slot only after 5 am is never evidence against it. It's only tested that every slot is listed, which reason the page gives for a verdict, and that the rule finds the dead slots.

**Every failure is counted once, under one cause or as unexplained.** These are proved.

- Gaps, switching off and failures are found exactly as "Failures" says. Each failure's cart, slot, levels, time and health are that tablet's own for that day, and its cause is the one that "Causes" gives it.
- A tablet that never read 0% isn't called dead before its last reading, or if that was over 10%. Switching off changes no earlier level.
- On a day with no gap, a failure has a lesson just when the tablet went into that lesson with some charge, and ran out during it.
- Lessons are blamed only if a heavy one had a heavy app, or had time left after the tablet's last reading before it ran flat. If a tablet ran no heavy app in a lesson, and a reading at its end or later shows it still on, then which lesson it was changes no cause.
- For any list of failures, the five causes' counts add up to its size. Filters never repeat a failure, and one that passes them is on its own cause's card and no other.

It's only tested which failures a school, model, lesson or slot matches, which filter replaces which, and that findings are as they were where no tablet switches off.

**A day with a gap is no evidence.** It's proved that it changes no health, gives no slot a night and earns no job any credit. The replay has no level for it but 0%, and that only if it's a failure. It's only tested that no fix changes it, how many such days there are, and which readings give its level at the first bell.

**Reordering or repeating readings changes no finding, and nor does a download.** It's proved that a day has just its own readings, whatever their order and repeats, and that two different readings for one time count as a mistake exactly when that time is in a day. Reading the files' text, refusing their mistakes and opening a download are only tested.

**The replay and the plan keep their rules.** It's proved that a day with no gap is replayed just as "The replay" says, and that its level rises only where a reading does or is at 100%, and to no more than that reading. It's proved that the plan keeps both rules under "The plan", stays within its budget and lists no job twice. The prices are only tested, and so is the plan's being the best one, against every other choice from six repairs.

**The spells cover a day's readings, with nothing left out and no overlap.** That's proved, and so is the rule for a level that holds steady.

What the screens and the stories say is only tested, as are the example above and the screens' passing the right values to the rules. Where it isn't proved that a number is in range, such as a made-up level or the day to replay, that's checked as the page runs, and so is the readings' order.

## The code

In site/src, rules/ has the analysis and its claims, with no vars or views. Start at fleet.stet, which has the records, and at findings.stet, which runs every rule. made_up/ plants the faults and makes the readings, and the rules see only the readings. files/ reads and writes the three files. dashboard.stet and player.stet hold the shared state, and views/ draws it.

A module's tests are beside it. Those that open files and read the screens back are in own_readings/, by subject, and write their files with files/zed.tests.

The page uses Stet's look, icons, tabs, dialog, tooltips, extra/data_table, and uploads' button and drop zone. It leaves uploads' queue, since nothing is sent. The charts' dots have the browser's own titles, since they can't take the focus, and the table under each chart says the same. Stet has no part for charts, so they're drawn in SVG.
