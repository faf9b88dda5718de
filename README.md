# Tablets That Die by Lunch

Teachers report dead tablets, and the district can't afford to replace them all. This page reads four weeks of made-up battery readings from 144 tablets, and sorts the worn batteries from missed charges, dead cart slots and heavy lessons. It runs in the browser with no server, and saves nothing.

It's written in Stet, whose pages are experimental. It has been tried only in Chromium.

    stet run --watch    # serves the page, and needs Node 22.15 or later
    stet test           # runs the tests
    stet prove          # proves the claims

## Using it

- **Failures** has a dot for each time that a tablet died. Click a cause, school, model, lesson or cart slot to filter them, and again to undo that. A slot also shows who failed to charge in it.
- **Replay** plays a day again. Switch on a full charge, new batteries or a lighter timetable, and see which tablets last.
- **Batteries** sets each battery's health against how often its tablet died.
- **Repair plan** spends a budget where it prevents the most failures, and gives you a work order.

Click any tablet to see its charging and draining spells, and the story of each of its days. **Another district** makes up new readings.

## The rules that it keeps

**A tablet is never called worn merely because it started the day low.** Health compares the points that a battery lost with the energy that its apps took. Under 70% is worn, and a battery isn't judged until it has lost 150 points. A close call, which apps drawing 5% over their listed power would explain, waits for 1,000 points, since a tablet that starts low shows too few days for that to even out.

- Proved: if a battery never fell faster than one at 70% would, give or take a point of rounding, it isn't called worn, however low it started. A failure is put down to wear only if the battery was judged worn and the replay doesn't last from a full charge.
- Only tested: adding up the apps' energy, that the estimate is close, and that worn batteries are found.

**A slot is blamed only after several different tablets failed to charge there.** A night fails if it adds under 10 points and leaves the tablet under 90%.

- Proved: a slot is called faulty only if three different tablets failed in it, each of which charged in another slot. A failure is put down to a slot only if it followed a night in a faulty one.
- Only tested: taking the nights from the readings, that the slot must also fail on a quarter of its nights, and that dead slots are found.

**Every failure is counted once, under one cause or as unexplained.**

- Proved: there's exactly one failure for each tablet and day with a level of 0% at some quarter hour from 8 am to 3 pm, and no others. For any list of failures, the five causes' counts add up to its size.
- Only tested: looking up the level at a given time, that the cause is the right one, and the filters.

It's also proved that the spells cover a day's readings with no gap or overlap, that a replay never gives a tablet less charge than it really had, and that the plan stays within its budget. The replay's arithmetic is only tested, against a minute-by-minute model, and so is the plan's being the best one, against every other choice from six repairs. What the screens show is only tested.

## Where the brief was silent

- A "midday failure" is any from the first bell to the last. The first screen says how many came by the end of lunch. A failure's lesson is the one that it died in.
- Its cause is the first fix that would have saved it: a full charge, then that and a new battery in place of a worn one, then lighter lessons. So a worn tablet that also started low counts under wear, if it would have died from full. One that needs both a battery and lighter lessons counts under lessons.
- A failure is unexplained if no fix saves it, or if the tablet should still have had over 15% when it died.
- A lighter timetable teaches coding, film and science from the browser. The apps' power and the prices are made up, and a weekend is treated as one night.
- The plan credits a job only with the failures that it would have prevented alone, and each failure to one job at most. It leaves out a free job that would prevent fewer than 5 failures, and so does the work order.

## The code

In site/src, rules/ has the analysis and its claims, with no vars or views. made_up/ plants the faults and makes the readings, and the rules see only the readings. dashboard.stet and player.stet hold the shared state, and views/ draws it.

The page uses Stet's look, icons, tabs, dialog and extra/data_table. It leaves widgets/tooltips, since its hints are on hundreds of chart marks, most of which can't take the focus, and the browser's own titles do for those. Stet has no part for charts, so they're drawn in SVG.
