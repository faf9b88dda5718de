# Reviews

## 2027-01-09, at a89b2d0

I drove the built page in Chromium. "Zed's files" are those in site/src/files/zed.tests, and "the first district" is its three downloaded files.

These went right:

- 40 random districts, with gaps, switching off, odd minutes, and shuffled and repeated rows. Their 1,043 failures and causes, every health and the count of faulty slots matched a separate model of the rules, before and after a download.
- The ticket's case 1, clashes in and out of a day, a byte-order mark, empty files, a file chosen twice, the years 1 and 9999, and changing district during a replay or on a table's last page.
- 500 tablets for 30 days opened in 2 seconds, in 6 with a reading every 5 minutes (4.3 million rows), and in 7 with 500 carts.

### Bugs, worst first

**1. A worn battery is called sound if its charger holds it at 99%.**

- Input: Zed's tablet and timetable. Each night it's asleep in slot 4, and reads 40, 70 and 90 at 16:00, 17:00 and 18:00, then 99 every hour to 08:00. On E-reader it then reads 82, 65, 48, 31, 14 and 0, hourly from 09:00.
- Right: worn, at 65%. E-reader takes 11 points an hour from a new 20 watt-hour battery, and this one loses 17. With every level from 19:00 to 13:00 one point higher, the page says just that, and replaces the battery. README.md said that an estimate near the line is at most 3 over.
- The page: "Sound battery: it holds 71%". The night on the charger is listed as "Draining 99→0%, 7:00 pm to 2:00 pm". Thursday is "Unexplained", and the plan has no job.
- Also: change every level of 100 to 99 in the first district. All 12 worn batteries read 3 to 5 points higher, and the "Worn battery" card falls from 185 to 156. A charger that stops at 80% does the same: a 61% battery that sat there all night read "Sound", at 70%.

**2. "Heavy lessons" is blamed on a day when the tablet ran no heavy app.**

- Input: Zed's files, with lesson1 changed to Film on both days. The readings are unchanged, so it ran only E-reader, as when a class does something other than its timetable.
- Right: two "Worn battery" failures, and a new battery prevents both, as without the change. The readings show that Film took nothing from the battery, and SPEC.md is about telling worn batteries from heavy lessons.
- The page: both are "Heavy lessons", and the plan says "Spend $0, do the free jobs, and prevent 0 of 2 failures". It still calls the battery worn, at 55%, but never offers to replace it.
- Also: give Thursday Science in lessons 1 to 3 and Lunch in 5. From 100 at 08:00, let Zed read 89 at 09:00, 78 at 10:00, 75 at 10:15 and 0 at 10:30, all on E-reader. It should still have had about 72%, so README.md makes that "Unexplained". The page says "Heavy lessons", and that a lighter timetable would have saved it.

**3. A slot that failed on every one of its nights reads "Charges".**

- Input: the first district, with only the timetable's rows for 2026-10-29 and 2026-10-30.
- Right: "Not enough evidence" for its five dead slots. They can't be blamed yet, but nothing has charged in them. The last ticket gave that answer even for a slot with no night against it.
- The page: all five read "Charges". Clicking Alder Grove cart 2, slot 14 says "It failed on 2 of 2 nights", at 28→23% and 25→20%.

**4. Files are refused for blank rows and spaces that README.md says are ignored.**

- Input: Zed's files, with a row `,,,,` above the Tablets header. Or with Zed's row as `Zed, Elm Street, 3, "Wren 7, black", 20`, or with a space after the closing quote.
- Right: they open. "Spaces around a cell and rows of blank cells are ignored."
- The page: refuses all three files, with "Its header is none of the three", "an unquoted cell contains a quote" or "there's text after a cell's closing quote".

### For the owner to decide

Each of these follows a rule or a limit in README.md, but could hurt.

1. **Should a tablet that's back on its charger by 3 pm still have switched off?** Replace Zed's 13:00 reading on Thursday with 3 at 12:50 and 3 at 15:00. The day is then a gap, and no failure. If every flat tablet in the first district is silent until it reads 1% at 15:00, the page shows 61 failures and 3 faulty slots, against 445 and 5 in the ticket's case 1.
2. **Should a tablet that switches off overnight count?** With every 0% reading taken out of the first district, at night too, it shows 384 failures. The 61 that were flat before school become gaps.
3. **Should a slot be blamed where tablets stop charging at 80%?** Three tablets each went from 73% to 80% in slot 1, and from 30% to 80% in other slots. The page says "Mend this slot".
4. **Should a 0% from hours before the bell make a failure?** Zed read 0% up to 5:00, 95% at 8:05 and 25% at 15:00. It's a "Missed charge" that "was flat before school".
5. **Should Monday need readings from Sunday?** The first district without its Sunday readings has a gap on every Monday, and "Unexplained" rises from 10 to 164.
6. **Should a replay stop where the tablet switches off?** With the first district's tablets switching off at 10%, 6 of 508 failures have a fix that "would have ended the day" at 10% or under. DR-117 went silent at 10% on Oct 19, and is said to last from full with 10%.
7. **Should a story give an old level as what was left?** In the ticket's case 4, Zed goes silent at 4% at 2 pm. Its story says "It lasted, with 4% to spare", and not that it went silent.

## 2027-01-09, a second review, at 6b83bdc

I drove the built page in Chromium, and looked where the review above didn't: tablets that are plugged in late or in class, things that change partway through the readings, the screens' controls, and mistakes in bulk. The code hasn't changed since, and its bugs and questions aren't repeated here.

These went right:

- 250 random steps among the filters, over five districts. Each button's figure was what it then showed, and the dots and the table agreed.
- The plan's repairs were the best for the money, against a separate search, at 81 budgets in each of five districts.
- The replay's counts with a full charge and with every fix, on all 20 days of the first district. Also pausing and winding it, sorting both ways in the failures' table, searching and filtering the batteries, a phone's width and dark mode.
- 32 odd names, such as `'Iolani`, `''=x`, `__proto__` and one with a line break, came back from a download unchanged.
- Bad times and numbers, UTF-16, Latin-1 and a file cut mid-row were refused. Line numbers were right after blank lines and cells of several lines.
- 5.9 million mistakes were counted in 9 seconds. With 500 tablets and 11,250 failures, no filter or change of screen took over a second.

### Bugs, worst first

**1. A slot is blamed though every tablet charged in it, if they were plugged in just before school.**

- Input: Ann, Bo and Cy, each like Zed, on 2027-01-05 to 07. Each is left out on a different night, and reads 23 every hour from 16:00 to 07:00, with no slot. It's then put in slot 1, where it reads 23 at 07:45 and 31 at 08:00. On its other nights it charges from 23 to 100 in another slot. In class it loses 11 points an hour on E-reader.
- Right: slot 1 isn't blamed, and the three failures are "Missed charge". SPEC.md blames a slot only after tablets "failed to charge there", and each gained 8 points in its quarter hour there. README.md's 10 points a night gives the page's answer, but no ticket asks for it, and it breaks SPEC.md's rule here.
- The page: "Doesn't charge", three "Bad cart slot" failures, and $25 to mend it. Cy's sheet says "That slot doesn't charge", above the spell "Charging 23→31%, 7:45 am to 8:00 am".
- Also: let them spend those nights in a dead slot 5, before being moved to slot 1. The good slot is blamed, and the dead one "has no night to go by".
- Also: in the first district, take each 08:00 reading under 90 that has no slot. Move it to 07:45, add one 6 points higher at 08:00, and give both slot 19. Seven good slots are blamed, and "Missed charge" falls from 151 to 29. "See that tablets go back in Dune Road cart 1" becomes "Mend Dune Road cart 1, slot 19", which is said to prevent 69.

**2. A tablet that's charged during school gets the wrong cause and the wrong fix.**

- Input: Zed's files, with Lunch, Science and Science as Thursday's last three lessons. It's plugged in over lunch, so replace its 13:00 reading with 100, "Asleep". On "3D lab" it then reads 24 at 14:00, 5 at 14:15 and 0 at 14:30.
- Right: "Worn battery", and a new battery prevents both failures. Two hours of Science take 84 points from a new battery, so it would have gone from 100% at 1 pm to 16%. Lighter lessons alone would have left 40%. README.md doesn't say that a replay leaves out a charge that the tablet really had.
- The page: "Heavy lessons", needing "a new battery and a lighter timetable". With either switch alone, the replay has it dead at 3 pm. The battery prevents only 1.
- Also: make those last two lessons Reading. After the 100 at 13:00, let it read 90 at 13:30 and 0 at 13:45, on E-reader. It should still have had about 85%, so README.md makes that "Unexplained". The page says "Worn battery", and credits a new battery with it.
- Also: with Zed's own timetable, let it read 20 all Thursday night, then 60 at 09:00, 100 at 10:00, 80 at 11:00 and 0 at 11:15. That's a "Missed charge" that "from full" would have lasted, though it was full 75 minutes before it died.

**3. A very large Readings file is refused for a header that's right.**

- Input: a year's export for 500 tablets, with a reading every 15 minutes (17.5 million rows, 667 MB), and a timetable of 30 days.
- Right: it opens, since readings in no day are ignored and no limit is given. Failing that, the page says that the file is too large.
- The page: "line 1: Its header is none of the three", and "No file has its header, tablet,time,level,app,slot". That is exactly its first line. The file's first 560 MB are refused in the same way, and its first 520 MB open in 20 seconds.

**4. The plan blames the budget when there's nothing to buy.**

- Input: Zed's files, with only the header left in Readings, or any district that calls for no battery or slot. Open Repair plan, at $400.
- Right: it says that no repair is called for.
- The page: "The budget doesn't cover any repair", beside "The budget covers every repair that would help by itself".

### For the owner to decide

Each of these follows a rule or a limit of the page's, but could hurt. In 1 to 3, the tablets are like Zed, and a cart has ten of them, which change slots every night.

1. **Should a slot's latest nights count for more?** One that charged for 23 nights, and then failed the last 7 with 7 different tablets, is "Not blamed", since that "could be forgotten cables". One that failed its first 8, was mended, and charged for 22, is still "Mend this slot". So the export after a repair asks for it again.
2. **Should a battery's latest days count for more?** One that held 92% for 20 days, and 55% for the last 10, is "Sound", at 80%. It died on all ten, each "Unexplained", and has no job. One at 44% that was replaced after 20 days is still "Worn", at 63%, and its 20 failures are "Unexplained".
3. **Should the page notice that a whole cart has no power?** A cart that's unplugged for 3 nights of 10 has all ten slots blamed, at $250. One that's dead on all 20 nights has none blamed. The plan then says to check each tablet's port and try another slot, and that this prevents 200 of 200 failures.
4. **Should the budget go above $2,000?** That's 33 batteries, and a district may have 500 tablets. With 250 batteries to replace, 217 stay under "When there's more money", and can't be put on the work order.
