# Reviews

## 2027-01-09, at a89b2d0

I drove the built page in Chromium. "Zed's files" are those in site/src/files/zed.tests, and "the first district" is its three downloaded files.

These went right:

- 40 random districts, with gaps, switching off, odd minutes, and shuffled and repeated rows. Their 1,043 failures and causes, every health and the count of faulty slots matched a separate model of the rules, before and after a download.
- The ticket's case 1, clashes in and out of a day, a byte-order mark, empty files, a file chosen twice, the years 1 and 9999, and changing district during a replay or on a table's last page.
- 500 tablets for 30 days opened in 2 seconds, in 6 with a reading every 5 minutes (4.3 million rows), and in 7 with 500 carts.

### Bugs, worst first

**1. A worn battery is called sound if its charger holds it at 99%.**

- Input: Zed's tablet and timetable. Each night it's asleep in slot 4, and reads 40, 70 and 90 at 16:00, 17:00 and 18:00, then 99 every hour to 08:00. On E-reader it then reads 82, 65, 48, 31, 14 and 0, hourly from 09:00.
- Right: worn, at 65%. E-reader takes 11 points an hour from a new 20 watt-hour battery, and this one loses 17. With every level from 19:00 to 13:00 one point higher, the page says just that, and replaces the battery. README.md said that an estimate near the line is at most 3 over.
- The page: "Sound battery: it holds 71%". The night on the charger is listed as "Draining 99→0%, 7:00 pm to 2:00 pm". Thursday is "Unexplained", and the plan has no job.
- Also: change every level of 100 to 99 in the first district. All 12 worn batteries read 3 to 5 points higher, and the "Worn battery" card falls from 185 to 156. A charger that stops at 80% does the same: a 61% battery that sat there all night read "Sound", at 70%.

**2. "Heavy lessons" is blamed on a day when the tablet ran no heavy app.**

- Input: Zed's files, with lesson1 changed to Film on both days. The readings are unchanged, so it ran only E-reader, as when a class does something other than its timetable.
- Right: two "Worn battery" failures, and a new battery prevents both, as without the change. The readings show that Film took nothing from the battery, and SPEC.md is about telling worn batteries from heavy lessons.
- The page: both are "Heavy lessons", and the plan says "Spend $0, do the free jobs, and prevent 0 of 2 failures". It still calls the battery worn, at 55%, but never offers to replace it.
- Also: give Thursday Science in lessons 1 to 3 and Lunch in 5. From 100 at 08:00, let Zed read 89 at 09:00, 78 at 10:00, 75 at 10:15 and 0 at 10:30, all on E-reader. It should still have had about 72%, so README.md makes that "Unexplained". The page says "Heavy lessons", and that a lighter timetable would have saved it.

**3. A slot that failed on every one of its nights reads "Charges".**

- Input: the first district, with only the timetable's rows for 2026-10-29 and 2026-10-30.
- Right: "Not enough evidence" for its five dead slots. They can't be blamed yet, but nothing has charged in them. The last ticket gave that answer even for a slot with no night against it.
- The page: all five read "Charges". Clicking Alder Grove cart 2, slot 14 says "It failed on 2 of 2 nights", at 28→23% and 25→20%.

**4. Files are refused for blank rows and spaces that README.md says are ignored.**

- Input: Zed's files, with a row `,,,,` above the Tablets header. Or with Zed's row as `Zed, Elm Street, 3, "Wren 7, black", 20`, or with a space after the closing quote.
- Right: they open. "Spaces around a cell and rows of blank cells are ignored."
- The page: refuses all three files, with "Its header is none of the three", "an unquoted cell contains a quote" or "there's text after a cell's closing quote".

### For the owner to decide

Each of these follows a rule or a limit in README.md, but could hurt.

1. **Should a tablet that's back on its charger by 3 pm still have switched off?** Replace Zed's 13:00 reading on Thursday with 3 at 12:50 and 3 at 15:00. The day is then a gap, and no failure. If every flat tablet in the first district is silent until it reads 1% at 15:00, the page shows 61 failures and 3 faulty slots, against 445 and 5 in the ticket's case 1.
2. **Should a tablet that switches off overnight count?** With every 0% reading taken out of the first district, at night too, it shows 384 failures. The 61 that were flat before school become gaps.
3. **Should a slot be blamed where tablets stop charging at 80%?** Three tablets each went from 73% to 80% in slot 1, and from 30% to 80% in other slots. The page says "Mend this slot".
4. **Should a 0% from hours before the bell make a failure?** Zed read 0% up to 5:00, 95% at 8:05 and 25% at 15:00. It's a "Missed charge" that "was flat before school".
5. **Should Monday need readings from Sunday?** The first district without its Sunday readings has a gap on every Monday, and "Unexplained" rises from 10 to 164.
6. **Should a replay stop where the tablet switches off?** With the first district's tablets switching off at 10%, 6 of 508 failures have a fix that "would have ended the day" at 10% or under. DR-117 went silent at 10% on Oct 19, and is said to last from full with 10%.
7. **Should a story give an old level as what was left?** In the ticket's case 4, Zed goes silent at 4% at 2 pm. Its story says "It lasted, with 4% to spare", and not that it went silent.
