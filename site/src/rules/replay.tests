import ./samples { all_writing, cut_short, finch_8, school_day, three_labs }
import ./timetable { Lesson }

type Health = Int where 1 <= it <= 100

fn whole(percent: Percent?, day: Day) -> Run {
  Run.of(finch_8, percent, day) else panic("the samples have no gaps")
}

fn run_of(start: Percent, percent: Percent, lessons: Timetable = all_writing) -> Run {
  whole(percent, school_day(start, percent, lessons))
}

test "a tablet that started low needs only a charge" {
  run = run_of(30, 100)
  expect run.died_at() == 12
  expect run.need() == :full_charge
  levels = run.levels(Fixes { full_charge: true })
  expect [0, 4, 16, 20, 28].map(tick => levels[tick]) == [100, 90, 60, 60, 40]
}

test "so does a worn one, if it would have lasted from full" {
  expect run_of(30, 61).need() == :full_charge
  expect run_of(100, 61).need() == :nothing
}

test "a worn battery that can't last from full needs replacing, however it started" {
  expect run_of(100, 60).died_at() == last_tick
  expect run_of(each(0, 30, 100), 60).need() == :new_battery
}

test "a day that's too much for a sound battery needs lighter lessons" {
  run = run_of(100, 100, three_labs)
  expect run.need() == :lighter_lessons
  expect run.levels(Fixes { lighter_lessons: true })[last_tick] == 32
}

test "a worn battery on a heavy day may need both" {
  expect run_of(100, 50, three_labs).need() == :both
}

test "a sound battery isn't replaced, even if a new one would last" {
  run = run_of(100, 70, [:science, :writing, :writing, :writing, :lunch, :writing, :writing])
  expect run.levels(Fixes { new_battery: true }) == run.recorded
  expect run.need() == :lighter_lessons
}

// Six hours of writing and lunch take 60.3 points of a new battery, and so 88.7 of this one.
test "a close call is replayed at the health that it reads, and isn't replaced" {
  run = run_of(30, 68)
  expect run.levels(Fixes { full_charge: true })[last_tick] == 12
  expect run.levels(Fixes { full_charge: true, new_battery: true })[last_tick] == 12
}

// The estimate is a little high, so the tablet seems to have had 4 points left when it died at 11.
test "a lighter afternoon does nothing for a tablet that died in the morning" {
  late_lab: Timetable = [:writing, :writing, :writing, :writing, :lunch, :science, :writing]
  run = whole(100, school_day(34, 88, late_lab))
  expect run.died_at() == 12
  expect run.levels(Fixes { lighter_lessons: true }) == run.recorded
}

test "no fix is promised for a tablet that went dark with plenty left" {
  run = whole(each(some(100), some(50), none), cut_short(school_day(each(90, 100))))
  expect run.need() == :unknown
  expect run.levels(every_fix) == run.recorded
}

// Two hours of writing take exactly 20 points, and the tablet goes dark at the end of them.
test "a death is a mystery if over 15% should have been left, and not at exactly 15%" {
  expect whole(100, cut_short(school_day(35))).need() == :full_charge
  expect whole(100, cut_short(school_day(36))).need() == :unknown
}

test "the prediction matches a minute-by-minute model" (
  start: Percent,
  percent: Health,
  lessons: [Lesson; 7],
) {
  run = run_of(start, percent, lessons[..])
  expect run.predict(Fixes {}) == run.recorded
  expect run.predict(Fixes { full_charge: true }) == run_of(100, percent, lessons[..]).recorded
}

test "every fix together does at least as well as some" (
  start: Percent,
  percent: Health,
  lessons: [Lesson; 7],
  fixes: Fixes,
) {
  run = run_of(start, percent, lessons[..])
  expect run.levels(every_fix)[last_tick] >= run.levels(fixes)[last_tick]
}
