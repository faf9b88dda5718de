import ./fleet { Reading }
import ./samples {
  Health, Step, all_writing, cut_short, drawn_day, finch_8, school_day, three_labs, without,
}
import ./timetable { App, Lesson, Timetable }

fn whole(percent: Percent?, day: Day) -> Run {
  Run.of(finch_8, percent, day) else panic("the samples have no gaps")
}

fn run_of(start: Percent, percent: Percent, lessons: Timetable = all_writing) -> Run {
  whole(percent, school_day(start, percent, lessons))
}

test "a tablet that started low needs only a charge" {
  run = run_of(30, 100)
  expect run.died_at == 12
  expect run.need() == :full_charge
  levels = run.levels(Fixes { full_charge: true })
  expect [0, 4, 16, 20, 28].map(tick => levels[tick]) == [100, 90, 60, 60, 40]
}

test "so does a worn one, if it would have lasted from full" {
  expect run_of(30, 61).need() == :full_charge
  expect run_of(100, 61).need() == :nothing
}

test "a worn battery that can't last from full needs replacing, however it started" {
  expect run_of(100, 60).died_at == last_tick
  expect run_of(each(0, 30, 100), 60).need() == :new_battery
}

test "a day that's too much for a sound battery needs lighter lessons" {
  run = run_of(100, 100, three_labs)
  expect run.need() == :lighter_lessons
  expect run.levels(Fixes { lighter_lessons: true })[last_tick] == 32
}

test "a worn battery on a heavy day may need both" {
  expect run_of(100, 50, three_labs).need() == :both
}

test "a sound battery isn't replaced, even if a new one would last" {
  run = run_of(100, 70, [:science, :writing, :writing, :writing, :lunch, :writing, :writing])
  expect run.levels(Fixes { new_battery: true }) == run.recorded
  expect run.need() == :lighter_lessons
}

// Six hours of writing and lunch take 60.3 points of a new battery, and so 88.7 of this one.
test "a close call is replayed at the health that it reads, and isn't replaced" {
  run = run_of(30, 68)
  expect run.levels(Fixes { full_charge: true })[last_tick] == 12
  expect run.levels(Fixes { full_charge: true, new_battery: true })[last_tick] == 12
}

// The estimate is a little high, so the tablet seems to have had 4 points left when it died at 11.
test "a lighter afternoon does nothing for a tablet that died in the morning" {
  late_lab: Timetable = [:writing, :writing, :writing, :writing, :lunch, :science, :writing]
  run = whole(100, school_day(34, 88, late_lab))
  expect run.died_at == 12
  expect run.levels(Fixes { lighter_lessons: true }) == run.recorded
}

// Levels at 9 am, 10 am and so on, with the app that led to each.
fn hourly_run(start: Percent, lessons: Timetable, hours: [(Percent, App)]) -> Run {
  var day = without(school_day(start, lessons: lessons), 481, 900)
  for at, (level, app) in hours {
    day.readings.push(Reading { minute: 540 + 60 * at, level, app })
  }

  whole(50, day)
}

// An hour takes 20 points of this battery on Notes, 25.4 in the browser and 64.6 in the lab.
test "a fix that begins low still gets the whole of a later charge" {
  run = hourly_run(
    70,
    [:science, :lunch, :science, :writing, :writing, :lunch, :lunch],
    [(6, :virtual_lab), (100, :asleep), (36, :virtual_lab), (16, :notes), (0, :notes)],
  )
  lighter = run.levels(Fixes { lighter_lessons: true })
  expect [4, 8, 12, 20].map(tick => lighter[tick]) == [45, 100, 75, 35]
  expect run.levels(Fixes { new_battery: true })[16] == 58
}

test "a charge to a lower level takes nothing away, and one after it ran flat adds nothing" {
  run = hourly_run(30, List.filled(7, Lesson.writing), [
    (10, :notes), (40, :notes), (20, :notes), (0, :notes), (100, :asleep), (0, :notes),
  ])
  expect run.set_up(Fixes { full_charge: true }).predict()[8] == 60
  expect run.set_up(Fixes {}).predict()[20] == 0
}

test "no fix is promised for a tablet that went dark with plenty left" {
  run = whole(each(some(100), some(50), none), cut_short(school_day(each(90, 100))))
  expect run.need() == :unknown
  expect run.levels(every_fix) == run.recorded
}

// Two hours of writing take exactly 20 points, and the tablet goes dark at the end of them.
test "a death is a mystery if over 15% should have been left, and not at exactly 15%" {
  expect whole(100, cut_short(school_day(35))).need() == :full_charge
  expect whole(100, cut_short(school_day(36))).need() == :unknown
}

test "the prediction matches a minute-by-minute model" (
  start: Percent,
  percent: Health,
  lessons: [Lesson; 7],
) {
  day = school_day(start, percent, lessons[..])
  run = whole(percent, day)

  // The sample doesn't know that a reading of 100% counts as a charge.
  if run.recorded[1] == 100 {
    expect_plain(day, percent, Fixes { full_charge: each(false, true) })
    return
  }

  expect run.set_up(Fixes {}).predict() == run.recorded
  expect run.set_up(Fixes { full_charge: true }).predict()
    == run_of(100, percent, lessons[..]).recorded
}

// Asleep, this battery loses 0.96 points in a quarter hour, and its gauge rounds up.
test "a tablet that still reads 100% at 8:15 is replayed from full from then" {
  run = run_of(100, 8, [:lunch, :math, :reading, :reading, :reading, :reading, :reading])
  expect run.recorded[..5] == [100, 100, 99, 98, 97]
  expect run.set_up(Fixes {}).predict()[..5] == [100, 100, 100, 99, 98]
}

// A plain version of what a Finch should have had, which watches the clock a minute at a time.
fn plain_prediction(day: Day, percent: Health, fixes: Fixes) -> List<Int> {
  began_at = day.level_at(480)
  zero = day.readings.first_where(reading => reading.minute > 480 and reading.level == 0)
  flat_from = if began_at == 0 { 480 } else { zero?.minute else 901 }
  while_on = day.readings.filter(reading => reading.minute < flat_from)

  per_point = 156 * if fixes.new_battery { 100 } else { percent }
  var energy = per_point * if fixes.full_charge { 100 } else { began_at }
  var levels: List<Int> = [energy / per_point]
  for minute in 481..=900 {
    lesson = day.lessons[(minute - 481) / 60]
    app = while_on.first_where(reading => reading.minute >= minute)?.app else lesson.app
    is_swapped =
      fixes.lighter_lessons and lesson is :coding | :film | :science and app.milliwatts >= 7000
    energy = max(energy - if is_swapped { 3300 } else { app.milliwatts }, 0)
    for at, reading in while_on {
      if reading.minute != minute { continue }
      if reading.level == 100 or reading.level > while_on[at - 1].level {
        energy = max(energy, reading.level * per_point)
      }
    }

    if minute % 15 == 0 { levels.push(energy.ceil_div(per_point)) }
  }

  levels
}

fn expect_plain(day: Day, percent: Health, fixes: Fixes) {
  expect whole(percent, day).set_up(fixes).predict().map(level => Int(level))
    == plain_prediction(day, percent, fixes)
}

test "however a tablet reports, runs and is charged, the prediction matches a plain version" (
  start: Percent,
  percent: Health,
  lessons: [Lesson; 7],
  steps: [Step; 16],
  fixes: Fixes,
) {
  day = drawn_day(start, lessons[..], steps)
  tried = Fixes { ..fixes, new_battery: fixes.new_battery and percent <= 65 }
  expect_plain(day, percent, tried)
}

test "every fix together does at least as well as some" (
  start: Percent,
  percent: Health,
  lessons: [Lesson; 7],
  fixes: Fixes,
) {
  run = run_of(start, percent, lessons[..])
  expect run.levels(every_fix)[last_tick] >= run.levels(fixes)[last_tick]
}
