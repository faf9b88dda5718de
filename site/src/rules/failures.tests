import ./fleet { Day, Minute, Reading }
import ./samples {
  Health, bad_slot, cut_short, ending_with, finch, good_slot, school_day, three_labs, without,
}
import ./timetable { Lesson, Timetable }

fn causes(day: Day, health: Percent = 100) -> List<Cause> {
  of_tablet(finch([day]), health, [bad_slot]).map(failure => failure.cause)
}

test "a low start is put down to the slot only if that's a faulty one" {
  expect causes(school_day(28, slot: bad_slot)) == [:bad_slot]
  expect causes(school_day(28, slot: good_slot)) == [:missed_charge]
  expect causes(school_day(28)) == [:missed_charge]
}

test "a faulty slot isn't blamed for a night on which it did charge" {
  expect causes(school_day(50, slot: bad_slot)) == [:missed_charge]
  expect causes(school_day(40, slot: bad_slot)) == [:missed_charge]
  expect causes(school_day(39, slot: bad_slot)) == [:bad_slot]
}

test "a faulty slot is blamed for its own night, though another made up some of the charge" {
  var day = school_day(each(40, 95), 62, slot: bad_slot)
  day.readings[17].slot = good_slot.number
  expect causes(day, 62) == [:bad_slot]
}

// The day takes 83 points of a new battery, and 63 if its one lab is made lighter.
const one_lab: Timetable = [:science, :writing, :writing, :writing, :lunch, :writing, :writing]

test "if either a new battery or lighter lessons would do, the worn battery is blamed" {
  expect causes(school_day(100, 65, one_lab), health: 65) == [:worn_battery]
}

test "a close call's failures get the causes that a sound battery's would" {
  health = each(66..=70)
  expect causes(school_day(100, health, one_lab), health) == [:heavy_lessons]
  expect causes(school_day(28, health), health) == [:missed_charge]
  expect causes(school_day(28, health, slot: bad_slot), health) == [:bad_slot]
}

test "wear isn't blamed if a full charge would have saved the day" {
  expect causes(school_day(28, health: 65), health: 65) == [:missed_charge]
  expect causes(school_day(28, health: 50), health: 50) == [:worn_battery]
}

test "lessons are blamed if even a new battery wouldn't last them" {
  health = each(50, 100)
  expect causes(school_day(100, health, three_labs), health) == [:heavy_lessons]
}

test "a tablet that goes dark with plenty left is unexplained" {
  expect causes(cut_short(school_day(100))) == [:unexplained]
}

test "a tablet that's flat at the first bell is counted once, under its night" (
  health: Health,
  lessons: [Lesson; 7],
  evening: Percent,
) {
  (slot, cause) =
    each<(Slot?, Cause)>((bad_slot, :bad_slot), (good_slot, :missed_charge), (none, :missed_charge))
  var day = school_day(0, health, lessons[..], slot)
  day.readings[0].level = evening
  expect causes(day, health) == [cause]
}

test "a failure is counted once, though the tablet reads zero for hours" {
  tablet = finch([school_day(100), school_day(20, lessons: three_labs), school_day(0)])
  found =
    of_tablet(tablet, 100, []).map(failure => (failure.day, failure.died_at, failure.lesson()))
  expect found == [(1, 3, some(Lesson.science)), (2, 0, none)]
}

test "a tablet that's revived and dies again is one failure" {
  var day = school_day(10)
  day.readings[28].level = 20
  expect of_tablet(finch([day]), 100, []).map(failure => failure.died_at) == [4]
}

test "being flat the evening before is no failure" {
  var day = school_day(100)
  day.readings[0].level = 0
  expect causes(day).is_empty()
}

test "a 0% reading in school time is a failure by the next quarter hour, though it's charging by then" {
  (minute, ticks) = each<(Int, List<Tick>)>(
    (479, []),
    (481, [1]),
    (770, [20]),
    (779, [20]),
    (781, [21]),
    (899, [28]),
  )
  var day = school_day(100)
  at = day.readings.partition_point(reading => reading.minute < minute)
  day.readings.insert(at, Reading { minute, level: 0, app: :notes })
  expect of_tablet(finch([day]), 100, []).map(failure => failure.died_at) == ticks
}

test "a failure on a day with a gap is unexplained, unless it was flat at the first bell" {
  expect causes(without(school_day(28, slot: bad_slot), 60, 180)) == [:unexplained]
  expect causes(without(school_day(100, 50), 555, 600), 50) == [:unexplained]
  expect causes(without(school_day(0, slot: bad_slot), 60, 180)) == [:bad_slot]
  expect causes(without(school_day(0, slot: good_slot), 60, 180)) == [:missed_charge]
}

test "a day with a gap is no failure unless it reads 0% in school time" {
  var day = school_day(each(0, 28))
  day.readings[0].level = 0
  expect causes(without(day, each(-540, -480), 900)).is_empty()
}

test "a tablet whose first reading is a 0% in class isn't said to have been flat before school" {
  found = of_tablet(finch([without(school_day(28), -540, 700)]), 100, [])
  expect found.map(failure => (failure.died_at, failure.cause)) == [(15, Cause.unexplained)]
  expect found[0].start is none
}

test "a tablet that's flat before the first bell and silent after it is a missed charge" {
  var day = without(school_day(0), 480, 900)
  day.readings[16].level = 0
  expect causes(day) == [:missed_charge]
}

fn after_last_reading(minute: Minute, level: Percent) -> Text {
  day = ending_with(school_day(100), minute, level)
  ticks = of_tablet(finch([day]), 100, []).map(failure => "flat by tick {failure.died_at}")
  ticks.first() else if has_gap(day) { "gap" } else { "lasted" }
}

// Minute 750 is 12:30, which is tick 18.
test after_last_reading {
  479, 5  => "gap"
  480, 5  => "flat by tick 1"
  750, 0  => "flat by tick 18"
  750, 1  => "flat by tick 19"
  750, 10 => "flat by tick 19"
  750, 11 => "gap"
  764, 5  => "flat by tick 19"
  770, 5  => "flat by tick 20"
  839, 10 => "flat by tick 24"
  839, 11 => "gap"
  840, 5  => "lasted"
}

test "a tablet that switches off gets the cause that a 0% reading would give it" {
  expect causes(ending_with(school_day(28, slot: bad_slot), 630, 3)) == [:bad_slot]
  expect causes(ending_with(school_day(28, slot: good_slot), 630, 3)) == [:missed_charge]
  expect causes(ending_with(school_day(100, 40), 705, 7), 40) == [:worn_battery]
  expect causes(ending_with(school_day(100, 100, three_labs), 660, 7)) == [:heavy_lessons]
  expect causes(ending_with(school_day(100), 600, 7)) == [:unexplained]
}

test "a tablet that switches off on a day with a gap is an unexplained failure" {
  (from, to) = each((60, 180), (555, 615), (-540, 615))
  day = without(ending_with(school_day(28, slot: bad_slot), 630, 3), from, to)
  found = of_tablet(finch([day]), 100, [bad_slot])
  expect found.map(failure => (failure.died_at, failure.cause)) == [(11, Cause.unexplained)]
}

test "a tablet that reads 0%, is revived and switches off is one failure, timed by the 0%" {
  (start, tick) = each<(Percent, Tick)>((0, 0), (10, 4))
  whole = ending_with(school_day(start), 600, 8)
  day = if each(false, true) { without(whole, 60, 180) } else { whole }
  expect of_tablet(finch([day]), 100, []).map(failure => failure.died_at) == [tick]
}
