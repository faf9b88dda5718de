import ./samples { ending_with, school_day, without }

// From 30%, the sample is flat by 11 am, which is minute 660 and tick 12.
test "a tablet is flat from its first 0% in school, or from the minute after it switched off" {
  expect flat_from(school_day(100)) is none
  expect flat_from(school_day(30)) == 660 and died_at(school_day(30)) == 12
  switched_off = ending_with(school_day(30), 645, 3)
  expect flat_from(switched_off) == 646 and died_at(switched_off) == 12
}

// The last reading of the night is at 7 am, and there's none in school.
test "a 0% from before school is a death at the first bell, but on a day with a gap it needs another" {
  var day = without(school_day(0), 480, 900)
  day.readings[16].level = 0
  expect flat_from(day) == 480 and died_at(day) == 0

  var with_gap = without(day, 60, 180)
  expect flat_from(with_gap) is none
  with_gap.readings.push(Reading { minute: 600, level: 0, app: :asleep })
  expect flat_from(with_gap) == 480
}

test "on a day with a gap, a level is known only while the tablet is flat in school" {
  var day = without(school_day(30), -540, 645)
  day.readings[day.readings.size - 1].level = 20
  for tick, level in levels_despite_gap(day) {
    expect if 12 <= tick < 28 { level == 0 } else { level is none }
  }
}
