import ./samples { all_writing, finch, hourly }
import ./timetable { App }

fn health_after(days: Size, levels: [Percent], app: App = :notes) -> Percent? {
  day = Day { slot: none, lessons: all_writing, readings: hourly(levels, app) }
  estimate(finch(List.filled(days, day)))
}

test "a battery that drains twice as fast as a new one has half its health" {
  expect health_after(2, [100, 80, 60, 40, 19]) == 50
}

test "a sound battery that starts low and dies every morning is still sound" {
  expect health_after(20, [25, 15, 5, 0, 0]) == 100
}

test "the same fall gives the same health from any height" {
  start = each(42..=100)
  expect health_after(5, [start, start - 20, start - 41]) == 50
}

test "a fast fall is no sign of wear if the app is a heavy one" {
  expect health_after(3, [100, 68, 35], app: :virtual_lab) == 100
  expect health_after(3, [100, 68, 35], app: :notes) == 31
}

test "a sudden drop to zero doesn't count against the battery" {
  expect health_after(10, [100, 90, 80, 0]) == 100
}

test "time on the charger doesn't count as work" {
  expect health_after(4, [20, 60, 100, 100, 80, 59]) == 50
}

test "a battery isn't judged on too few readings" {
  expect health_after(0, [100]) is none
  expect health_after(2, [100, 25]) is none
  expect health_after(149, [100, 98]) is none
  expect health_after(2, [100, 24]) == 13
  expect health_after(200, [2, 1, 0], app: :asleep) is none
}

// A battery at 71% falls like this when its screen is turned up, and so does a worn one at 67%.
test "a close call waits until a battery has lost 1,000 points" {
  expect health_after(3, [100, 85, 70, 55, 40]) is none
  expect health_after(17, [100, 85, 70, 55, 40]) == 67
  expect health_after(19, [100, 83, 66, 49], app: :quiz) is none
  expect health_after(20, [100, 83, 66, 49], app: :quiz) == 69
}

test "a call is close only if 5% more power would account for it" {
  expect health_after(3, [100, 85, 70, 55, 42]) == 70
  expect health_after(3, [100, 85, 70, 55, 41]) is none
  expect health_after(3, [100, 85, 70, 55, 39]) is none
  expect health_after(3, [100, 85, 70, 55, 38]) == 65
}

expect condition(69) == :worn and condition(70) == :sound and condition(none) == :unmeasured
