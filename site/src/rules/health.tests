import ./samples { all_writing, finch, hourly, monday, school_day, without }
import ./timetable { App }

// The tablet is flat before and after these readings, so the day has no gap and no other drain.
fn day_with(readings: [Reading]) -> Day {
  flat = List.filled_by(25, hour => Reading { minute: hour * 60 - 540, level: 0, app: :asleep })
  before = flat.filter(reading => reading.minute < readings[0].minute)
  after = flat.filter(reading => reading.minute > readings[readings.size - 1].minute)
  Day { date: monday, slot: none, lessons: all_writing, readings: before + readings + after }
}

fn health_after(days: Size, levels: [Percent], app: App = :notes) -> Percent? {
  estimate(finch(List.filled(days, day_with(hourly(levels, app)))))
}

test "a battery that drains twice as fast as a new one has half its health" {
  expect health_after(2, [100, 80, 60, 40, 19]) == 50
}

test "a sound battery that starts low and dies every morning is still sound" {
  expect health_after(20, [25, 15, 5, 0, 0]) == 100
}

test "the same fall gives the same health from any height" {
  start = each(42..=100)
  expect health_after(5, [start, start - 20, start - 41]) == 50
}

test "a fast fall is no sign of wear if the app is a heavy one" {
  expect health_after(3, [100, 68, 35], app: :virtual_lab) == 100
  expect health_after(3, [100, 68, 35], app: :notes) == 31
}

test "a sudden drop to zero doesn't count against the battery" {
  expect health_after(10, [100, 90, 80, 0]) == 100
}

test "time on the charger doesn't count as work" {
  expect health_after(4, [20, 60, 100, 100, 80, 59]) == 50
}

test "a battery isn't judged on too few readings" {
  expect health_after(0, [100]) is none
  expect health_after(2, [100, 25]) is none
  expect health_after(149, [100, 98]) is none
  expect health_after(2, [100, 24]) == 13
  expect health_after(200, [2, 1, 0], app: :asleep) is none
}

// A battery at 71% falls like this when its screen is turned up, and so does one at 67%.
test "a close call reads the same however many days it has been seen on" {
  expect health_after(each(3, 17), [100, 85, 70, 55, 40]) == 67
  expect health_after(each(19, 20), [100, 83, 66, 49], app: :quiz) == 69
}

test "a battery near the line has a health as soon as any other" {
  expect health_after(3, [100, 85, 70, 55, 42]) == 70
  expect health_after(3, [100, 85, 70, 55, 41]) == 68
  expect health_after(3, [100, 85, 70, 55, 39]) == 66
  expect health_after(3, [100, 85, 70, 55, 38]) == 65
}

// A plain version, which goes a step at a time and knows nothing of spells.
fn plain_health(tablet: Tablet) -> Int? {
  var points = 0, energy = 0
  for day in tablet.days {
    var lost = 0, used = 0
    for at, before in day.readings {
      if before.minute < 480 { continue }
      if day.readings.get(at + 1) is some(after) and 0 < after.level <= min(before.level, 99) {
        lost += before.level - after.level
        used += after.app.milliwatts * (after.minute - before.minute)
        continue
      }

      if lost > 1 {
        points += lost - 1
        energy += used
      }

      lost = 0
      used = 0
    }
  }

  if points < 150 { return none }
  min(energy * 100 / (points * tablet.model.watt_hours * 600), 100)
}

// Most steps are small falls, so that the spells are long. A fall of -1 is a charge.
type SmallFall = Int where -1 <= it <= 9
type Copies = Int where 1 <= it <= 20

test "the estimate matches a plain version" (
  model: Model,
  start: Percent,
  steps: [(SmallFall, App); 46],
  copies: Copies,
) {
  var readings: List<Reading> = [Reading { minute: 440, level: start, app: :asleep }]
  for at, (fall, app) in steps {
    level = if fall < 0 { 100 - at } else { max(readings[at].level - fall, 0) }
    readings.push(Reading { minute: 440 + (at + 1) * 10, level, app })
  }

  tablet = Tablet { ..finch(List.filled(copies, day_with(readings))), model }
  expect estimate(tablet).map(percent => Int(percent)) == plain_health(tablet)
}

test "a spell of many readings counts" {
  readings =
    List.filled_by(46, at => Reading { minute: 480 + at * 6, level: 99 - 2 * at, app: :notes })
  expect estimate(finch(List.filled(2, day_with(readings)))) == 50
}

// The day's seven hours take 70 points of a new battery, and this one loses 87 besides rounding.
test "the readings at both bells count, and none before the first" (night: [Percent; 17]) {
  var day = day_with(hourly([99, 86, 74, 61, 49, 36, 24, 11]))
  for at, level in night { day.readings[at].level = level }
  expect estimate(finch([day, day])) == 80
}

test "a day with a gap counts neither toward a verdict nor against one" {
  (sound, worn) = (school_day(100), school_day(100, health: 50))
  expect condition(estimate(finch(List.filled(9, worn)))) == :worn
  gaps = List.filled(9, without(worn, 60, 180))
  expect estimate(finch(gaps)) is none
  expect estimate(finch(gaps + List.filled(3, sound))) == 100
}

test condition {
  65   => :worn
  66   => :close_call
  69   => :close_call
  70   => :sound
  none => :unmeasured
}
