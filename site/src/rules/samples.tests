// Small, hand-made records for the tests of the rules.
import time { Date }
import ./fleet { Cart, Day, Minute, Model, Percent, Reading, Slot, Tablet }
import ./timetable { App, Lesson, Timetable }

pub const monday = Date { year: 2026, month: 10, day: 5 }
pub const cart = Cart { school: "Alder Grove", number: 1 }
pub const bad_slot = Slot { cart, number: 1 }
pub const good_slot = Slot { cart, number: 2 }
pub const finch_8 = Model { name: "Finch 8", watt_hours: 26 }

// An hour of writing takes exactly ten points from a new Finch.
pub const all_writing: Timetable = [
  :writing, :writing, :writing, :writing, :lunch, :writing, :writing,
]

pub fn hourly(levels: [Percent], app: App = :notes, from: Minute = 480) -> List<Reading> {
  List.filled_by(levels.size, hour => Reading {
    minute: from + hour * 60,
    level: levels[hour],
    app,
  })
}

pub fn finch(days: [Day], name: Str = "AG-101") -> Tablet {
  Tablet { name, cart, model: finch_8, days }
}

// A new Finch uses 124 points on this, and 68 on its lighter form.
pub const three_labs: Timetable = [:science, :science, :film, :writing, :lunch, :writing, :writing]

fn night_at_30() -> List<Reading> {
  List.filled_by(17, hour => Reading { minute: -540 + hour * 60, level: 30, app: :asleep })
}

// A battery that holds something.
pub type Health = Int where 1 <= it <= 100

// A Finch's day, worked out minute by minute. It had 30 points the evening before.
pub fn school_day(
  start: Percent,
  health: Percent = 100,
  lessons: Timetable = all_writing,
  slot: Slot? = none,
) -> Day {
  var readings = night_at_30()
  var left = start * health * 156
  var app = App.asleep
  for minute in 480..=900 {
    if minute > 480 {
      app = lessons[(minute - 481) / 60].app
      left = max(left - app.milliwatts, 0)
    }

    if minute % 15 == 0 {
      readings.push(Reading { minute, level: left.ceil_div(health * 156), app })
    }
  }

  Day { date: monday, slot, lessons, readings }
}

// Seven of one lesson. The level falls steadily from full to `end` at `last_tick`, and is 0 after.
pub fn steady_day(lesson: Lesson, end: Percent, last_tick: Int = 28) -> Day {
  var readings = night_at_30()
  for tick in 0..=28 {
    readings.push(Reading {
      minute: 480 + 15 * tick,
      level: if tick > last_tick { 0 } else { 100 - (100 - end) * tick / last_tick },
      app: if tick == 0 { :asleep } else { lesson.app },
    })
  }

  Day { date: monday, slot: none, lessons: List.filled(7, lesson), readings }
}

// The minutes since the reading before, the points lost in them, and the app that ran. A fall
// under 0 is a charge.
pub type Wait = Int where 1 <= it <= 60
pub type Fall = Int where -15 <= it <= 25
pub data Step { wait: Wait, fall: Fall, app: App }

// The tablet reports at these odd times, and then hourly if it's still on, so the day has no gap.
pub fn drawn_day(start: Percent, lessons: Timetable, steps: [Step]) -> Day {
  var readings = night_at_30() + [Reading { minute: 480, level: start, app: :asleep }]
  for step in steps + List.filled(7, Step { wait: 60, fall: 1, app: :quiz }) {
    before = readings[readings.size - 1]
    if before.minute + step.wait > 900 { break }
    level = (before.level - step.fall).clamp(0, 100)
    readings.push(Reading { minute: before.minute + step.wait, level, app: step.app })
  }

  Day { date: monday, slot: none, lessons, readings }
}

// The tablet goes dark at ten o'clock, whatever it had left.
pub fn cut_short(take day: Day) -> Day {
  for edit reading in day.readings {
    if reading.minute >= 600 { reading.level = 0 }
  }

  day
}

// The readings from one minute to another, both included, have gone missing.
pub fn without(take day: Day, from: Int, to: Int) -> Day {
  day.readings.retain(reading => not (from <= reading.minute <= to))
  day
}

// This is the last reading that the tablet sends.
pub fn ending_with(day: Day, minute: Minute, level: Percent) -> Day {
  var ended = without(day, minute, 900)
  ended.readings.push(Reading { minute, level, app: :notes })
  ended
}
