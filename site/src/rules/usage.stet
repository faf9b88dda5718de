// Works out what a school day asked of a tablet's battery. Its readings say which apps it ran for
// as long as it was on, and its timetable says what would have come next.
import ./fleet { Day, Percent, Reading }
import ./running_flat { flat_from, has_died_by }
import ./timetable {
  App, Tick, first_bell, last_bell, last_tick, period_minutes, tick_by, tick_minutes,
}

// The day as it was taught, or on a lighter timetable.
pub type Load = usual | lighter

// A reading that shows a charge in school. It came in the quarter hour up to `tick`, when the apps
// had taken `used`.
pub data Charge { tick: Tick, level: Percent, used: Int }

// `used` is the energy that the apps had taken by each tick.
pub type Usage { pub readonly used: List<Int>, pub readonly charges: List<Charge> }
  claim @used.size == 29 and @used[0] == 0
  claim every later in 0..=28 {
    every earlier in 0..=later { @used[earlier] <= @used[later] }
  }
  claim every charge in @charges { charge.tick > 0 and 0 <= charge.used <= @used[charge.tick] }

pub fn Usage.new(day: Day, load: Load) -> Usage {
  claim result.is_of(day, load)

  // Only the readings from before this minute tell what it ran, and how it was charged.
  flat = flat_from(day) else (last_bell + 1)
  used = used_by_minute(day, load, flat)
  Usage {
    used: List.filled_by(last_tick + 1, tick => used[tick * tick_minutes]),
    charges: charges_in(day, flat).map(reading => Charge {
      tick: tick_by(reading.minute),
      level: reading.level,
      used: used[reading.minute - first_bell],
    }),
  }
}

// Returns the level that a battery with this much energy in each point would have. A charge only
// ever raises it, so that's the most that's left of its start or of any charge. Like a tablet's own
// gauge, this rounds up, so it only says 0 when nothing is left.
pub fn Usage.level_at(self, tick: Tick, start: Percent, per_point: Int) -> Percent {
  proved require per_point > 0
  spec from_start = max(start - @used[tick] / per_point, 0)
  claim result >= from_start
  claim every charge in @charges {
    if charge.tick <= tick {
      result >= charge.level - (@used[tick] - charge.used) / per_point
    }
  }

  claim result == from_start or any charge in @charges {
    charge.tick <= tick and result == charge.level - (@used[tick] - charge.used) / per_point
  }

  var level = max(start - @used[tick] / per_point, 0)
  for charge in @charges {
    if charge.tick > tick { continue }
    level = max(level, charge.level - (@used[tick] - charge.used) / per_point)
  }

  level
}

// Returns the highest level that it was charged to between these ticks, or 0 if it wasn't charged.
pub fn Usage.charged_to(self, after: Int, tick: Tick) -> Percent {
  claim every charge in @charges {
    if after < charge.tick <= tick { result >= charge.level }
  }

  claim result == 0
    or any charge in @charges { after < charge.tick <= tick and result == charge.level }

  var most: Percent = 0
  for charge in @charges {
    if after < charge.tick <= tick { most = max(most, charge.level) }
  }

  most
}

fn charges_in(day: Day, flat: Int) -> List<Reading> {
  proved require is_when_it_died(flat, day)
  claim result == charge_readings(day)

  var charges = List<Reading>()
  for at in 1..day.readings.size {
    invariant charges
      == range_list(1, at).filter(seen => is_charge(day, seen)).map(seen => day.readings[seen])

    reading = day.readings[at]
    has_risen = reading.level > day.readings[at - 1].level or reading.level == 100
    if has_risen and first_bell < reading.minute < flat { charges.push(reading) }
  }

  charges
}

// Returns the energy that the apps had taken by each minute, counting from the first bell.
fn used_by_minute(day: Day, load: Load, flat: Int) -> List<Int> {
  proved require is_when_it_died(flat, day)
  claim result.size == 421
  claim every minutes, used in result { used == used_by(day, load, 8 * 60 + minutes) }
  claim result.is_sorted()

  named = named_apps(day, flat)
  var used: List<Int> = [0]
  for minutes in 0..last_bell - first_bell {
    lesson = day.lessons[minutes / period_minutes]
    app = named.get(minutes) else lesson.app
    running = if load == :lighter { lesson.lighten(app) } else { app }
    used.push(used[minutes] + running.milliwatts)
  }

  used
}

// Returns the app of each minute from the first bell to the last reading before it ran flat.
fn named_apps(day: Day, flat: Int) -> List<App> {
  proved require is_when_it_died(flat, day)
  claim every minutes in 0..420 { result.get(minutes) == named_app(day, 8 * 60 + minutes + 1) }

  var apps = List<App>()
  for at, reading in day.readings {
    invariant every seen in day.readings[..at] {
      seen.minute <= 480 + apps.size or seen.minute >= flat
    }

    invariant every minutes, app in apps { named_app(day, 8 * 60 + minutes + 1) == app }

    if first_bell < reading.minute < flat {
      apps.grow_by(reading.minute - first_bell - apps.size, reading.app)
    }
  }

  apps
}

// The specs spell out their numbers, so that a change to one of the code's constants doesn't move
// them too.
pub spec fn Usage.is_of(self, day: Day, load: Load) -> Bool {
  readings = charge_readings(day)
  (every tick in 0..=28 { @used[tick] == used_by(day, load, 8 * 60 + 15 * tick) })
    and @charges.size == readings.size
    and every at, charge in @charges {
      minute = readings[at].minute
      8 * 60 < minute <= 8 * 60 + 15 * charge.tick < minute + 15
        and charge.level == readings[at].level
        and charge.used == used_by(day, load, minute)
    }
}

spec fn is_when_it_died(flat: Int, day: Day) -> Bool {
  every minute in 481..=900 { has_died_by(day, minute) == (minute >= flat) }
}

// Each reading after 8 am, and before it first ran flat, that's above the one before or at 100%.
spec fn charge_readings(day: Day) -> [Reading] {
  range_list(1, day.readings.size).filter(at => is_charge(day, at)).map(at => day.readings[at])
}

spec fn is_charge(day: Day, at: Int) -> Bool {
  1 <= at < day.readings.size
    and day.readings[at].minute > 8 * 60
    and not has_died_by(day, day.readings[at].minute)
    and (day.readings[at].level > day.readings[at - 1].level or day.readings[at].level == 100)
}

// The energy that the apps take from 8 am to this minute.
pub spec fn used_by(day: Day, load: Load, minute: Int) -> Int {
  require 8 * 60 <= minute <= 15 * 60

  if minute == 8 * 60 { return 0 }
  app: App = if load == :lighter and is_heavy_at(day, minute) {
    :browser
  } else {
    app_at(day, minute)
  }

  used_by(day, load, minute - 1) + app.milliwatts
}

// The minute that ends at this time had a heavy app in a heavy lesson.
pub spec fn is_heavy_at(day: Day, minute: Int) -> Bool {
  require 8 * 60 < minute <= 15 * 60

  day.lessons[(minute - 481) / 60] is :coding | :film | :science
    and app_at(day, minute) is :game_maker | :video_editor | :virtual_lab
}

spec fn app_at(day: Day, minute: Int) -> App {
  require 8 * 60 < minute <= 15 * 60

  named_app(day, minute) else day.lessons[(minute - 481) / 60].app
}

// The next reading tells of this minute, unless the tablet had run flat by then.
spec fn named_app(day: Day, minute: Int) -> App? {
  next = try day.readings.first_where(reading => reading.minute >= minute)
  if has_died_by(day, next.minute) { none } else { next.app }
}

pub proof fn rises_only_by_a_charge(asked: Usage, tick: Tick, start: Percent, per_point: Int) {
  require tick > 0 and per_point > 0

  claim asked.level_at(tick, start, per_point)
    <= max(asked.level_at(tick - 1, start, per_point), asked.charged_to(tick - 1, tick))
}

pub proof fn only_heavy_minutes_are_lightened(day: Day) {
  claim if (every minute in 481..=900 { not is_heavy_at(day, minute) }) {
    every minute in 480..=900 {
      used_by(day, :lighter, minute) == used_by(day, :usual, minute)
    }
  }
}

pub proof fn same_apps_same_use(a: Day, b: Day, period: Int, load: Load) {
  require differ_in_lesson_only(a, b, period) and got_through_lightly(a, period)

  claim every minute in 480..=900 { used_by(a, load, minute) == used_by(b, load, minute) }
}

// A reading shows that it was still on at the end of this period, and none that tells of the period
// names a heavy app.
pub spec fn got_through_lightly(day: Day, period: Int) -> Bool {
  (from, to) = (8 * 60 + 60 * period, 9 * 60 + 60 * period)
  any last in day.readings {
    last.minute >= to and not has_died_by(day, last.minute) and every reading in day.readings {
      if from < reading.minute <= last.minute {
        reading.app is not :game_maker | :video_editor | :virtual_lab
      }
    }
  }
}

pub spec fn differ_in_lesson_only(a: Day, b: Day, period: Int) -> Bool {
  a.slot == b.slot
    and a.readings == b.readings
    and every at in 0..7 { at == period or a.lessons[at] == b.lessons[at] }
}
