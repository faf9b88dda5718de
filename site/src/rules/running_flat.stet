// Says when a tablet ran flat, and what its level was through the school day. Only `flat_from`
// decides when, for any day, with a gap or without. `died_at` is that as a tick, for the screens.
import ./fleet { Day, Percent, Reading }
import ./gaps { has_gap, level_at_first_bell }
import ./switching_off { has_switched_off_by, off_from }
import ./timetable { Tick, first_bell, last_tick, minute_of, tick_by }

// Returns the first minute of school at which the tablet counts as flat.
pub fn flat_from(day: Day) -> Int? {
  claim if result is some(first) { 8 * 60 <= first <= 15 * 60 }
  claim every minute in 480..=900 {
    has_died_by(day, minute) == (result is some(first) and first <= minute)
  }

  zero = day.readings.first_where(reading => reading.is_flat_in_school())
  in_school = if zero is some(first) { some(first.minute) } else { off_from(day) }

  // On a day with a gap, a 0% from before school counts only if school time bears it out.
  if level_at_first_bell(day) == 0 and (in_school is not none or not has_gap(day)) {
    return first_bell
  }

  in_school
}

// Returns the first tick by which it had run flat, which is 0 if it came to school that way.
pub fn died_at(day: Day) -> Tick? {
  claim (result is not none) == has_died_by(day, 15 * 60)
  claim if result is some(tick) { first_died_by(day, tick) }

  flat_from(day).map(minute => tick_by(minute))
}

// The battery's level at each tick.
pub type Levels = List<Percent> where it.size == last_tick + 1

// A tablet may come back on after it has died, so a level after the first 0 needn't be 0.
pub fn levels_of(day: Day) -> Levels {
  require day.readings.size > 0
  claim every tick in 0..=28 { result[tick] == recorded_level(day, 8 * 60 + 15 * tick) }

  var levels = List.filled_by(last_tick + 1, tick => day.level_at(minute_of(tick)))
  for at, reading in day.readings {
    invariant every tick in 0..=28 {
      levels[tick]
        == if (any seen in day.readings[..at] { is_recent_zero(seen, 8 * 60 + 15 * tick) }) {
          0
        } else {
          day.level_at(8 * 60 + 15 * tick)
        }
    }

    if reading.is_flat_in_school() { levels[tick_by(reading.minute)] = 0 }
  }

  if off_from(day) is some(minute) {
    for tick in tick_by(minute)..=last_tick { levels[tick] = 0 }
  }

  levels
}

// On a day with a gap, a level may be from hours before. So all that's known of its ticks is which
// of them the tablet was flat at, once it had died.
pub fn levels_despite_gap(day: Day) -> List<Percent?> {
  first = died_at(day) else return List.filled(last_tick + 1, none)
  levels = levels_of(day)
  List.filled_by(last_tick + 1, tick => if tick >= first and levels[tick] == 0 {
    some(0)
  } else {
    none
  })
}

// With no gap, it died at the first tick whose level is 0.
pub proof fn dies_at_first_zero(day: Day) {
  require not has_gap(day)

  claim died_at(day) == levels_of(day).find(0)

  spec levels = levels_of(day)
  prove every tick in 0..=28 {
    if levels[tick] == 0 { has_died_by(day, 8 * 60 + 15 * tick) }
  }

  prove if died_at(day) is some(tick) { levels[tick] == 0 }
}

// The specs spell out their numbers, so that a change to one of the code's constants doesn't move
// them too.

// It came to school flat, or has read 0% or switched off since.
pub spec fn has_died_by(day: Day, minute: Int) -> Bool {
  is_seen_flat_by(day, minute)
    or (level_at_first_bell(day) == 0 and (is_seen_flat_by(day, 15 * 60) or not has_gap(day)))
}

spec fn is_seen_flat_by(day: Day, minute: Int) -> Bool {
  has_switched_off_by(day, minute)
    or any reading in day.readings { reading.level == 0 and 8 * 60 <= reading.minute <= minute }
}

// This is the first quarter hour by which it had died.
pub spec fn first_died_by(day: Day, tick: Tick) -> Bool {
  minute = 8 * 60 + 15 * tick
  has_died_by(day, minute) and (tick == 0 or not has_died_by(day, minute - 15))
}

pub spec fn recorded_level(day: Day, minute: Int) -> Int {
  require day.readings.size > 0

  is_flat = has_switched_off_by(day, minute)
    or any reading in day.readings { is_recent_zero(reading, minute) }
  if is_flat { 0 } else { day.level_at(minute) }
}

// A 0% in school time counts for a quarter hour, even if the tablet is charging by then.
spec fn is_recent_zero(reading: Reading, minute: Int) -> Bool {
  reading.level == 0 and reading.minute >= 8 * 60 and minute - 15 < reading.minute <= minute
}
