// Finds where a day's readings are missing for too long to say what happened.
import ./fleet { Day, Percent }
import ./timetable { day_start, first_bell, last_bell }

// These are the most minutes that may pass with no reading.
const night_silence = 3 * 60
const school_silence = 60

// Each end is a reading's minute, or an end of the day.
pub data Gap { from: Int, to: Int }

pub fn in_day(day: Day) -> List<Gap> {
  claim result.is_empty() == not falls_silent(day)

  var found = List<Gap>(), from = day_start, is_flat = false
  for reading in day.readings {
    if is_too_long(from, reading.minute, is_flat) { found.push(Gap { from, to: reading.minute }) }
    from = reading.minute
    is_flat = reading.level == 0
  }

  if is_too_long(from, last_bell, is_flat) { found.push(Gap { from, to: last_bell }) }
  found
}

pub fn has_gap(day: Day) -> Bool {
  claim result == falls_silent(day)
  claim result or not day.readings.is_empty()

  not in_day(day).is_empty()
}

// A flat tablet doesn't report, so its silence in school time is no gap.
fn is_too_long(from: Int, to: Int, is_flat: Bool) -> Bool {
  min(to, first_bell) - from > night_silence
    or (not is_flat and to - max(from, first_bell) > school_silence)
}

// Returns the level at the first bell, if the readings give it. One from before a gap in the night
// is too old to go by, unless the tablet was flat and next read 0% too.
pub fn morning_level(day: Day) -> Percent? {
  claim if not has_gap(day) { result == day.level_at(8 * 60) }

  at = try day.readings.find_last_where(reading => reading.minute <= first_bell)
  latest = day.readings[at]
  stayed_flat = latest.level == 0 and day.readings.get(at + 1)?.level == 0
  if first_bell - latest.minute <= night_silence or stayed_flat { latest.level } else { none }
}

// Some 181 minutes of the night have no reading, or some 61 of school that don't follow a 0% one.
// The specs spell out their numbers, so that a change to one of the code's constants doesn't move
// them too.
pub spec fn falls_silent(day: Day) -> Bool {
  (any from in -9 * 60..=8 * 60 - 181 { is_silent(day, from, from + 181) })
    or any from in 8 * 60..=15 * 60 - 61 {
      is_silent(day, from, from + 61) and not last_read_flat(day, from)
    }
}

spec fn is_silent(day: Day, from: Int, to: Int) -> Bool {
  every reading in day.readings { not (from < reading.minute < to) }
}

spec fn last_read_flat(day: Day, minute: Int) -> Bool {
  any reading in day.readings {
    reading.level == 0 and reading.minute <= minute and is_silent(day, reading.minute, minute + 1)
  }
}
