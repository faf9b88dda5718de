// Finds where a day's readings are missing for too long to say what happened.
import ./fleet { Day, Percent }
import ./switching_off { has_switched_off_by, switched_off_after }
import ./timetable { day_start, first_bell, last_bell }

// These are the most minutes that may pass with no reading.
const night_silence = 3 * 60
const school_silence = 60

// Each end is a reading's minute, or an end of the day.
pub data Gap { from: Int, to: Int }

pub fn in_day(day: Day) -> List<Gap> {
  List.filled_by(day.readings.size + 1, at => gap_before(day, at)).filter_map(gap => gap)
}

pub fn has_gap(day: Day) -> Bool {
  claim result == falls_silent(day)
  claim result or not day.readings.is_empty()

  for at in 0..=day.readings.size {
    if gap_before(day, at) is not none {
      proof gap_is_silence(day, at)
      return true
    }
  }

  proof no_gap_no_silence(day)
  false
}

// `at` is a reading's position, or one past the last for the end of the day.
fn gap_before(day: Day, at: Int) -> Gap? {
  require 0 <= at <= day.readings.size

  from = if at == 0 { day_start } else { day.readings[at - 1].minute }
  to = if at == day.readings.size { last_bell } else { day.readings[at].minute }

  // A flat tablet doesn't report, so its silence in school time is no gap.
  is_flat = (at > 0 and day.readings[at - 1].level == 0)
    or (at == day.readings.size and switched_off_after(day) is not none)
  is_too_long = min(to, first_bell) - from > night_silence
    or (not is_flat and to - max(from, first_bell) > school_silence)
  if is_too_long { Gap { from, to } } else { none }
}

// Returns the level at the first bell, if the readings give it. One from before a gap in the night
// is too old to go by, unless the tablet was flat and next read 0% too.
pub fn level_at_first_bell(day: Day) -> Percent? {
  claim if not has_gap(day) { result == day.level_at(8 * 60) }

  at = try day.readings.find_last_where(reading => reading.minute <= first_bell)
  latest = day.readings[at]
  stayed_flat = latest.level == 0 and day.readings.get(at + 1)?.level == 0
  if first_bell - latest.minute <= night_silence or stayed_flat { latest.level } else { none }
}

// Some 181 minutes of the night have no reading, or some 61 of school that follow neither a 0% one
// nor switching off. The specs spell out their numbers, so that a change to one of the code's
// constants doesn't move them too.
pub spec fn falls_silent(day: Day) -> Bool {
  (any from in -9 * 60..=8 * 60 - 181 { is_silent(day, from, from + 181) })
    or any from in 8 * 60..=15 * 60 - 61 {
      is_silent(day, from, from + 61)
        and not last_read_flat(day, from)
        and not has_switched_off_by(day, from + 1)
    }
}

spec fn is_silent(day: Day, from: Int, to: Int) -> Bool {
  every reading in day.readings { not (from < reading.minute < to) }
}

spec fn last_read_flat(day: Day, minute: Int) -> Bool {
  any reading in day.readings {
    reading.level == 0 and reading.minute <= minute and is_silent(day, reading.minute, minute + 1)
  }
}

// Looking between each reading and the next finds just the silences that the clock would.
proof fn gap_is_silence(day: Day, at: Int) {
  require 0 <= at <= day.readings.size and gap_before(day, at) is not none

  claim falls_silent(day)

  if gap_before(day, at) is some(gap) { prove is_silent(day, gap.from, gap.to) }
}

proof fn no_gap_no_silence(day: Day) {
  require every at in 0..=day.readings.size { gap_before(day, at) is none }

  claim not falls_silent(day)
}
