// Real tablets switch off with a few points left, and never send a 0% reading.
import ./fleet { Day, Reading }
import ./timetable { first_bell }

pub const off_up_to = 10

// From 2 pm on, the silence is too short to tell from that of a tablet that lasted.
pub const off_before = 14 * 60

// Returns the day's last reading, if the tablet switched off after it.
pub fn switched_off_after(day: Day) -> Reading? {
  claim (result is not none) == has_switched_off_by(day, 15 * 60)

  // It's never taken to have switched off above 10%, or if it reports again later that day.
  claim if result is some(last) {
    day.readings.has(last)
      and last.level <= 10
      and every reading in day.readings { reading.minute <= last.minute }
  }

  last = try day.readings.last()
  if 0 < last.level <= off_up_to and first_bell <= last.minute < off_before { last } else { none }
}

// It was still on at its last reading, so it's off from the minute after.
pub fn off_from(day: Day) -> Int? {
  claim every minute: Int {
    has_switched_off_by(day, minute) == (result is some(first) and first <= minute)
  }

  switched_off_after(day).map(last => last.minute + 1)
}

// The day's last reading came before this minute, from 8:00 am to 1:59 pm, and was 1% to 10%.
pub spec fn has_switched_off_by(day: Day, minute: Int) -> Bool {
  any last in day.readings {
    1 <= last.level <= 10
      and 8 * 60 <= last.minute <= 13 * 60 + 59
      and last.minute < minute
      and every reading in day.readings { reading.minute <= last.minute }
  }
}
