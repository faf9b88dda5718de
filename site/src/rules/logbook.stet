// Turns one tablet's dated readings into its school days, and back.
import time { Date }
import ./fleet { Cart, Day, Percent, Reading, Slot, SlotNumber }
import ./timetable { App, Timetable, day_start, first_bell, last_bell }

pub const minutes_a_day = 24 * 60

// `time` is in minutes since 1970, by the school's own clock.
pub data Entry { time: Int, level: Percent, app: App, slot: SlotNumber? }

pub data SchoolDay { date: Date, lessons: Timetable }

pub fn midnight(date: Date) -> Int { Int(date.day_number()) * minutes_a_day }

// For each entry that differs from the first one at its time, returns their two positions.
pub fn clashes(entries: [Entry]) -> List<(Int, Int)> {
  claim result.is_empty() == all_agree(entries)

  var first_at = Map<Int, Int>(), found = List<(Int, Int)>()
  for at, entry in entries {
    first = first_at.get_or_insert(entry.time, at)
    if entries[first] != entry { found.push((first, at)) }
  }

  found
}

// The entries may be in any order, and repeated, but none may clash.
pub fn days_of(entries: [Entry], cart: Cart, school_days: [SchoolDay]) -> List<Day> {
  log = in_time_order(entries)
  school_days.map(school_day => day_of(log, cart, school_day))
}

fn in_time_order(entries: [Entry]) -> List<Entry> {
  var log = entries.sorted_by(entry => entry.time)
  log.dedup()
  log
}

fn day_of(log: [Entry], cart: Cart, school_day: SchoolDay) -> Day {
  start = midnight(school_day.date)
  readings = log
    .filter(entry => start + day_start <= entry.time <= start + last_bell)
    .map(entry => Reading {
      minute: entry.time - start,
      level: entry.level,
      app: entry.app,
      slot: entry.slot,
    })

  named =
    readings.last_where(reading => reading.minute <= first_bell and reading.slot is not none)?.slot
  Day {
    date: school_day.date,
    slot: named.map(number => Slot { cart, number }),
    lessons: school_day.lessons,
    readings,
  }
}

// A reading at 3 pm may be in two days. It's taken from the first, which has the app that led to
// it.
pub fn entries_of(days: [Day]) -> List<Entry> {
  var log = List<Entry>()
  for day in days {
    start = midnight(day.date)
    for reading in day.readings {
      log.push(Entry {
        time: start + reading.minute,
        level: reading.level,
        app: reading.app,
        slot: reading.slot,
      })
    }
  }

  log.dedup_by(entry => entry.time)
  log
}

spec fn all_agree(entries: [Entry]) -> Bool {
  every a in entries {
    every b in entries { a.time != b.time or a == b }
  }
}
