// Turns one tablet's dated readings into its school days, and back.
import time { Date }
import ./fleet { Cart, Day, Percent, Reading, SlotNumber }
import ./overnight { is_last_slot }
import ./timetable { App, Timetable, day_start, last_bell }

pub const minutes_a_day = 24 * 60

// `time` is in minutes since 1970, by the school's own clock.
pub data Entry { time: Int, level: Percent, app: App, slot: SlotNumber? }

pub data SchoolDay { date: Date, lessons: Timetable }

pub fn midnight(date: Date) -> Int { Int(date.day_number()) * minutes_a_day }

// For each entry that differs from the first one at its time, returns their two positions. A time
// that's in no day has no clash, since an export repeats an hour when the clocks go back.
pub fn clashes(entries: [Entry], dates: [Date]) -> List<(Int, Int)> {
  claim result.is_empty() == agree_on_days(entries, dates)

  var first_at = Map<Int, Int>(), found = List<(Int, Int)>()
  for at, entry in entries {
    invariant every moment, place in first_at { 0 <= place < at and entries[place].time == moment }

    // Entries that each equal the first one at their time all agree with each other.
    invariant if found.is_empty() {
      every seen in entries[..at] {
        entries[first_at[seen.time]] == seen or not is_in_a_day(seen, dates)
      }
    } else {
      not agree_on_days(entries, dates)
    }

    first = first_at.get_or_insert(entry.time, at)
    if entries[first] != entry and is_in_a_day(entry, dates) { found.push((first, at)) }
  }

  found
}

fn is_in_a_day(entry: Entry, dates: [Date]) -> Bool {
  dates.any(date => day_start <= entry.time - midnight(date) <= last_bell)
}

// The entries may be in any order, and repeated, but none may clash in one of these days.
pub fn days_of(entries: [Entry], cart: Cart, school_days: [SchoolDay]) -> List<Day> {
  claim result.size == school_days.size
  claim every at, day in result { is_cut_from(day, entries, cart, school_days[at]) }

  log = in_time_order(entries)
  school_days.map(school_day => day_of(log, cart, school_day))
}

fn in_time_order(entries: [Entry]) -> List<Entry> {
  claim have_same_entries(result, entries)
  claim if all_agree(entries) { result.strictly_sorted((a, b) => a.time < b.time) }

  var log = entries.sorted_by(entry => entry.time)
  log.dedup()
  log
}

fn day_of(log: [Entry], cart: Cart, school_day: SchoolDay) -> Day {
  claim is_cut_from(result, log, cart, school_day)

  start = midnight(school_day.date)
  readings = log
    .filter(entry => start + day_start <= entry.time <= start + last_bell)
    .map(entry => Reading {
      minute: entry.time - start,
      level: entry.level,
      app: entry.app,
      slot: entry.slot,
    })

  var day = Day { date: school_day.date, slot: none, lessons: school_day.lessons, readings }
  day.slot = overnight.slot_of(day, cart)
  day
}

// A reading at 3 pm may be in two days. It's taken from the first, which has the app that led to
// it.
pub fn entries_of(days: [Day]) -> List<Entry> {
  var log = List<Entry>()
  for day in days {
    start = midnight(day.date)
    for reading in day.readings {
      log.push(Entry {
        time: start + reading.minute,
        level: reading.level,
        app: reading.app,
        slot: reading.slot,
      })
    }
  }

  log.dedup_by(entry => entry.time)
  log
}

// Reordering or repeating a tablet's readings changes none of its days, and so no finding.
pub proof fn order_is_ignored(a: [Entry], b: [Entry], cart: Cart, school_days: [SchoolDay]) {
  require have_same_entries(a, b)

  claim every dates: List<Date> { agree_on_days(a, dates) == agree_on_days(b, dates) }
  claim if days_of(a, cart, school_days) returns x and days_of(b, cart, school_days) returns y {
    x == y
  }

  if days_of(a, cart, school_days) returns x and days_of(b, cart, school_days) returns y {
    prove every at in 0..school_days.size { x[at] == y[at] } by {
      cut_alike(x[at], y[at], a, b, cart, school_days[at])
    }
  }
}

proof fn cut_alike(x: Day, y: Day, a: [Entry], b: [Entry], cart: Cart, school_day: SchoolDay) {
  require have_same_entries(a, b)
  require is_cut_from(x, a, cart, school_day) and is_cut_from(y, b, cart, school_day)

  claim x == y

  same_members_sorted(x.readings, y.readings, (p, q) => p.minute < q.minute)
}

// The day has just the readings from 3 pm to 3 pm, and the slot that they give it.
spec fn is_cut_from(day: Day, entries: [Entry], cart: Cart, school_day: SchoolDay) -> Bool {
  start = Int(school_day.date.day_number()) * 24 * 60
  day.date == school_day.date
    and day.lessons == school_day.lessons
    and (every reading in day.readings {
      any entry in entries { is_same(reading, entry, start) }
    })
    and (every entry in entries {
      if start - 9 * 60 <= entry.time <= start + 15 * 60 {
        any reading in day.readings { is_same(reading, entry, start) }
      }
    })
    and is_last_slot(day.slot, day, cart)
}

spec fn is_same(reading: Reading, entry: Entry, start: Int) -> Bool {
  start + reading.minute == entry.time
    and reading.level == entry.level
    and reading.app == entry.app
    and reading.slot == entry.slot
}

spec fn have_same_entries(a: [Entry], b: [Entry]) -> Bool {
  (every entry in a { b.has(entry) }) and every entry in b { a.has(entry) }
}

spec fn all_agree(entries: [Entry]) -> Bool {
  every a in entries {
    every b in entries { a.time != b.time or a == b }
  }
}

// No two entries differ at a time from 3 pm before one of these dates to 3 pm on it.
spec fn agree_on_days(entries: [Entry], dates: [Date]) -> Bool {
  every date in dates {
    start = Int(date.day_number()) * 24 * 60
    every a in entries {
      every b in entries {
        if a.time == b.time and start - 9 * 60 <= a.time <= start + 15 * 60 { a == b }
      }
    }
  }
}
