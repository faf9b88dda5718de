import ./samples { all_writing, cart, monday }

const two_days: List<SchoolDay> = [
  SchoolDay { date: monday, lessons: all_writing },
  SchoolDay { date: Date { year: 2026, month: 10, day: 6 }, lessons: all_writing },
]

// The minute is counted from Monday's midnight.
fn entry_at(minute: Int, slot: SlotNumber? = none) -> Entry {
  Entry { time: midnight(monday) + minute, level: 50, app: :asleep, slot }
}

test "a day runs from 3 pm to 3 pm, both included, and other readings are ignored" {
  entries = [2341, 901, -541, 900, 899, 2340, -540, 900].map(minute => entry_at(minute))
  days = days_of(entries, cart, two_days)
  expect days[0].readings.map(reading => Int(reading.minute)) == [-540, 899, 900]
  expect days[1].readings.map(reading => Int(reading.minute)) == [-540, -539, 900]
  expect entries_of(days) == [-540, 899, 900, 901, 2340].map(minute => entry_at(minute))
}

fn slots_of(entries: [Entry]) -> List<Int?> {
  days_of(entries, cart, two_days).map(day => day.slot?.number)
}

test "the slot of a day with a gap is the last one named up to 8 am" {
  expect slots_of([entry_at(480, 2), entry_at(0, 7), entry_at(481, 3)]) == [some(2), none]
  expect slots_of([entry_at(0, 7), entry_at(480), entry_at(900, 3)]) == [some(7), some(3)]
  expect slots_of([entry_at(-541, 7), entry_at(481, 3)]) == [none, none]
}

test "any other day's slot is the last one named up to 5 am" {
  (minute, number) = each((299, 2), (301, 7), (479, 7))
  hourly = List.filled_by(25, hour => entry_at(hour * 60 - 540))
  expect slots_of(hourly + [entry_at(1, 7), entry_at(minute, 2)])[0] == number
  expect slots_of(hourly + [entry_at(301, 2)])[0] is none
}

test "a repeat is no clash, but any difference at one time is" {
  first = entry_at(0, 4)
  other =
    each(Entry { ..first, level: 51 }, Entry { ..first, app: :quiz }, Entry { ..first, slot: none })
  expect clashes([entry_at(1), first, first, other, first], [monday]) == [(1, 3)]
}

test "two entries clash only at a time that's in a day" {
  (minute, count) = each((-541, 0), (-540, 1), (900, 1), (901, 0))
  first = entry_at(minute)
  expect clashes([first, Entry { ..first, level: 49 }], [monday]).size == count
}

test "entries that differ at a time in no day change no day" (
  strays: List<(Bool, Percent, SlotNumber?)>,
) {
  entries = [-540, 0, 2340].map(minute => entry_at(minute))
  ignored = strays.map(((is_early, level, slot)) => Entry {
    ..entry_at(if is_early { -541 } else { 2341 }, slot),
    level,
  })

  expect days_of(ignored + entries + ignored, cart, two_days) == days_of(entries, cart, two_days)
}

type Hour = Int where -10 <= it <= 40

test "neither order nor repeats change the days, and nor does listing them and starting over" (
  reports: List<(Hour, Percent, App, SlotNumber?)>,
) {
  entries = Map
    .of(
      reports,
      ((hour, level, app, slot)) => (hour, Entry { ..entry_at(hour * 60, slot), level, app }),
    )
    .values()
  days = days_of(entries, cart, two_days)
  expect days_of(entries.reversed() + entries, cart, two_days) == days
  expect days_of(entries_of(days), cart, two_days) == days
}
