import ./repairs
import ./samples { bad_slot, cut_short, finch, good_slot, school_day, steady_day, without }

type Sound = Int where 70 <= it <= 100
type LowStart = Int where 0 <= it <= 40

test "a sound battery isn't found worn, however low it starts and however often it goes dark" (
  percent: Sound,
  mornings: [(LowStart, Bool); 20],
) {
  days = mornings.map(((start, goes_dark)) => {
    day = school_day(start, percent)
    if goes_dark { cut_short(day) } else { day }
  })

  found = Findings([finch(days)], [])
  expect (found.batteries[0].health else 100) >= percent
  expect found.failures.size == 20
  expect found.failures.all(failure => failure.cause != :worn_battery)
}

test "a battery that starts every day under 30% is judged like any other" {
  (percent, verdict) = each((50, Condition.worn), (90, Condition.sound))
  days = List.filled(20, school_day(29, percent))
  expect Findings([finch(days)], []).batteries[0].condition() == verdict
}

fn after_reading_days(count: Size, end: Percent) -> Text {
  battery = Findings([finch(List.filled(count, steady_day(:reading, end)))], []).batteries[0]
  label = battery.condition().label
  if battery.health is some(percent) { "{percent}%, {label}" } else { label }
}

// A day that ends at 12% is that of a battery at 70%, whose reader draws 4% over its listed power.
test after_reading_days {
  20, 12 => "68%, Too close to call"
  2, 12  => "68%, Too close to call"
  1, 12  => "Too few readings"
  20, 9  => "65%, Worn"
  20, 10 => "66%, Too close to call"
  20, 14 => "69%, Too close to call"
  20, 15 => "70%, Sound"
}

test "a close call isn't blamed or replaced, though a new battery would have lasted" {
  days = List.filled(19, steady_day(:reading, 12)) + [steady_day(:history, 1, last_tick: 21)]
  found = Findings([finch(days)], [])
  expect found.batteries[0].health == 68
  expect found.failures.map(failure => (failure.day, failure.died_at, failure.cause))
    == [(19, 22, failures.Cause.unexplained)]
  expect found.worn_tablets().is_empty() and repairs.called_for(found.failures).is_empty()
}

test "a slot gets the blame for a tablet's failure only once two others have failed there too" {
  days = [school_day(28, slot: bad_slot), school_day(100, slot: good_slot)]
  tablets = ["a", "b", "c"].map(name => finch(days, name))
  (count, cause) = each((2, failures.Cause.missed_charge), (3, failures.Cause.bad_slot))
  found = Findings(tablets[..count], [bad_slot, good_slot])
  expect found.failures.map(failure => failure.cause) == List.filled(count, cause)
}

test "a district with no tablets, or no days, has nothing to blame" {
  found = Findings(List.filled(each(0, 1), finch([])), [bad_slot])
  expect found.failures.is_empty() and found.faulty_slots.is_empty()
  expect found.batteries.all(battery => battery.condition() == :unmeasured)
}

test "no fix changes a day with a gap, which shows only when it was flat" (fixes: Fixes) {
  days = [30, 100].map(start => without(school_day(start), 60, 180))
  battery = Findings([finch(days)], []).batteries[0]
  for tick, level in battery.levels(0, fixes) {
    expect if tick < 12 { level is none } else { level == 0 }
  }

  expect battery.levels(1, fixes).all(level => level is none)
}
