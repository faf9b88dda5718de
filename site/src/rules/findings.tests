import ./fleet { Day }
import ./samples { cart, cut_short, finch, school_day }

type Sound = Int where 70 <= it <= 100
type Low = Int where 0 <= it <= 40

// The sample's night doesn't drain as a real one would, and would flatter the battery.
fn without_night(take day: Day) -> Day {
  day.readings.remove(0)
  day
}

test "a sound battery isn't found worn, however low it starts and however often it goes dark" (
  percent: Sound,
  mornings: [(Low, Bool); 20],
) {
  days = mornings.map(((start, goes_dark)) => {
    day = without_night(school_day(start, percent))
    if goes_dark { cut_short(day) } else { day }
  })

  found = Findings([finch(days)], [])
  expect (found.batteries[0].health else 100) >= percent
  expect found.failures.size == 20
  expect found.failures.all(failure => failure.cause != :worn_battery)
}

test "a battery that starts every day under 30% is judged like any other" {
  (percent, verdict) = each((50, Condition.worn), (90, Condition.sound))
  days = List.filled(20, without_night(school_day(29, percent)))
  expect Findings([finch(days)], []).batteries[0].condition() == verdict
}

test "a slot gets the blame for a tablet's failure only once two others have failed there too" {
  (dead, good) = (Slot { cart, number: 1 }, Slot { cart, number: 2 })
  days = [school_day(28, slot: dead), school_day(100, slot: good)]
  tablets = ["a", "b", "c"].map(name => finch(days, name))
  (count, cause) = each((2, failures.Cause.missed_charge), (3, failures.Cause.bad_slot))
  found = Findings(tablets[..count], [dead, good])
  expect found.failures.map(failure => failure.cause) == List.filled(count, cause)
}

test "a district with no tablets, or no days, has nothing to blame" {
  found = Findings(List.filled(each(0, 1), finch([])), [Slot { cart, number: 1 }])
  expect found.failures.is_empty() and found.faulty_slots.is_empty()
  expect found.batteries.all(battery => battery.condition() == :unmeasured)
}
