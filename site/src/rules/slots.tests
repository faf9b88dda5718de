import ./samples { cart, finch, school_day, without }

const slot = Slot { cart, number: 1 }
const other_slot = Slot { cart, number: 2 }

fn failed(tablet: Str) -> Night {
  Night { slot, tablet, day: 0, first_level: 30, last_level: 26 }
}

fn charged(tablet: Str) -> Night { Night { ..failed(tablet), last_level: 100 } }

// Each tablet fails in the slot, and charges in another.
fn failures_of(tablets: [Str]) -> List<Night> {
  tablets.flat_map(tablet => [failed(tablet), Night { ..charged(tablet), slot: other_slot }])
}

test "three different tablets convict a slot, and leave the next one alone" {
  nights = failures_of(["a", "b", "c"])
  expect inspect(slot, nights).verdict == :faulty
  expect inspect(slot, nights).witnesses == ["a", "b", "c"]
  expect inspect(other_slot, nights).verdict == :fine
}

test "two tablets don't, however often they fail" {
  expect inspect(slot, failures_of(["a", "b", "a", "b", "a", "a"])).verdict == :unproven
}

test "a tablet that charges nowhere is no witness" {
  nights = failures_of(["a", "b"]) + [failed("c"), Night { ..failed("c"), slot: other_slot }]
  expect inspect(slot, nights).witnesses == ["a", "b"]
  expect inspect(slot, nights).verdict == :unproven
}

test "a slot has to fail on a quarter of its nights" {
  nights = failures_of(["a", "b", "c"])
  expect inspect(slot, nights + List.filled(9, charged("d"))).verdict == :faulty
  expect inspect(slot, nights + List.filled(10, charged("d"))).verdict == :unproven
}

test "a slot with no night has not enough evidence, and one that seldom failed is fine" {
  expect inspect(slot, []).verdict == :unproven
  expect inspect(other_slot, [charged("a")]).verdict == :unproven
  expect inspect(slot, [charged("a")]).verdict == :fine
  expect inspect(slot, failures_of(["a", "b"]) + List.filled(3, charged("c"))).verdict == :fine
}

test "a slot that failed on half of its nights or more has not enough evidence" {
  (names, good_nights) =
    each<(List<Str>, Size)>((["a"], 0), (["a"], 1), (["a", "b"], 0), (["a", "b"], 2))
  expect inspect(slot, failures_of(names) + List.filled(good_nights, charged("c"))).verdict
    == :unproven
}

fn reason_after(failed_with: [Str], good_nights: Size) -> Reason {
  inspect(slot, failures_of(failed_with) + List.filled(good_nights, charged("d"))).reason
}

test reason_after {
  [], 0               => :has_no_nights
  [], 1               => :never_failed
  ["a", "a"], 2       => :has_few_nights
  ["a", "a"], 3       => :seldom_failed
  ["a", "a", "a"], 20 => :failed_one_tablet("a")
  ["a", "a", "b"], 20 => :has_few_witnesses
  ["a", "b", "c"], 9  => :failed_many_tablets
  ["a", "b", "c"], 10 => :failed_small_share
}

test "a night fails only if the tablet needed a charge and got next to none" {
  expect Night { ..failed("a"), first_level: 80, last_level: 89 }.has_failed()
  expect not Night { ..failed("a"), first_level: 79, last_level: 89 }.has_failed()
  expect not Night { ..failed("a"), first_level: 95, last_level: 90 }.has_failed()
}

test "a night runs from the day's first reading to the first bell" {
  var in_cart = school_day(31, slot: slot)
  in_cart.readings[0].level = 35
  tablet = finch([Day { ..in_cart, slot: none }, in_cart])
  expect night_before(tablet, 0) is none
  expect night_before(tablet, 1)
    == Night { slot, tablet: "AG-101", day: 1, first_level: 35, last_level: 31 }
}

// The sample reports on the hour, so its reading at 5 am is number 14, and the bell's is 17.
test "a night ends at the reading before one after 5 am that names another slot" {
  (moved_at, level) = each((14, 100), (15, 44), (16, 45), (17, 46), (18, 100))
  var day = school_day(100, slot: slot)
  for at in 0..17 { day.readings[at].level = 30 + at }
  day.readings[moved_at].slot = other_slot.number
  day.readings[moved_at + 1].slot = slot.number
  expect night_before(finch([day]), 0)?.last_level == level
}

test "a day with a gap has no night, even if the gap is in school time" {
  (from, to) = each((60, 180), (555, 600), (-540, 900))
  expect night_before(finch([without(school_day(each(31, 100), slot: slot), from, to)]), 0) is none
}
