import ./failures
import ./fleet { Cart, Tablet }
import ./samples { cart, finch, finch_8, school_day, three_labs }

const slot = Slot { cart, number: 1 }
const heron_10 = Model { name: "Heron 10", watt_hours: 29 }

fn three_failures() -> List<Failure> {
  at_alder = finch([school_day(20, slot: slot), school_day(100, lessons: three_labs)])
  at_brook = Tablet {
    name: "BR-101",
    cart: Cart { school: "Brookside", number: 1 },
    model: heron_10,
    days: [school_day(20, lessons: three_labs)],
  }

  failures.of_tablet(at_alder, 100, []) + failures.of_tablet(at_brook, 100, [])
}

fn found(picks: [Pick]) -> List<Text> {
  matching(three_failures(), picks).map(failure => "{failure.tablet}/{failure.day}")
}

test "a failure has to match every pick" {
  expect found([]) == ["AG-101/0", "AG-101/1", "BR-101/0"]
  expect found([:school("Brookside")]) == ["BR-101/0"]
  expect found([:slot(slot)]) == ["AG-101/0"]
  expect found([:lesson(:science)]) == ["BR-101/0"]
  expect found([:model(finch_8), :cause(:missed_charge)]) == ["AG-101/0"]
  expect found([:model(heron_10), :school("Alder Grove")]).is_empty()
}

test "a pick replaces one of its kind, and a second click takes it off" {
  picks: List<Pick> = [:model(finch_8), :school("Alder Grove")]
  expect toggled(picks, :model(heron_10)) == [:school("Alder Grove"), :model(heron_10)]
  expect toggled(picks, :model(finch_8)) == [:school("Alder Grove")]
}

test "no two picks of any kind stand together" {
  pairs: List<(Pick, Pick)> = [
    (:school("Alder Grove"), :school("Brookside")),
    (:slot(slot), :slot(Slot { cart, number: 2 })),
    (:model(finch_8), :model(heron_10)),
    (:lesson(:math), :lesson(:film)),
    (:cause(:bad_slot), :cause(:unexplained)),
  ]
  for (first, second) in pairs { expect toggled([first], second) == [second] }
}

test "a slot and another school are never picked together" {
  expect toggled([:slot(slot)], :school("Brookside")) == [:school("Brookside")]
  expect toggled([:school("Brookside")], :slot(slot)) == [:slot(slot)]
  expect toggled([:school("Alder Grove")], :slot(slot)) == [:school("Alder Grove"), :slot(slot)]
}

test "a tally counts each cause" {
  tally = Tally(three_failures())
  expect Cause.all.map(cause => tally.of(cause)) == [1, 0, 0, 2, 0]
}

test "a slot's count is what picking it would show, whatever else is picked" {
  place =
    each(Pick.school("Alder Grove"), Pick.school("Brookside"), Pick.slot(Slot { cart, number: 2 }))
  picks = [place, each(Pick.model(finch_8), Pick.model(heron_10), Pick.cause(:heavy_lessons))]
  expect (by_slot(three_failures(), picks).get(slot) else 0)
    == found(adding(picks, :slot(slot))).size
}
