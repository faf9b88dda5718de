import test_tabs { css, open_tab }
import ../expected { by_cause, findings_of }
import ../made_up/cast

with test_tabs

test "clicking a faulty slot shows its failures, and the nights that convict it" {
  tab = open_tab("/")
  found = findings_of()
  expect tab.is_visible("5 cart slots don't charge")
  expect tab.count(css("button.faulty")) == 5
  expect tab.count(css(".cart button")) == 144

  for inspection in found.inspections.filter(inspection => inspection.verdict == :faulty) {
    failures = found.failures.filter(failure => failure.slot == inspection.slot)
    failed = inspection.nights.filter(night => night.last_level < 90)
    tablets = Set.of(failed.map(night => night.tablet)).size
    tab.click("{words.slot_name(inspection.slot)}: Doesn't charge, {failures.size} failures")
    expect tab.texts(css(".causes b")) == by_cause(failures)
    expect tab.has_text(
      css(".evidence p"),
      "on {failed.size} of {inspection.nights.size} nights, with {tablets} different",
    )
    expect tab.texts(css(".evidence .failed b"))
      == failed.sorted_by(night => night.day).map(night => night.tablet)
  }
}

test "the slot where one tablet keeps failing isn't blamed" {
  tab = open_tab("/")
  found = findings_of()
  inspection =
    found.inspections.first_where(it => it.verdict == :unproven) else panic("one is planted")
  count = found.failures.count(failure => failure.slot == inspection.slot)
  tab.click("{words.slot_name(inspection.slot)}: Not enough evidence, {count} failures")
  expect tab.has_text(css(".evidence p"), "but always with {inspection.nights[0].tablet}")
  expect tab.texts(css(".causes .bad_slot b")) == ["0"]
  expect tab.texts(css(".evidence li")) == inspection.nights.map(
    night => "Oct {5 + night.day / 5 * 7 + night.day % 5} {night.tablet} {night.first_level}→{night.last_level}%"
  )
}

test "a slot's nights show their dates without a pointer" {
  tab = open_tab("/")
  tab.click("Alder Grove cart 2, slot 14: Doesn't charge, 20 failures")
  dates = tab.texts(css(".evidence li small"))
  expect dates.size == 20
  expect [0, 4, 5, 19].map(at => dates[at]) == ["Oct 5", "Oct 9", "Oct 12", "Oct 30"]
}

// Each of these tablets fails for one night in a slot, which also charges a fourth on some nights.
fn advice(tablets: [Str], charge_elsewhere: Bool = true, good_nights: Size = 0) -> Text {
  (slot, other) = (cast.slots[0], cast.slots[1])
  good = Night { slot, tablet: "d", day: 0, first_level: 30, last_level: 100 }
  failed = tablets.map(tablet => Night { ..good, tablet, last_level: 26 })
  var nights = failed + List.filled(good_nights, good)
  if charge_elsewhere {
    nights.append(tablets.map(tablet => Night { ..good, tablet, slot: other }))
  }

  explain(slots.inspect(slot, nights))
}

test "only a faulty slot's evidence says to mend it" {
  expect advice(["a", "b", "c"])
    == "Mend this slot. It failed on 3 of 3 nights, with 3 different tablets that charge elsewhere."
  expect advice(["a", "a", "a"])
    == "Not blamed. It failed on 3 of 3 nights, but always with a. Try another tablet in it."
  too_few =
    "Not blamed. It failed on 3 of 3 nights, but with too few tablets that charge elsewhere."
  expect advice(["a", "b", "a"]) == too_few
  expect advice(["a", "b", "c"], charge_elsewhere: false) == too_few
  expect advice(["a", "b", "c"], good_nights: 10)
    == "Not blamed. It failed on 3 of 13 nights, which could be forgotten cables."
  expect advice(["a"]) == "Not blamed. It failed on 1 of 1 night, which could be forgotten cables."
  expect advice([], good_nights: 1) == "No tablet has failed to charge here."
  expect advice([]) == "Not blamed. It has no night to go by."
}

test "on a phone, a slot's nights show under its own cart" {
  tab = open_tab("/")
  tab.click(css("button.unproven"))
  expect tab.is_visible(css(".evidence")) and not tab.is_visible(css(".under-cart"))
  tab.resize(390, 800)
  expect tab.is_visible(css(".under-cart")) and not tab.is_visible(css(".evidence"))
}
