// Which slot a tablet spent its night in, and what's said of that slot.
import test_tabs { BrowserTab, css }
import ../files/zed { Diary, OwnCart, asleep, choose, from_9_am, january, open_with, read_at, zed }
import ../rules/fleet { Percent, SlotNumber }
import ./screens { expect_worn, failures_in, jobs_in }

with test_tabs

test "the slots that Zed never used have no night to go by" {
  tab = open_with(zed())
  expect tab.is_visible("0 cart slots don't charge")
  for number in 1..=3 {
    tab.click("Elm Street cart 3, slot {number}: Not enough evidence, 0 failures")
    expect tab.texts(css(".evidence p")) == ["Not blamed. It has no night to go by."]
    expect not tab.has_text(css(".evidence"), "Each night has the date")
  }

  tab.click("Elm Street cart 3, slot 4: Charges, 2 failures")
  expect tab.texts(css(".evidence p")) == ["No tablet has failed to charge here."]
  expect tab.has_text(css(".evidence"), "Each night has the date")
}

test "a slot that failed on one of its two nights isn't said to charge" {
  thursday = Diary {
    night: asleep([20]),
    in_class: from_9_am([60, 100, 80]) + [read_at("11:15", 0)],
  }

  tab = open_with(zed(thursday: thursday))
  tab.click("Elm Street cart 3, slot 4: Not enough evidence, 2 failures")
  expect tab.has_text(css(".evidence p"), "Not blamed. It failed on 1 of 2 nights")
}

test "Zed spent the night in a slot that it named at 5 am, but not in one that it first named at 6" {
  (named_from, night) = each((5, "Elm Street cart 3, slot 4"), (6, "Left out"))
  thursday = Diary {
    night: asleep([100], slot: none, to: named_from - 1) + asleep([100], from: named_from),
  }

  tab = open_with(zed(thursday: thursday))
  expect tab.texts(css(".failures tbody td"))[2] == night
  expect_worn(tab)
}

test "a slot that's first named at 7 am is the night's only on a day with a gap, which isn't counted" {
  thursday = Diary { night: asleep([100], slot: none, to: 6) + asleep([100], slot: 2, from: 7) }
  tab = open_with(zed(thursday: thursday))
  expect failures_in(tab)[0] == "Thu, Jan 7, 1:00 pm: Worn battery"
  expect tab.texts(css(".failures tbody td"))[2] == "Left out"

  choose(tab, zed(thursday: thursday.without(["10:00"])).files())
  expect failures_in(tab)
    == ["Thu, Jan 7, 1:00 pm: Unexplained", "Wed, Jan 6, 1:00 pm: Unexplained"]
  expect tab.texts(css(".failures tbody td"))[2] == "Elm Street cart 3, slot 2"
  tab.click("Elm Street cart 3, slot 2: Not enough evidence, 1 failure")
  expect tab.has_text(css(".evidence"), "Not counted, for gaps in the readings: 1 night.")
}

// On one morning each, Ann, Bo and Cy are moved to slot 1 after a night in `slot` that gave them
// nothing. On their other nights, each charges in a slot of its own.
fn moved_before_school(slot: SlotNumber?, at_the_bell: Percent) -> OwnCart {
  moved = Diary {
    night: asleep([23], slot, to: 7)
      + [read_at("07:45", 23, :asleep, slot: 1), read_at("08:00", at_the_bell, :asleep, slot: 1)],
    in_class: from_9_am([20, 9, 0]),
  }

  OwnCart {
    dates: [january(5), january(6), january(7)],
    tablets: [
      ("Ann", [moved, charged_in(2), charged_in(2)]),
      ("Bo", [charged_in(3), moved, charged_in(3)]),
      ("Cy", [charged_in(4), charged_in(4), moved]),
    ],
  }
}

fn charged_in(slot: SlotNumber) -> Diary {
  Diary { night: asleep([23, 100], slot), in_class: from_9_am([89, 78, 67, 56, 45, 34, 23]) }
}

fn expect_no_night_in_slot_1(tab: BrowserTab) {
  tab.click("Elm Street cart 3, slot 1: Not enough evidence, 0 failures")
  expect tab.texts(css(".evidence p")) == ["Not blamed. It has no night to go by."]
}

test "tablets that are plugged in just before school were left out, and no slot is blamed" {
  tab = open_with(moved_before_school(none, 31).lines())
  expect tab.texts(css(".causes b")) == ["3", "0", "0", "0", "0"]
  expect tab.is_visible("0 cart slots don't charge")
  for row in ["Ann on Tue, Jan 5", "Bo on Wed, Jan 6", "Cy on Thu, Jan 7"] {
    tab.click(row)
    expect tab.has_text(css(".story"), "It was left out of its cart, and began the day at 31%.")
    tab.click("Close")
  }

  expect_no_night_in_slot_1(tab)
}

test "a dead slot is blamed though its tablets are moved to a good one just before school" {
  tab = open_with(moved_before_school(5, 34).lines())
  expect tab.texts(css(".causes b")) == ["0", "3", "0", "0", "0"]
  tab.click("Elm Street cart 3, slot 5: Doesn't charge, 3 failures")
  expect tab.texts(css(".evidence .failed"))
    == ["Jan 5 Ann 23→23%", "Jan 6 Bo 23→23%", "Jan 7 Cy 23→23%"]
  expect_no_night_in_slot_1(tab)
  tab.click("Repair plan")
  expect jobs_in(tab) == ["Mend Elm Street cart 3, slot 5", "3"]
}
