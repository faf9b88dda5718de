import test_tabs { css, open_tab }
import ../expected { findings_of }

with test_tabs

test "a filter takes the table back to its first page, with the latest failure on top" {
  tab = open_tab("/")
  tab.click("Next page")
  tab.click("Alder Grove cart 2, slot 14: Doesn't charge, 20 failures")
  expect tab.texts(css(".failures tbody tr:first-child td")) == [
    "AG-209",
    "Fri, Oct 30",
    "Alder Grove cart 2, slot 14",
    "20%",
    "10:00 am",
    "History",
    "Bad cart slot",
  ]
}

test "the first row was flat before school, and so is a missed charge" {
  expect open_tab("/").texts(css(".failures tbody tr:first-child td"))
    == ["AG-113", "Fri, Oct 30", "Left out", "0%", "8:00 am", "Before school", "Missed charge"]
}

test "each cause's table starts with its own latest failures" {
  tab = open_tab("/")
  for cause in Cause.all {
    tab.click(css("button.{cause.name}"))
    latest = findings_of().failures
      .filter(failure => failure.cause == cause)
      .sorted_by(failure => (-failure.day, failure.died_at))[..10]
    expect tab.texts(css(".failures .row-link")) == latest.map(failure => failure.tablet)
    expect tab.texts(css(".failures td:nth-child(3)")).map(night => night == "Left out")
      == latest.map(failure => failure.slot is none)
    expect tab.texts(css(".failures td:last-child")).all(label => label == cause.label)
  }
}

test "filters that nothing passes get a sentence" {
  tab = open_tab("/")
  tab.click("Alder Grove cart 2, slot 14: Doesn't charge, 20 failures")
  tab.click(css("button.worn_battery"))
  expect tab.is_visible("No tablet died that matches all of these filters.")
  expect tab.is_visible("0 of 584 failures")
}

// AG-205 had been flat since the Friday before.
test "a tablet that was flat before the first bell didn't die in the first lesson" {
  tab = open_tab("/")
  tab.click("Alder Grove cart 2, slot 14: Doesn't charge, 20 failures")
  expect tab.texts(css(".failures tbody tr:last-child td"))[..6]
    == ["AG-205", "Mon, Oct 19", "Alder Grove cart 2, slot 14", "0%", "8:00 am", "Before school"]
  tab.click(css(".pick-list span", text: "Coding"))
  expect tab.is_visible("AG-206 on Mon, Oct 26") and not tab.is_visible("AG-205 on Mon, Oct 19")
}
