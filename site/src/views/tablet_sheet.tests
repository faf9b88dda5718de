import test_tabs { BrowserTab, css, open_tab }
import ../expected { findings_of }

with test_tabs

fn open_failure(tab: BrowserTab) {
  tab.click("Alder Grove cart 2, slot 14: Doesn't charge, 20 failures")
  tab.click("AG-217 on Thu, Oct 29")
}

test "a row opens the story of that tablet's day" {
  tab = open_tab("/")
  open_failure(tab)
  expect tab.is_visible("Sound battery: it holds 93% of what a new one does.")

  // The day's lessons take 21.98 Wh, of the 29.76 that this battery holds.
  expect tab.texts(css(".story")) == [
    "It spent the night in slot 14, and began the day at 23%. That slot doesn't charge. "
      + "It was flat by 9:00 am, in Coding. From full, it would have ended the day at 27%.",
  ]
  expect tab.texts(css(".spells b")) == ["Draining 28→0%", "Dead"]
  expect tab.texts(css(".spells small")) == ["3:00 pm to 9:00 am", "9:00 am to 3:00 pm"]
  expect tab.count(css(".calendar .cause-icon"))
    == findings_of().failures.count(failure => failure.tablet == "AG-217")
}

test "the chart draws the readings and the replay to the same scale" {
  tab = open_tab("/")
  open_failure(tab)

  // The bells are at x = 176 and 596, and a level is at y = 224 - 2 × level.
  drained = tab.attribute(css(".day-chart .draining"), "points") else ""
  expect drained.starts_with("40,168 ")
    and drained.contains(" 176,178 ")
    and drained.ends_with(" 236,224")
  replayed = tab.attribute(css(".day-chart .replayed"), "points") else ""
  expect replayed.starts_with("176,24 ") and replayed.ends_with(" 596,170")
}

test "another day can be chosen, and closing the sheet keeps the filters" {
  tab = open_tab("/")
  open_failure(tab)
  tab.click("Fri, Oct 30: Lasted")
  expect tab.has_text(css(".story"), "began the day at 100%. It lasted")
  expect tab.count(css(".day-chart .replayed")) == 0
  tab.click("Mon, Oct 26: Heavy lessons")
  expect tab.has_text(css(".story"), "A full charge isn't enough, but with a lighter timetable")
  tab.press("escape")
  expect tab.count(css("dialog")) == 0
  expect tab.is_visible("20 of 584 failures")
}

test "a dot opens its own failure" {
  tab = open_tab("/")
  failures = findings_of().failures

  // The first is on the first day, which a slip could open too.
  at = each(0, failures.find_where(failure => failure.day > 0) else panic("there are later days"))
  tab.click(css(".deaths circle:nth-of-type({at + 1})"))
  expect tab.texts(css("dialog h2, dialog h3"))
    == [failures[at].tablet, words.date(failures[at].date)]
}

test "a day's thumbnail is its chart in small, and only the heavy lesson is shaded" {
  tab = open_tab("/")
  open_failure(tab)
  expect tab.attribute(css(".calendar [aria-pressed=true] .draining"), "points")
    == tab.attribute(css(".day-chart .draining"), "points")
  expect tab.texts(css(".day-chart .lesson"))
    == ["Coding", "Math", "Writing", "Math", "Lunch", "History", "Math"]
  expect tab.attribute(css(".day-chart .heavy"), "x") == "176"
}

// All three have worn batteries, and slot 13 isn't a faulty one.
test "a tablet that was flat before school is put down to its night, whatever else it needed" {
  (name, day, night, remedy) = each(
    (
      "AG-113",
      "Fri, Oct 30: Missed charge",
      "It was left out of its cart, and began the day at 0%.",
      "a new battery and a lighter timetable",
    ),
    (
      "CH-213",
      "Fri, Oct 9: Bad cart slot",
      "It spent the night in slot 5, and began the day at 0%. That slot doesn't charge.",
      "a new battery",
    ),
    (
      "DR-118",
      "Wed, Oct 14: Missed charge",
      "It spent the night in slot 13, and began the day at 0%.",
      "a new battery",
    ),
  )
  tab = open_tab("/")
  tab.click("Batteries")
  tab.click(name)
  tab.click(day)
  expect tab.has_text(
    css(".story"),
    "{night} It was flat before school. A full charge isn't enough, but with {remedy} too,",
  )
}
