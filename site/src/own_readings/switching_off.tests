// When a tablet counts as dead, if its day doesn't simply end at 0%.
import test_tabs { css }
import ../files/zed { Diary, ReadingRow, asleep, from_9_am, open_with, read_at, zed }
import ./screens { expect_worn, failures_in, no_gaps }

with test_tabs

// Zed is down to 20% at noon, as usual, and then sends these.
fn ending_in(afternoon: [ReadingRow]) -> Diary {
  Diary { in_class: from_9_am([80, 60, 40, 20]) + afternoon }
}

test "a 0% reading is a failure though the tablet is charging by the quarter hour" {
  thursday = ending_in([
    read_at("12:50", 0), read_at("12:55", 4), read_at("13:55", 30), read_at("14:55", 50),
  ])
  expect_worn(open_with(zed(thursday: thursday)))
}

test "Zed is worn all the same if it switches off at 3%, and is dead from the next quarter hour" {
  tab = open_with(zed(thursday: ending_in([read_at("12:50", 3)])))
  expect_worn(tab)
  tab.click("Replay")
  tab.type("Day", "Thu, Jan 7")
  expect tab.texts(css("[aria-label='A new battery'] button")) == ["Zed"]
  tab.type("Time", "19")
  expect tab.texts(css(".score time, .score b")) == ["12:45 pm", "0 dead"]
  expect tab.is_visible("Zed: 20%")
  for tick in 20..=28 {
    tab.type("Time", "{tick}")
    expect tab.is_visible("Zed: 0%") and tab.is_visible("1 dead")
  }
}

test "Thursday's story says that Zed went silent, and Wednesday's doesn't" {
  tab = open_with(zed(thursday: ending_in([read_at("12:50", 3)])))
  morning = "It spent the night in slot 4, and began the day at 100%."
  remedy =
    "A full charge isn't enough, but with a new battery too, it would have ended the day at 23%."
  tab.click("Zed on Thu, Jan 7")
  expect tab.texts(css(".story"))
    == ["{morning} It went silent at 3% at 12:50 pm, and was flat by 1:00 pm, in Reading. {remedy}"]
  expect tab.count(css("dialog .gap")) == 0
  tab.click("Wed, Jan 6: Worn battery")
  expect tab.texts(css(".story")) == ["{morning} It was flat by 1:00 pm, in Reading. {remedy}"]
}

test "at 10% Zed has switched off" {
  tab = open_with(zed(thursday: ending_in([read_at("12:30", 10)])))
  expect tab.is_visible(no_gaps)
  expect failures_in(tab)
    == ["Thu, Jan 7, 12:45 pm: Worn battery", "Wed, Jan 6, 1:00 pm: Worn battery"]
}

test "at 11% it hasn't, and nor if it reports again" {
  afternoon =
    each<List<ReadingRow>>([read_at("12:30", 11)], [read_at("12:50", 3), read_at("14:30", 60)])
  tab = open_with(zed(thursday: ending_in(afternoon)))
  expect tab.has_text(css(".gap-count"), "1 day has a gap")
  expect failures_in(tab) == ["Wed, Jan 6, 1:00 pm: Unexplained"]
}

test "at 1:59 pm Zed has switched off, and its last reading counts toward its health" {
  tab = open_with(zed(thursday: ending_in([read_at("13:00", 8), read_at("13:59", 4)])))
  expect failures_in(tab)
    == ["Thu, Jan 7, 2:00 pm: Worn battery", "Wed, Jan 6, 1:00 pm: Worn battery"]
  tab.click("Batteries")
  expect tab.texts(css("tbody td:last-child")) == ["63%"]
}

test "at 2 pm it has lasted" {
  tab = open_with(zed(thursday: ending_in([read_at("13:00", 8), read_at("14:00", 4)])))
  expect tab.is_visible(no_gaps) and failures_in(tab) == ["Wed, Jan 6, 1:00 pm: Worn battery"]
  tab.click("Zed on Wed, Jan 6")
  expect tab.is_visible("Thu, Jan 7: Lasted")
}

test "a tablet that switches off at the first bell missed its charge, and died in its first lesson" {
  tab = open_with(zed(thursday: Diary { night: asleep([6]), in_class: [] }))
  expect tab.is_visible(no_gaps)
  expect failures_in(tab)
    == ["Thu, Jan 7, 8:15 am: Missed charge", "Wed, Jan 6, 1:00 pm: Unexplained"]
  expect tab.texts(css(".failures tbody td"))[3..6] == ["6%", "8:15 am", "Reading"]
  tab.click(css(".cart button:nth-child(4)"))
  expect tab.texts(css(".evidence .failed")) == ["Jan 7 Zed 6→6%"]
  tab.click("Batteries")
  expect tab.texts(css("tbody td"))[3] == "Too few readings"
}

test "in the replay of a day with a gap, a tablet is dead once it has switched off" {
  tab = open_with(zed(thursday: ending_in([read_at("12:50", 3)]).without(["10:00"])))
  expect failures_in(tab)[0] == "Thu, Jan 7, 1:00 pm: Unexplained"
  tab.click("Replay")
  tab.type("Day", "Thu, Jan 7")
  for tick in 19..=28 {
    tab.type("Time", "{tick}")
    expect tab.is_visible(
      if tick < 20 { "Zed: Gap in readings" } else { "Zed: Gap in readings, 0%" }
    )
  }
}
