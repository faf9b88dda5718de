// Days on which some readings are missing.
import test_tabs { css }
import ../files/zed { Diary, from_9_am, open_with, zed }
import ./screens { expect_worn, failures_in }

with test_tabs

test "Zed is worn, and so it is with three hours of a night missing" {
  missing = each<List<Str>>([], ["01:00", "02:00"])
  expect_worn(open_with(zed(thursday: Diary {}.without(missing))))
}

test "with a gap on Thursday, Zed has too few readings, and nothing is blamed" {
  missing = each<List<Str>>(["01:00", "02:00", "03:00"], ["10:00"])
  tab = open_with(zed(thursday: Diary {}.without(missing)))
  expect tab.has_text(css(".gap-count"), "1 day has a gap in its readings, out of 2 tablet-days.")
  expect tab.is_visible("No battery is known to be worn.")
  expect failures_in(tab)
    == ["Thu, Jan 7, 1:00 pm: Unexplained", "Wed, Jan 6, 1:00 pm: Unexplained"]
  tab.click("Repair plan")
  expect tab.count(css(".job-list li")) == 0
  tab.click("Batteries")
  expect tab.texts(css("tbody td"))[3..] == ["Too few readings", "Unexplained", "2", "1", ""]
  tab.click("Zed")
  expect tab.is_visible("Thu, Jan 7: Unexplained, Gap in readings")

  tab.click("Close")
  tab.click("Replay")
  tab.type("Day", "Thu, Jan 7")
  expect tab.has_text(css("h1"), "1 died on Thu, Jan 7.")
  for fix in ["Full charge", "Replace worn batteries", "Lighter timetable"] { tab.click(fix) }
  expect tab.is_visible("Zed: Gap in readings, 0%") and tab.is_visible("1 dead")
  tab.type("Time", "19")
  expect tab.is_visible("Zed: Gap in readings") and tab.is_visible("0 dead")
}

test "a tablet that goes silent with some charge is neither dead nor said to have lasted" {
  tab = open_with(zed(thursday: Diary { in_class: from_9_am([80, 60, 40]) }))
  expect tab.has_text(css(".gap-count"), "1 day has a gap")
  expect failures_in(tab) == ["Wed, Jan 6, 1:00 pm: Unexplained"]
  tab.click("Replay")
  tab.type("Day", "Thu, Jan 7")
  expect tab.texts(css("[aria-label='Gap in readings'] button")) == ["Zed"]
  tab.click("Zed: Gap in readings")
  expect tab.is_visible("Thu, Jan 7: Gap in readings")
  expect tab.texts(css("dialog .badge, .story")) == [
    "Gap in readings",
    "It sent no reading from 11:00 am to 3:00 pm. So there's no telling how its day went.",
  ]

  // The bells are at x = 176 and 596.
  expect ["x", "width"].map(name => tab.attribute(css(".day-chart .gap"), name) else "")
    == ["356", "240"]
}

test "files with no readings at all show on every screen" {
  silent = Diary { night: [], in_class: [] }
  tab = open_with(zed(silent, silent))
  expect tab.has_text(css(".gap-count"), "2 days have gaps")
    and tab.is_visible("No reading names a slot.")
  tab.click("Repair plan")
  expect tab.has_text(css("h1"), "prevent 0 of 0 failures")
  tab.click("Replay")
  expect tab.is_visible("Zed: Gap in readings")
  tab.click("Batteries")
  tab.click("Zed")
  expect tab.has_text(css(".story"), "It sent no reading from 3:00 pm the day before to 3:00 pm.")
}
