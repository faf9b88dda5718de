import test_tabs { BrowserTab, css, open_tab, role, wait }
import ../expected { findings_of }
import ../rules/failures { Failure }

with test_tabs

fn open_replay() -> BrowserTab {
  tab = open_tab("/")
  tab.click("Replay")
  tab.type("Day", "Mon, Oct 12")
  tab
}

fn failures_that_day() -> List<Failure> {
  findings_of().failures.filter(failure => failure.day == 5)
}

fn lacked_charge(failure: Failure) -> Bool { failure.cause is :missed_charge | :bad_slot }

test "with no fixes, the replay shows who really was dead at each time" {
  tab = open_replay()
  failures = failures_that_day()
  for (tick, time) in [(0, "8:00 am"), (13, "11:15 am"), (28, "3:00 pm")] {
    tab.type("Time", "{tick}")
    dead = failures.count(failure => failure.died_at <= tick)
    expect tab.texts(css(".score > *")) == [time, "{dead} dead", "as it happened"]
    expect tab.count(css(".wall .flat")) == dead
    expect tab.attribute(css(".toll span:nth-child({tick + 1}) .replayed"), "style")
      == "height: {dead * 100 / failures.size}%;"
  }
}

test "a full charge saves just the tablets that are listed as needing one" {
  tab = open_replay()
  failures = failures_that_day()
  saved = failures.filter(lacked_charge).map(failure => failure.tablet)
  expect not saved.is_empty()
  expect tab.texts(css("h1"))
    == ["{failures.size} died on Mon, Oct 12. A full charge would have saved {saved.size}."]
  expect tab.texts(css(".need.full_charge button")) == saved

  tab.click("Full charge")
  expect tab.texts(css(".score b, .score small"))
    == ["{failures.size - saved.size} dead", "against {failures.size} on the day"]
  expect tab.count(css(".wall .rescued")) == saved.size
  expect tab.count(css(".wall .flat.full_charge")) == 0
}

test "every fix together leaves only the unexplained, and taking them off undoes it" {
  tab = open_replay()
  failures = failures_that_day()
  worn = failures.filter(failure => failure.cause == :worn_battery).map(failure => failure.tablet)
  expect tab.texts(css(".need.new_battery button")) == worn

  tab.click("Full charge")
  expect tab.count(css(".wall .flat.new_battery")) == worn.size
  tab.click("Replace worn batteries")
  expect tab.count(css(".wall .flat.new_battery")) == 0
  tab.click("Lighter timetable")
  expect tab.count(css(".wall .flat")) == failures.count(failure => failure.cause == :unexplained)

  for fix in ["Full charge", "Replace worn batteries", "Lighter timetable"] { tab.click(fix) }
  expect tab.count(css(".wall .flat")) == failures.size
}

test "a tablet that was flat before school is listed under all that it needed" {
  tab = open_replay()
  tab.type("Day", "Fri, Oct 30")
  expect tab.texts(css(".need.both button")).has("AG-113")
  tab.click("Full charge")
  expect tab.is_visible("AG-113: 0%")
}

test "a lighter timetable has saved nobody before the day's first heavy lesson" {
  tab = open_replay()
  tab.type("Day", "Wed, Oct 21")
  tab.click("Lighter timetable")
  tab.type("Time", "9")
  expect tab.is_visible("AG-203: 0%")
  expect tab.texts(css(".score > *")) == ["10:15 am", "8 dead", "against 8 on the day"]
}

test "the day plays from the first bell, can be paused, and stops at the last" {
  tab = open_replay()
  tab.click("Play the day")
  wait(1250ms)
  tab.click("Pause")
  wait(2s)
  expect tab.texts(css("time")) == ["9:00 am"]
  tab.click("Play the day")
  wait(20s)
  expect tab.texts(css("time")) == ["3:00 pm"]
  expect tab.is_visible("Play the day")
}

test "moving the slider or leaving the screen stops the clock" {
  tab = open_replay()
  tab.click("Play the day")
  tab.type("Time", "28")
  wait(1s)
  expect tab.texts(css("time")) == ["3:00 pm"]

  tab.click("Play the day")
  tab.click("Failures")
  wait(2s)
  tab.click("Replay")
  expect tab.texts(css("time")) == ["8:00 am"]
}

test "a battery on the wall opens its tablet on the replay's day" {
  tab = open_replay()
  tab.click("AG-217: 0%")
  expect tab.texts(css("dialog h2, dialog h3")) == ["AG-217", "Mon, Oct 12"]
}

test "a name under what each one needed opens its tablet on the replay's day" {
  tab = open_replay()
  for day in ["Fri, Oct 30", "Mon, Oct 12"] {
    tab.type("Day", day)
    tab.click(css(".needs button", text: "AG-113"))
    expect tab.texts(css("dialog h2, dialog h3")) == ["AG-113", day]
    tab.click("Close")
  }
}

test "the keyboard can find out which tablet a battery on the wall is, and its level" {
  tab = open_replay()
  tab.press_in("AG-217: 0%", "tab")
  tab.press("shift+tab")
  wait(1s)
  expect tab.texts(role(:tooltip)) == ["AG-217: 0% at 3:00 pm"]
}

test "a battery's tooltip doesn't get in the way of the one below" {
  tab = open_replay()
  tab.resize(1280, 900)
  tab.hover(css("[aria-label^='AG-117:']"))
  wait(1s)
  expect tab.bounding_box(role(:tooltip)).y < tab.bounding_box("AG-217: 0%").y + 10.0
  tab.point_at("AG-217: 0%", 15.0, 10.0)
  tab.click("AG-217: 0%")
  expect tab.texts(css("dialog h2")) == ["AG-217"]
}

test "the replay opens on the day with the most failures" {
  tab = open_tab("/")
  tab.click("Replay")
  failures = findings_of().failures
  most = List.filled_by(20, day => failures.count(failure => failure.day == day)).max()
  expect tab.count(css(".wall .flat")) == most
}

test "the wall shows each cart's lesson, and the replayed levels" {
  tab = open_replay()
  tab.type("Day", "Thu, Oct 29")
  tab.type("Time", "4")
  tab.click("Full charge")
  expect tab.texts(css(".shelf small"))[1] == "Coding, a heavy lesson"

  // An hour of coding takes 7 Wh of this battery's 29.76, and an hour in the browser takes 3.3.
  expect tab.attribute(css("[aria-label='AG-217: 77%'] i"), "style") == "width: 77%;"
  expect tab.attribute(css(".toll span:first-child .replayed"), "style") == "height: 0%;"
  expect tab.attribute(css(".toll span:first-child .really"), "style") != "height: 0%;"

  tab.click("Lighter timetable")
  expect tab.texts(css(".shelf small"))[1] == "Coding, made lighter"
  expect tab.is_visible("AG-217: 89%")
  tab.type("Time", "5")
  expect tab.texts(css(".shelf small"))[1] == "Math"
}
