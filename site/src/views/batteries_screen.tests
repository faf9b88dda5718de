import test_tabs { BrowserTab, css, open_tab }
import ../expected { findings_of }
import ../files/forms { Form }
import ../files/opening { Chosen }
import ../files/writing
import ../files/zed { choose }
import ../made_up/district { District }

with test_tabs

test "the worst battery heads the table, is plotted where it belongs, and opens" {
  tab = open_tab("/")
  tab.click("Batteries")
  found = findings_of()
  worst = found.batteries.sorted_by(battery => battery.health else 100)[0]
  (tablet, percent) = (worst.tablet, worst.health else 100)
  deaths = found.failures.count(failure => failure.tablet == tablet.name)
  expect tab.texts(css("tbody tr:first-child td")) == [
    tablet.name,
    tablet.cart.school,
    tablet.model.name,
    "Worn",
    "Worn battery",
    "{deaths}",
    "0",
    "{percent}%",
  ]
  expect tab.count(css(".healths circle")) == 144
  expect not tab.has_text(css(".panel hgroup"), "Left off")

  // On an axis from 30 to 100, a health of 40 is a seventh of the way along.
  expect percent == 40
  expect tab.count(css("circle.worn_battery[cx='14.3%'][cy='{270 - deaths * 12}']")) >= 1
  tab.click(tablet.name)
  expect tab.is_visible("Worn battery: it holds {percent}% of what a new one does.")
}

// CH-217 is the only battery at 40%, and died on every day.
test "a battery's row and its dot open its latest failure" {
  tab = open_tab("/")
  tab.click("Batteries")
  tab.click(each(css(".row-link", text: "CH-217"), css("circle[cx='14.3%']")))
  expect tab.texts(css("dialog h2, dialog h3")) == ["CH-217", "Fri, Oct 30"]
}

test "the headline counts the sound batteries among the tablets that often die" {
  tab = open_tab("/")
  tab.click("Batteries")
  found = findings_of()
  dying = found.batteries.filter(
    battery => found.failures.count(failure => failure.tablet == battery.tablet.name) > 4
  )
  sound = dying.count(battery => (battery.health else 0) > 69)
  expect tab.texts(css("h1"))
    == ["{dying.size} tablets died 5 times or more. In {sound}, the battery is sound."]
}

test "the table calls just the worn batteries worn, however often the others died" {
  tab = open_tab("/")
  tab.click("Batteries")
  by_health = findings_of().batteries.sorted_by(battery => battery.health else 100)
  var names = List<Text>(), verdicts = List<Text>(), worn_gauges = 0
  loop {
    names.append(tab.texts(css("tbody .row-link")))
    verdicts.append(tab.texts(css("tbody td:nth-child(4)")))
    worn_gauges += tab.count(css("tbody .worn"))
    if names.size >= 144 { break }
    tab.click("Next page")
  }

  expect names == by_health.map(battery => battery.tablet.name)
  expect verdicts == List.filled(12, Text("Worn")) + List.filled(132, Text("Sound"))
  expect worn_gauges == 12

  // On an axis from 30 to 100, the zones end at 65.5 and 69.5.
  expect tab.attribute(css(".worn-zone"), "width") == "50.7%"
  expect tab.attribute(css(".healths .band"), "x") == "50.7%"
  expect tab.attribute(css(".healths .band"), "width") == "5.7%"
  expect tab.has_text(css(".panel hgroup"), "The band from 66% to 69% is too close to call.")
}

test "a search for the bad slots' cause finds the tablets that show it" {
  tab = open_tab("/")
  tab.click("Batteries")
  tab.type("Search", "Bad cart slot")
  causes = tab.texts(css("tbody td:nth-child(5)"))
  expect not causes.is_empty() and causes.all(cause => cause == "Bad cart slot")
}

test "a row is found by all the words that it shows, whatever its cause" {
  tab = open_tab("/")
  tab.click("Batteries")
  tab.type("Rows per page", "100")
  with_cause = css("tbody tr:has(.cause-icon.{each(Cause.all).name}) td")
  cells = tab.texts(with_cause)[..8]
  tab.type("Search", cells.join(" "))
  expect tab.texts(css("tbody td")) == cells
}

test "the weakest sound battery is called sound on its own sheet" {
  tab = open_tab("/")
  tab.click("Batteries")
  found = findings_of()
  weakest = found.batteries
      .filter(battery => battery.condition() == :sound)
      .min_by(battery => battery.health else 100)
    else panic("most are sound")
  tab.click(weakest.tablet.name)
  expect tab.is_visible("Sound battery: it holds {weakest.health else 0}% of what a new one does.")
}

// Opens a made-up district's files, which is quicker than clicking through to it.
fn open_district(seed: Int) -> BrowserTab {
  tablets = District(seed).tablets
  tab = open_tab("/")
  choose(tab, Form.all.map(form => Chosen {
    name: form.name,
    text: writing.text_of(form, tablets),
  }))

  tab
}

// In district 172, BR-102 has the loose port and always gets a dead slot.
test "a battery that can't be judged is said to be so, on the chart and on its sheet" {
  set_time_limit(120s)
  tab = open_district(172)
  tab.click("Batteries")
  expect tab.count(css(".healths circle")) == 143
  expect tab.has_text(css(".panel hgroup"), "Left off for too few readings: BR-102.")

  tab.type("Search", "BR-102")
  tab.click("BR-102")
  expect tab.texts(css(".health b")) == ["Too few readings to judge this battery."]
  expect tab.has_text(css(".story"), "if its battery is as good as new.")
}

// In district 203, DR-202 reads 66%. Of its 13 failures, 12 have no known fix.
test "a close call is shown as one, and is neither counted, blamed nor replaced" {
  set_time_limit(120s)
  tab = open_district(203)
  tab.click("Repair plan")
  expect tab.has_text(css(".jobs"), "Replace the battery in")
  expect not tab.has_text(css(".jobs"), "Replace the battery in DR-202")

  found = findings_of(203)
  worn = found.batteries.count(battery => (battery.health else 100) < 66)
  tab.click("Failures")
  expect tab.texts(css("h1 em")) == ["Only {worn} batteries are worn."]

  tab.click("Batteries")
  sound = found.batteries.count(
    battery => (battery.health else 0) > 69
      and found.failures.count(failure => failure.tablet == battery.tablet.name) > 4
  )
  expect tab.texts(css("h1 em")) == ["In {sound}, the battery is sound."]

  // Its dot is just past the worn zone, which ends at 50.7%.
  expect tab.count(css(".healths circle")) == 144
  tab.click(css("circle[cx='51.4%']"))
  expect tab.texts(css("dialog h2")) == ["DR-202"]
  tab.click("Close")

  tab.click("Filter by Battery")
  tab.click("Too close to call")
  tab.press("escape")
  expect tab.texts(css("tbody td"))
    == ["DR-202", "Dune Road", "Finch 8", "Too close to call", "Unexplained", "13", "0", "66%"]

  tab.click("DR-202")
  expect tab.texts(css(".health b, .health small")) == [
    "Too close to call: it reads 66% of what a new battery holds.",
    "That's judged by how fast it drains for the apps in use. "
      + "65% or under is worn, and 70% or over is sound.",
  ]
  expect tab.count(css(".calendar .cause-icon")) == 13
  expect tab.count(css(".calendar .worn_battery")) == 0
}
