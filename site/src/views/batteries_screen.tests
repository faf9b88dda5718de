import test_tabs { css, open_tab }
import ../expected { findings_of }
import ../made_up/district { first_seed }

with test_tabs

test "the worst battery heads the table, is plotted where it belongs, and opens" {
  tab = open_tab("/")
  tab.click("Batteries")
  found = findings_of()
  worst = found.batteries.sorted_by(battery => battery.health else 100)[0]
  (tablet, percent) = (worst.tablet, worst.health else 100)
  deaths = found.failures.count(failure => failure.tablet == tablet.name)
  expect tab.texts(css("tbody tr:first-child td")) == [
    tablet.name,
    tablet.cart.school.label,
    tablet.model.label,
    "Worn",
    "Worn battery",
    "{deaths}",
    "{percent}%",
  ]
  expect tab.count(css(".healths circle")) == 144
  expect not tab.has_text(css(".panel hgroup"), "Left off")

  // On an axis from 30 to 100, a health of 40 is a seventh of the way along.
  expect percent == 40
  expect tab.count(css("circle.worn_battery[cx='14.3%'][cy='{270 - deaths * 12}']")) >= 1
  tab.click(tablet.name)
  expect tab.is_visible("Worn battery: it holds {percent}% of what a new one does.")
}

test "the headline counts the sound batteries among the tablets that often die" {
  tab = open_tab("/")
  tab.click("Batteries")
  found = findings_of()
  dying = found.batteries.filter(
    battery => found.failures.count(failure => failure.tablet == battery.tablet.name) > 4
  )
  sound = dying.count(battery => (battery.health else 0) > 69)
  expect tab.texts(css("h1"))
    == ["{dying.size} tablets died 5 times or more. In {sound}, the battery is sound."]
}

test "the table calls just the worn batteries worn, however often the others died" {
  tab = open_tab("/")
  tab.click("Batteries")
  by_health = findings_of().batteries.sorted_by(battery => battery.health else 100)
  var names = List<Text>(), verdicts = List<Text>(), worn_gauges = 0
  loop {
    names.append(tab.texts(css("tbody .row-link")))
    verdicts.append(tab.texts(css("tbody td:nth-child(4)")))
    worn_gauges += tab.count(css("tbody .worn"))
    if names.size >= 144 { break }
    tab.click("Next page")
  }

  expect names == by_health.map(battery => battery.tablet.name)
  expect verdicts == List.filled(12, Text("Worn")) + List.filled(132, Text("Sound"))
  expect worn_gauges == 12

  // On an axis from 30 to 100, the line at 70 is four sevenths of the way along.
  expect tab.attribute(css(".worn-zone"), "width") == "57.1%"
}

test "a search for the bad slots' cause finds the tablets that show it" {
  tab = open_tab("/")
  tab.click("Batteries")
  tab.type("Search", "Bad cart slot")
  causes = tab.texts(css("tbody td:nth-child(5)"))
  expect not causes.is_empty() and causes.all(cause => cause == "Bad cart slot")
}

test "a row is found by all the words that it shows, whatever its cause" {
  tab = open_tab("/")
  tab.click("Batteries")
  tab.type("Rows per page", "100")
  with_cause = css("tbody tr:has(.cause-icon.{each(Cause.all).name}) td")
  cells = tab.texts(with_cause)[..7]
  tab.type("Search", cells.join(" "))
  expect tab.texts(css("tbody td")) == cells
}

test "the weakest sound battery is called sound on its own sheet" {
  tab = open_tab("/")
  tab.click("Batteries")
  found = findings_of()
  weakest = found.batteries
      .filter(battery => battery.condition() == :sound)
      .min_by(battery => battery.health else 100)
    else panic("most are sound")
  tab.click(weakest.tablet.name)
  expect tab.is_visible("Sound battery: it holds {weakest.health else 0}% of what a new one does.")
}

// In district 172, BR-102 has the loose port and always gets a dead slot.
test "a battery that can't be judged is said to be so, on the chart and on its sheet" {
  set_time_limit(120s)
  tab = open_tab("/")
  tab.click("Repair plan")
  for _ in first_seed..172 { tab.click("Another district") }
  tab.click("Batteries")
  expect tab.count(css(".healths circle")) == 143
  expect tab.has_text(css(".panel hgroup"), "Left off for too few readings: BR-102.")

  tab.type("Search", "BR-102")
  tab.click("BR-102")
  expect tab.texts(css(".health b")) == ["Too few readings to judge this battery."]
  expect tab.has_text(css(".story"), "if its battery is as good as new.")
}
