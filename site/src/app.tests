import test_tabs { css, open_tab }
import ./expected { by_cause, findings_of }
import ./made_up/district { first_seed }

with test_tabs

test "another district replaces every figure, and drops the filters" {
  tab = open_tab("/")
  expect tab.has_text(
    css(".answer-key"),
    "found 12 of 12 worn batteries and 5 of 5 dead slots, with 0 false alarms",
  )
  tab.click(css("button.worn_battery"))
  expect tab.count(css(".ruled-out")) == 4
  tab.click("Another district")
  failures = findings_of(first_seed + 1).failures
  expect tab.is_visible("All {failures.size} failures")
  expect tab.count(css(".ruled-out")) == 0
  expect tab.texts(css(".causes b")) == by_cause(failures)
  expect tab.count(css(".deaths circle")) == failures.size
  expect tab.has_text(css(".answer-key"), "found 15 of 15 worn")
}

test "another district keeps the budget, and the replay's day and switches" {
  tab = open_tab("/")
  tab.click("Repair plan")
  tab.type("Budget", "140")
  tab.click("Replay")
  tab.type("Day", "Wed, Oct 21")
  tab.click("Full charge")
  tab.click("Another district")
  expect tab.is_checked("Full charge")
  expect tab.texts(css("h1")) == ["35 died on Wed, Oct 21. A full charge would have saved 9."]
  expect tab.texts(css(".score > *")) == ["3:00 pm", "26 dead", "against 35 on the day"]
  tab.click("Repair plan")
  expect tab.value("Budget") == "140"
}

test "the district on show is downloaded as three files" {
  set_time_limit(120s)
  tab = open_tab("/")
  tab.click("Download readings")
  files = tab.downloads()
  expect files.map(file => file.name) == ["tablets.csv", "timetable.csv", "readings.csv"]
  texts = files.map(file => file.text())
  (tablets, timetable, readings) = (texts[0].lines(), texts[1].lines(), texts[2].lines())

  // A day has 46 readings, but shares its first with the day before, unless it's a Monday.
  expect [tablets.size, timetable.size, readings.size]
    == [1 + 144, 1 + 160, 1 + 144 * (20 * 45 + 4)]
  expect tablets[..2] == ["tablet,school,cart,model,watt_hours", "AG-101,Alder Grove,1,Finch 8,26"]

  // This is the day whose story the sheet's tests read.
  expect timetable.has("Alder Grove,2,2026-10-29,Coding,Math,Writing,Math,Lunch,History,Math")
  expect readings[0] == "tablet,time,level,app,slot"
  expect readings.has("AG-217,2026-10-29 08:00,23,Asleep,14")
  expect readings.has("AG-217,2026-10-29 12:15,0,Asleep,")
}

test "the page says when a battery is worn, and what a flat morning is put down to" {
  tab = open_tab("/")
  expect tab.texts(css(".causes .missed_charge small"))
    == ["Flat before school, or started low and would have lasted from full."]
  expect tab.has_text(
    css(".small-print"),
    "A tablet that was flat before school is put down to its night. Any other's cause is",
  )
  expect tab.has_text(
    css(".small-print"),
    "It's worn at 65% of a new one or under, and sound at 70% or over. "
      + "In between, it's too close to call.",
  )
}

// The charts' dots have titles of SVG's own, but the table under each chart says the same. A
// table's header has one from extra/data_table, which repeats what it shows.
test "no screen keeps anything in a title, which only a pointer can show" {
  tab = open_tab("/")
  tab.click(css("button.unproven"))
  for item in Screen.all {
    tab.click(css("[role=tab]", text: item.label))
    expect tab.count(css("[title]")) == tab.count(css("thead [title]"))
  }

  tab.click("Batteries")
  tab.click("CH-217")
  expect tab.count(css("dialog")) == 1 and tab.count(css("[title], dialog title")) == 0
}

test "every screen fits a phone" {
  set_time_limit(120s)
  tab = open_tab("/")
  tab.resize(360, 740)
  for item in Screen.all {
    tab.click(css("[role=tab]", text: item.label))
    expect not tab.overflows_horizontally(css("html"))
  }
}

test "random clicks break no screen" {
  set_time_limit(120s)
  tab = open_tab("/")
  tab.click(css("[role=tab]", text: Screen.all[each(0..4)].label))
  tab.run_random_steps(30)
}
