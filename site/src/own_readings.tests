// What the screens show of a district's own files. These start from Zed's, or from the first
// district's as they're downloaded.
import test_tabs { BrowserTab, css, open_tab }
import time { Date }
import ./expected { findings_of }
import ./files/zed { Lines, all_reading, choose, open_with, zed }
import ./own_readings/screens { expect_worn, failures_in, jobs_in, no_gaps }
import ./views/words

with test_tabs

test "a school may have a model's name or a lesson's" {
  var lines = zed()
  for edit row in lines.tablets {
    row = row.replace("Elm Street", "Reading").replace("Wren 7", "Reading")
  }

  for edit row in lines.timetable { row = row.replace("Elm Street", "Reading") }
  tab = open_with(lines)
  for list in ["School", "Model", "Lesson it died in"] {
    tab.click(css("[aria-label='{list}'] button:first-of-type"))
  }

  expect tab.count("Remove the filter Reading") == 3 and tab.is_visible("2 of 2 failures")
}

test "long names fit a phone, and so does the list of the files' forms" {
  set_time_limit(120s)
  long = "Abcdefghij".repeat(6)
  var lines = zed()
  for edit row in lines.tablets {
    row = row.replace("Zed", long).replace("Elm Street", long).replace("Wren 7", long)
  }

  for edit row in lines.timetable { row = row.replace("Elm Street", long) }
  for edit row in lines.readings { row = row.replace("Zed", long) }
  tab = open_with(lines)
  tab.resize(360, 740)
  tab.click(css(".cart button:nth-child(4)"))
  for screen in ["Failures", "Replay", "Repair plan", "Batteries"] {
    tab.click(css("[role=tab]", text: screen))
    expect not tab.overflows_horizontally(css("html"))
  }

  for opener in [long, "Open readings"] {
    tab.click(opener)
    expect not tab.overflows_horizontally(css("dialog"))
    tab.click("Close")
  }
}

fn are_dots_inside(tab: BrowserTab, chart: Str) -> Bool {
  box = tab.bounding_box(css(chart))
  dots = tab.bounding_boxes(css("{chart} circle"))
  not dots.is_empty() and dots.all(dot => {
    (x, y) = (dot.x + dot.width / 2.0 - box.x, dot.y + dot.height / 2.0 - box.y)
    -0.5 <= x <= box.width + 0.5 and 0.0 <= y <= box.height
  })
}

test "at 99 watt-hours Zed reads 11%, and its dot is inside the chart" {
  var lines = zed()
  lines.tablets[1] = "Zed,Elm Street,3,Wren 7,99"
  tab = open_with(lines)
  tab.click("Batteries")
  expect tab.texts(css("tbody td:last-child")) == ["11%"] and are_dots_inside(tab, ".healths")

  // The axis runs from 10% to 100%, and up to five days.
  expect tab.count(css("circle[cx='1.1%'][cy='174']")) == 1
}

// Each battery is as good as new, and goes dark at 10 am on each of 30 Thursdays.
test "the charts fit a thousand failures at one time, and many tablets that tie" {
  set_time_limit(120s)
  var lines = Lines {
    tablets: zed().tablets[..1],
    timetable: zed().timetable[..1],
    readings: zed().readings[..1],
  }

  for number in 0..40 { lines.tablets.push("T{number},Elm Street,3,Wren 7,10") }
  for week in 0..30 {
    (eve, date) = (Date.from_day_number(week * 7 + 6), Date.from_day_number(week * 7 + 7))
    lines.timetable.push("Elm Street,3,{date},{all_reading}")
    for number in 0..40 {
      for time in [
        "{eve} 18:00",
        "{eve} 21:00",
        "{date} 00:00",
        "{date} 03:00",
        "{date} 06:00",
        "{date} 08:00",
      ] {
        lines.readings.push("T{number},{time},100,Asleep,1")
      }

      lines.readings.push("T{number},{date} 09:00,80,E-reader,")
      lines.readings.push("T{number},{date} 10:00,0,E-reader,")
    }
  }

  tab = open_with(lines)
  expect tab.count(css(".deaths circle")) == 1200 and are_dots_inside(tab, ".deaths")
  expect tab.bounding_box(css(".deaths")).height < 500.0
  tab.click("Batteries")
  expect tab.count(css("circle[cx='100%'][cy='30']")) == 40 and are_dots_inside(tab, ".healths")
}

test "lunch is where the timetable has it, if anywhere" {
  tab = open_with(zed())
  expect tab.has_text(css(".headline"), "flat 2 times in 2 school days, 2 of them by 1 pm.")
  expect tab.count(css(".deaths .band")) == 0

  var lines = zed()
  for edit row in lines.timetable {
    row = row.replace(all_reading, "Math,Math,Math,Lunch,Math,Math,Math")
  }

  choose(tab, lines.files())
  expect tab.has_text(css(".headline"), "0 of them by the end of lunch.")

  // A quarter hour is 27 wide, and 11 am is at x = 345.
  expect tab.attribute(css(".deaths .band"), "x") == "358"
}

fn download(tab: BrowserTab) -> Lines {
  tab.click("Download readings")
  [tablets, timetable, readings] = tab.downloads()
      .map(file => file.text().lines().map(line => Text(line)))
    else panic("there are three")
  Lines { tablets, timetable, readings }
}

test "the first district is the same when it's opened, even with each reading twice and in reverse" {
  set_time_limit(120s)
  tab = open_tab("/")
  var lines = download(tab)
  if each(false, true) {
    rows = lines.readings[1..].reversed()
    lines.readings = lines.readings[..1] + rows + rows
  }

  choose(tab, lines.files())
  expect tab.texts(css(".causes b")) == ["151", "93", "185", "145", "10"]
  expect tab.texts(css("h1")) == ["118 of 144 tablets died in class. Only 12 batteries are worn."]
  expect tab.is_visible("5 cart slots don't charge") and tab.is_visible(no_gaps)
  expect tab.count(css(".answer-key")) == 0
  tab.click("Repair plan")
  expect tab.value("Budget") == "400" and tab.is_visible("and prevent 410 of 584 failures.")
}

test "without its first Monday, the first district's weekdays are still right" {
  set_time_limit(120s)
  tab = open_tab("/")
  var lines = download(tab)
  lines.timetable.retain(row => not row.contains("2026-10-05"))
  choose(tab, lines.files())
  expect tab.texts(css(".causes b")) == ["142", "91", "174", "127", "10"]
  tab.click("Replay")
  days = tab.texts(css("[aria-label=Day] option"))
  expect days.size == 19 and days[0] == "Tue, Oct 6"
  tab.click("Repair plan")
  jobs = jobs_in(tab).join(" ")
  expect jobs.contains("Lighten Mondays for Alder Grove cart 2 47 ")
  expect jobs.contains("Lighten Fridays for Alder Grove cart 1 55 ")
}

test "with no readings after Thursday, no tablet is dead or still going on Friday" {
  set_time_limit(120s)
  tab = open_tab("/")
  var lines = download(tab)
  lines.readings.retain(row => row.starts_with("tablet") or row[7..23] <= "2026-10-29 15:00")
  choose(tab, lines.files())
  expect tab.has_text(
    css(".gap-count"),
    "144 days have gaps in their readings, out of 2,880 tablet-days.",
  )
  expect tab.texts(css(".causes b")) == ["142", "89", "179", "128", "10"]
  tab.click("Replay")
  tab.type("Day", "Fri, Oct 30")
  expect tab.has_text(css("h1"), "0 died on Fri, Oct 30.")
  for fix in ["Full charge", "Replace worn batteries", "Lighter timetable", "Full charge"] {
    expect tab.count(css(".wall .flat, .wall .running, .wall .rescued")) == 0
    expect tab.count(css(".wall .gap")) == 144 and tab.is_visible("0 dead")
    tab.click(fix)
  }
}

test "a dead slot whose nights all have gaps is neither blamed nor in the plan" {
  set_time_limit(120s)
  tab = open_tab("/")
  var lines = download(tab)
  lines.readings.retain(
    row => not (row.starts_with("CH-2")
      and row.ends_with(",5")
      and "01:00" <= row[18..23] <= "03:00")
  )
  choose(tab, lines.files())
  expect tab.has_text(css(".gap-count"), "20 days have gaps")
  expect tab.texts(css(".causes b")) == ["155", "74", "184", "145", "26"]
  expect tab.is_visible("All 584 failures") and tab.is_visible("4 cart slots don't charge")
  tab.click(css("[aria-label^='Cedar Hill cart 2, slot 5: Not enough evidence']"))
  expect tab.has_text(css(".evidence"), "It has no night to go by.")
  expect tab.has_text(css(".evidence"), "Not counted, for gaps in the readings: 20 nights.")
  tab.click("Repair plan")
  expect tab.has_text(css(".jobs"), "Mend Cedar Hill cart 2, slot 8")
  expect not tab.has_text(css(".jobs"), "Cedar Hill cart 2, slot 5")
}

test "without its 0% readings in class, the first district has 445 failures" {
  set_time_limit(120s)
  tab = open_tab("/")
  var lines = download(tab)
  lines.readings.retain(row => not (row.contains(",0,") and "08:15" <= row[18..23] <= "15:00"))
  choose(tab, lines.files())
  expect tab.texts(css(".causes b")) == ["151", "92", "85", "117", "0"]
  expect tab.is_visible("All 445 failures") and tab.is_visible("Only 12 batteries are worn.")
  expect tab.is_visible("5 cart slots don't charge")
  expect tab.has_text(css(".gap-count"), "16 days have gaps")
  tab.click("Repair plan")
  expect tab.value("Budget") == "400" and tab.is_visible("and prevent 352 of 445 failures.")
}

test "on the first district's last two days, no dead slot is blamed or said to charge" {
  set_time_limit(120s)
  tab = open_tab("/")
  dead = findings_of().faulty_slots
  var lines = download(tab)
  lines.timetable.retain(
    row => row.starts_with("school") or row.contains("2026-10-29") or row.contains("2026-10-30")
  )
  choose(tab, lines.files())
  expect dead.size == 5 and tab.is_visible("0 cart slots don't charge")
  for slot in dead {
    expect tab.count(css("[aria-label^='{words.slot_name(slot)}: Not enough evidence']")) == 1
  }
}
