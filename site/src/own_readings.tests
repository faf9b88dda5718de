// What the screens show of a district's own files. These start from Zed's, or from the first
// district's as they're downloaded.
import test_tabs { BrowserTab, css, open_tab }
import time { Date }
import ./expected { findings_of }
import ./files/zed { Lines, all_reading, choose, open_with, zed }
import ./own_readings/screens { expect_worn, failures_in, jobs_in, no_gaps }
import ./views/words

with test_tabs

fn zed_without(times: [Str]) -> Lines {
  var lines = zed()
  lines.readings.retain(row => not times.any(time => row.contains("2027-01-07 {time}")))
  lines
}

test "a school may have a model's name or a lesson's" {
  var lines = zed()
  for edit row in lines.tablets {
    row = row.replace("Elm Street", "Reading").replace("Wren 7", "Reading")
  }

  for edit row in lines.timetable { row = row.replace("Elm Street", "Reading") }
  tab = open_with(lines)
  for list in ["School", "Model", "Lesson it died in"] {
    tab.click(css("[aria-label='{list}'] button:first-of-type"))
  }

  expect tab.count("Remove the filter Reading") == 3 and tab.is_visible("2 of 2 failures")
}

test "long names fit a phone, and so does the list of the files' forms" {
  set_time_limit(120s)
  long = "Abcdefghij".repeat(6)
  var lines = zed()
  for edit row in lines.tablets {
    row = row.replace("Zed", long).replace("Elm Street", long).replace("Wren 7", long)
  }

  for edit row in lines.timetable { row = row.replace("Elm Street", long) }
  for edit row in lines.readings { row = row.replace("Zed", long) }
  tab = open_with(lines)
  tab.resize(360, 740)
  tab.click(css(".cart button:nth-child(4)"))
  for screen in ["Failures", "Replay", "Repair plan", "Batteries"] {
    tab.click(css("[role=tab]", text: screen))
    expect not tab.overflows_horizontally(css("html"))
  }

  for opener in [long, "Open readings"] {
    tab.click(opener)
    expect not tab.overflows_horizontally(css("dialog"))
    tab.click("Close")
  }
}

fn are_dots_inside(tab: BrowserTab, chart: Str) -> Bool {
  box = tab.bounding_box(css(chart))
  dots = tab.bounding_boxes(css("{chart} circle"))
  not dots.is_empty() and dots.all(dot => {
    (x, y) = (dot.x + dot.width / 2.0 - box.x, dot.y + dot.height / 2.0 - box.y)
    -0.5 <= x <= box.width + 0.5 and 0.0 <= y <= box.height
  })
}

test "at 99 watt-hours Zed reads 11%, and its dot is inside the chart" {
  var lines = zed()
  lines.tablets[1] = "Zed,Elm Street,3,Wren 7,99"
  tab = open_with(lines)
  tab.click("Batteries")
  expect tab.texts(css("tbody td:last-child")) == ["11%"] and are_dots_inside(tab, ".healths")

  // The axis runs from 10% to 100%, and up to five days.
  expect tab.count(css("circle[cx='1.1%'][cy='174']")) == 1
}

// Each battery is as good as new, and goes dark at 10 am on each of 30 Thursdays.
test "the charts fit a thousand failures at one time, and many tablets that tie" {
  set_time_limit(120s)
  var lines = Lines {
    tablets: zed().tablets[..1],
    timetable: zed().timetable[..1],
    readings: zed().readings[..1],
  }

  for number in 0..40 { lines.tablets.push("T{number},Elm Street,3,Wren 7,10") }
  for week in 0..30 {
    (eve, date) = (Date.from_day_number(week * 7 + 6), Date.from_day_number(week * 7 + 7))
    lines.timetable.push("Elm Street,3,{date},{all_reading}")
    for number in 0..40 {
      for time in [
        "{eve} 18:00",
        "{eve} 21:00",
        "{date} 00:00",
        "{date} 03:00",
        "{date} 06:00",
        "{date} 08:00",
      ] {
        lines.readings.push("T{number},{time},100,Asleep,1")
      }

      lines.readings.push("T{number},{date} 09:00,80,E-reader,")
      lines.readings.push("T{number},{date} 10:00,0,E-reader,")
    }
  }

  tab = open_with(lines)
  expect tab.count(css(".deaths circle")) == 1200 and are_dots_inside(tab, ".deaths")
  expect tab.bounding_box(css(".deaths")).height < 500.0
  tab.click("Batteries")
  expect tab.count(css("circle[cx='100%'][cy='30']")) == 40 and are_dots_inside(tab, ".healths")
}

test "lunch is where the timetable has it, if anywhere" {
  tab = open_with(zed())
  expect tab.has_text(css(".headline"), "flat 2 times in 2 school days, 2 of them by 1 pm.")
  expect tab.count(css(".deaths .band")) == 0

  var lines = zed()
  for edit row in lines.timetable {
    row = row.replace(all_reading, "Math,Math,Math,Lunch,Math,Math,Math")
  }

  choose(tab, lines.files())
  expect tab.has_text(css(".headline"), "0 of them by the end of lunch.")

  // A quarter hour is 27 wide, and 11 am is at x = 345.
  expect tab.attribute(css(".deaths .band"), "x") == "358"
}

fn download(tab: BrowserTab) -> Lines {
  tab.click("Download readings")
  [tablets, timetable, readings] = tab.downloads()
      .map(file => file.text().lines().map(line => Text(line)))
    else panic("there are three")
  Lines { tablets, timetable, readings }
}

test "the first district is the same when it's opened, even with each reading twice and in reverse" {
  set_time_limit(120s)
  tab = open_tab("/")
  var lines = download(tab)
  if each(false, true) {
    rows = lines.readings[1..].reversed()
    lines.readings = lines.readings[..1] + rows + rows
  }

  choose(tab, lines.files())
  expect tab.texts(css(".causes b")) == ["151", "93", "185", "145", "10"]
  expect tab.texts(css("h1")) == ["118 of 144 tablets died in class. Only 12 batteries are worn."]
  expect tab.is_visible("5 cart slots don't charge") and tab.is_visible(no_gaps)
  expect tab.count(css(".answer-key")) == 0
  tab.click("Repair plan")
  expect tab.value("Budget") == "400" and tab.is_visible("and prevent 410 of 584 failures.")
}

test "without its first Monday, the first district's weekdays are still right" {
  set_time_limit(120s)
  tab = open_tab("/")
  var lines = download(tab)
  lines.timetable.retain(row => not row.contains("2026-10-05"))
  choose(tab, lines.files())
  expect tab.texts(css(".causes b")) == ["142", "91", "174", "127", "10"]
  tab.click("Replay")
  days = tab.texts(css("[aria-label=Day] option"))
  expect days.size == 19 and days[0] == "Tue, Oct 6"
  tab.click("Repair plan")
  jobs = jobs_in(tab).join(" ")
  expect jobs.contains("Lighten Mondays for Alder Grove cart 2 47 ")
  expect jobs.contains("Lighten Fridays for Alder Grove cart 1 55 ")
}

test "with no readings after Thursday, no tablet is dead or still going on Friday" {
  set_time_limit(120s)
  tab = open_tab("/")
  var lines = download(tab)
  lines.readings.retain(row => row.starts_with("tablet") or row[7..23] <= "2026-10-29 15:00")
  choose(tab, lines.files())
  expect tab.has_text(
    css(".gap-count"),
    "144 days have gaps in their readings, out of 2,880 tablet-days.",
  )
  expect tab.texts(css(".causes b")) == ["142", "89", "179", "128", "10"]
  tab.click("Replay")
  tab.type("Day", "Fri, Oct 30")
  expect tab.has_text(css("h1"), "0 died on Fri, Oct 30.")
  for fix in ["Full charge", "Replace worn batteries", "Lighter timetable", "Full charge"] {
    expect tab.count(css(".wall .flat, .wall .running, .wall .rescued")) == 0
    expect tab.count(css(".wall .gap")) == 144 and tab.is_visible("0 dead")
    tab.click(fix)
  }
}

test "a dead slot whose nights all have gaps is neither blamed nor in the plan" {
  set_time_limit(120s)
  tab = open_tab("/")
  var lines = download(tab)
  lines.readings.retain(
    row => not (row.starts_with("CH-2")
      and row.ends_with(",5")
      and "01:00" <= row[18..23] <= "03:00")
  )
  choose(tab, lines.files())
  expect tab.has_text(css(".gap-count"), "20 days have gaps")
  expect tab.texts(css(".causes b")) == ["155", "74", "184", "145", "26"]
  expect tab.is_visible("All 584 failures") and tab.is_visible("4 cart slots don't charge")
  tab.click(css("[aria-label^='Cedar Hill cart 2, slot 5: Not enough evidence']"))
  expect tab.has_text(css(".evidence"), "It has no night to go by.")
  expect tab.has_text(css(".evidence"), "Not counted, for gaps in the readings: 20 nights.")
  tab.click("Repair plan")
  expect tab.has_text(css(".jobs"), "Mend Cedar Hill cart 2, slot 8")
  expect not tab.has_text(css(".jobs"), "Cedar Hill cart 2, slot 5")
}

test "without its 0% readings in class, the first district has 445 failures" {
  set_time_limit(120s)
  tab = open_tab("/")
  var lines = download(tab)
  lines.readings.retain(row => not (row.contains(",0,") and "08:15" <= row[18..23] <= "15:00"))
  choose(tab, lines.files())
  expect tab.texts(css(".causes b")) == ["151", "92", "85", "117", "0"]
  expect tab.is_visible("All 445 failures") and tab.is_visible("Only 12 batteries are worn.")
  expect tab.is_visible("5 cart slots don't charge")
  expect tab.has_text(css(".gap-count"), "16 days have gaps")
  tab.click("Repair plan")
  expect tab.value("Budget") == "400" and tab.is_visible("and prevent 352 of 445 failures.")
}

// These levels take the place of Zed's after 8 am on both days, hourly from 9 am.
fn zed_draining(levels: [Int]) -> Lines {
  var lines = zed()
  lines.readings.retain(row => not row.contains("E-reader"))
  for day in [6, 7] {
    for at, level in levels {
      lines.readings.push("Zed,2027-01-0{day} {(9 + at).zero_pad(2)}:00,{level},E-reader,")
    }
  }

  lines
}

test "a worn battery is found though its charger holds it at 99%, and its night is a charge" {
  var lines = zed_draining([82, 65, 48, 31, 14, 0])
  for edit row in lines.readings {
    row = row
      .replace("16:00,100", "16:00,40")
      .replace("17:00,100", "17:00,70")
      .replace("18:00,100", "18:00,90")
      .replace(",100,", ",99,")
  }

  tab = open_with(lines)
  expect failures_in(tab)
    == ["Thu, Jan 7, 2:00 pm: Worn battery", "Wed, Jan 6, 2:00 pm: Worn battery"]
  tab.click("Zed on Thu, Jan 7")
  expect tab.is_visible("Worn battery: it holds 65% of what a new one does.")
  expect tab.texts(css(".spells b, .spells small"))
    == ["Charging 40→99%", "4:00 pm to 8:00 am", "Draining 99→0%", "8:00 am to 2:00 pm"]
  tab.click("Close")
  tab.click("Repair plan")
  expect jobs_in(tab) == ["Replace the battery in Zed", "2"]
}

test "a heavy lesson isn't blamed if Zed ran only its reader in it" {
  var lines = zed()
  for edit row in lines.timetable[1..] {
    row = row.replace(all_reading, "Film,Reading,Reading,Reading,Reading,Reading,Reading")
  }

  expect_worn(open_with(lines))
}

// Zed's Thursday has these lessons, and these readings after 8 am. Each is a time, a level and an
// app.
fn zed_on_thursday(lessons: Str, readings: [Str]) -> Lines {
  var lines = zed_without(["09:", "10:", "11:", "12:", "13:"])
  lines.timetable[2] = "Elm Street,3,2027-01-07,{lessons}"
  for reading in readings { lines.readings.push("Zed,2027-01-07 {reading},") }
  lines
}

test "a tablet that goes dark on its reader is unexplained, though its timetable has Science" {
  tab = open_with(zed_on_thursday("Science,Science,Science,Reading,Reading,Reading,Reading", [
    "09:00,89,E-reader", "10:00,78,E-reader", "10:15,75,E-reader", "10:30,0,E-reader",
  ]))
  expect failures_in(tab)[0] == "Thu, Jan 7, 10:30 am: Unexplained"
  tab.click("Replay")
  tab.type("Day", "Thu, Jan 7")
  expect tab.texts(css("[aria-label='No known fix'] button")) == ["Zed"]
  for fix in ["Lighter timetable", "Full charge", "Replace worn batteries"] {
    tab.click(fix)
    expect tab.is_visible("Zed: 0%") and tab.is_visible("1 dead")
  }
}

test "a charge over lunch is in the replay, so a new battery saves the day" {
  tab = open_with(zed_on_thursday("Reading,Reading,Reading,Reading,Lunch,Science,Science", [
    "09:00,80,E-reader", "10:00,60,E-reader", "11:00,40,E-reader", "12:00,20,E-reader",
    "13:00,100,Asleep", "14:00,24,3D lab", "14:15,5,3D lab", "14:30,0,3D lab",
  ]))
  expect failures_in(tab)
    == ["Thu, Jan 7, 2:30 pm: Worn battery", "Wed, Jan 6, 1:00 pm: Worn battery"]
  tab.click("Zed on Thu, Jan 7")
  expect tab.is_visible("Worn battery: it holds 55% of what a new one does.")
  expect tab.has_text(css(".story"), "with a new battery too, it would have ended the day at 16%.")

  // 1 pm is at x = 476, and a level is at y = 224 - 2 × level.
  replayed = tab.attribute(css(".day-chart .replayed"), "points") else ""
  expect replayed.contains(" 476,24 ") and replayed.ends_with(" 596,192")
  tab.click("Close")
  tab.click("Repair plan")
  expect jobs_in(tab) == ["Replace the battery in Zed", "2"]

  tab.click("Replay")
  tab.type("Day", "Thu, Jan 7")
  tab.click("Replace worn batteries")
  for (tick, level) in [(16, 56), (20, 100), (28, 16)] {
    tab.type("Time", "{tick}")
    expect tab.is_visible("Zed: {level}%")
  }

  tab.click("Replace worn batteries")
  tab.click("Lighter timetable")
  expect tab.is_visible("Zed: 40%")
}

// Zed stays at 20% all night, is charged in class on Thursday, and then goes dark.
fn zed_charged_in_class() -> Lines {
  var lines = zed_on_thursday(all_reading, [
    "09:00,60,E-reader", "10:00,100,E-reader", "11:00,80,E-reader", "11:15,0,E-reader",
  ])
  for edit row in lines.readings[1..] {
    if "2027-01-06 16:00" <= row[4..20] <= "2027-01-07 08:00" { row = row.replace(",100,", ",20,") }
  }

  lines
}

test "a tablet that goes dark soon after a full charge in class didn't miss a charge" {
  tab = open_with(zed_charged_in_class())
  expect failures_in(tab)[0] == "Thu, Jan 7, 11:15 am: Unexplained"
  tab.click("Zed on Thu, Jan 7")
  expect tab.has_text(
    css(".story"),
    "Its charge, its battery and its lessons don't account for that",
  )
}

test "on the first district's last two days, no dead slot is blamed or said to charge" {
  set_time_limit(120s)
  tab = open_tab("/")
  dead = findings_of().faulty_slots
  var lines = download(tab)
  lines.timetable.retain(
    row => row.starts_with("school") or row.contains("2026-10-29") or row.contains("2026-10-30")
  )
  choose(tab, lines.files())
  expect dead.size == 5 and tab.is_visible("0 cart slots don't charge")
  for slot in dead {
    expect tab.count(css("[aria-label^='{words.slot_name(slot)}: Not enough evidence']")) == 1
  }
}

test "the story of a close call that drains steadily to 0% says that it was expected to" {
  tab = open_with(zed_draining([84, 68, 52, 36, 20, 4, 0]))
  expect failures_in(tab)
    == ["Thu, Jan 7, 3:00 pm: Unexplained", "Wed, Jan 6, 3:00 pm: Unexplained"]
  tab.click("Zed on Thu, Jan 7")
  expect tab.is_visible("Too close to call: it reads 69% of what a new battery holds.")
  for day in ["Thu, Jan 7", "Wed, Jan 6"] {
    tab.click("{day}: Unexplained")
    expect tab.texts(css(".story")) == [
      "It spent the night in slot 4, and began the day at 100%. It was flat by 3:00 pm, in Reading. "
        + "It drained about as expected, and no known fix would have saved it. "
        + "Its battery is too close to call.",
    ]
  }

  tab.click("Close")
  tab.click("Repair plan")
  expect jobs_in(tab).is_empty()
}
