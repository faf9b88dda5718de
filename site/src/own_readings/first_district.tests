// The first district's files are downloaded, and opened again with some of their rows left out.
import test_tabs { BrowserTab, css, open_tab }
import ../expected { findings_of }
import ../files/zed { Lines, choose }
import ../views/words
import ./screens { download, jobs_in, no_gaps }

with test_tabs

// A downloaded reading's cells. None of the first district's has a comma in it.
data Cells { tablet: Str, date: Str, time: Str, level: Str, slot: Str }

fn cells_of(reading: Str) -> Cells {
  [tablet, moment, level, _, slot] =
    reading.split(',').list() else panic("a reading has five cells")
  (date, some(time)) = moment.cut(' ') else panic("a time follows its date")
  Cells { tablet, date, time, level, slot }
}

fn reopen_without_readings(tab: BrowserTab, is_left_out: fn(Cells) -> Bool) {
  lines = download(tab)
  kept = lines.readings[1..].filter(row => not is_left_out(cells_of(row)))
  choose(tab, Lines { ..lines, readings: lines.readings[..1] + kept }.files())
}

fn reopen_without_dates(tab: BrowserTab, is_left_out: fn(Str) -> Bool) {
  lines = download(tab)
  kept = lines.timetable[1..].filter(row => {
    [_, _, date, ..] = row.split(',').list() else panic("a row has a school, a cart and a date")
    not is_left_out(date)
  })

  choose(tab, Lines { ..lines, timetable: lines.timetable[..1] + kept }.files())
}

test "the first district is the same when it's opened, even with each reading twice and in reverse" {
  set_time_limit(120s)
  tab = open_tab("/")
  var lines = download(tab)
  if each(false, true) {
    rows = lines.readings[1..].reversed()
    lines.readings = lines.readings[..1] + rows + rows
  }

  choose(tab, lines.files())
  expect tab.texts(css(".causes b")) == ["151", "93", "185", "145", "10"]
  expect tab.texts(css("h1")) == ["118 of 144 tablets died in class. Only 12 batteries are worn."]
  expect tab.is_visible("5 cart slots don't charge") and tab.is_visible(no_gaps)
  expect tab.count(css(".answer-key")) == 0
  tab.click("Repair plan")
  expect tab.value("Budget") == "400" and tab.is_visible("and prevent 410 of 584 failures.")
}

test "without its first Monday, the first district's weekdays are still right" {
  set_time_limit(120s)
  tab = open_tab("/")
  reopen_without_dates(tab, date => date == "2026-10-05")
  expect tab.texts(css(".causes b")) == ["142", "91", "174", "127", "10"]
  tab.click("Replay")
  days = tab.texts(css("[aria-label=Day] option"))
  expect days.size == 19 and days[0] == "Tue, Oct 6"
  tab.click("Repair plan")
  jobs = jobs_in(tab).join(" ")
  expect jobs.contains("Lighten Mondays for Alder Grove cart 2 47 ")
  expect jobs.contains("Lighten Fridays for Alder Grove cart 1 55 ")
}

test "on the first district's last two days, no dead slot is blamed or said to charge" {
  set_time_limit(120s)
  tab = open_tab("/")
  dead = findings_of().faulty_slots
  reopen_without_dates(tab, date => date < "2026-10-29")
  expect dead.size == 5 and tab.is_visible("0 cart slots don't charge")
  for slot in dead {
    expect tab.count(css("[aria-label^='{words.slot_name(slot)}: Not enough evidence']")) == 1
  }
}

test "with no readings after Thursday, no tablet is dead or still going on Friday" {
  set_time_limit(120s)
  tab = open_tab("/")
  reopen_without_readings(tab, row => "{row.date} {row.time}" > "2026-10-29 15:00")
  expect tab.has_text(
    css(".gap-count"),
    "144 days have gaps in their readings, out of 2,880 tablet-days.",
  )
  expect tab.texts(css(".causes b")) == ["142", "89", "179", "128", "10"]
  tab.click("Replay")
  tab.type("Day", "Fri, Oct 30")
  expect tab.has_text(css("h1"), "0 died on Fri, Oct 30.")
  for fix in ["Full charge", "Replace worn batteries", "Lighter timetable", "Full charge"] {
    expect tab.count(css(".wall .flat, .wall .running, .wall .rescued")) == 0
    expect tab.count(css(".wall .gap")) == 144 and tab.is_visible("0 dead")
    tab.click(fix)
  }
}

test "a dead slot whose nights all have gaps is neither blamed nor in the plan" {
  set_time_limit(120s)
  tab = open_tab("/")
  reopen_without_readings(
    tab,
    row => row.tablet.starts_with("CH-2") and row.slot == "5" and "01:00" <= row.time <= "03:00",
  )
  expect tab.has_text(css(".gap-count"), "20 days have gaps")
  expect tab.texts(css(".causes b")) == ["155", "74", "184", "145", "26"]
  expect tab.is_visible("All 584 failures") and tab.is_visible("4 cart slots don't charge")
  tab.click(css("[aria-label^='Cedar Hill cart 2, slot 5: Not enough evidence']"))
  expect tab.has_text(css(".evidence"), "It has no night to go by.")
  expect tab.has_text(css(".evidence"), "Not counted, for gaps in the readings: 20 nights.")
  tab.click("Repair plan")
  expect tab.has_text(css(".jobs"), "Mend Cedar Hill cart 2, slot 8")
  expect not tab.has_text(css(".jobs"), "Cedar Hill cart 2, slot 5")
}

test "without its 0% readings in class, the first district has 445 failures" {
  set_time_limit(120s)
  tab = open_tab("/")
  reopen_without_readings(tab, row => row.level == "0" and "08:15" <= row.time <= "15:00")
  expect tab.texts(css(".causes b")) == ["151", "92", "85", "117", "0"]
  expect tab.is_visible("All 445 failures") and tab.is_visible("Only 12 batteries are worn.")
  expect tab.is_visible("5 cart slots don't charge")
  expect tab.has_text(css(".gap-count"), "16 days have gaps")
  tab.click("Repair plan")
  expect tab.value("Budget") == "400" and tab.is_visible("and prevent 352 of 445 failures.")
}
