import test_tabs { css, open_tab }
import time { Date }
import ../files/zed { all_reading, choose, open_with, zed }

with test_tabs

test "the forms, lessons and apps are listed where the files are chosen" {
  tab = open_tab("/")
  tab.click("Open readings")
  expect tab.texts(css("dialog code")) == [
    "tablet,school,cart,model,watt_hours",
    "school,cart,date,lesson1,lesson2,lesson3,lesson4,lesson5,lesson6,lesson7",
    "tablet,time,level,app,slot",
  ]
  expect tab.texts(css("dialog dd"))[3..] == [
    "Reading, Writing, Math, History, Coding, Film, Science, Lunch",
    "Asleep, E-reader, Notes, Quizzes, Browser, Game maker, Video editor, 3D lab",
  ]
}

test "so is the rule for a tablet that switches off, with its limit" {
  tab = open_tab("/")
  tab.click("Open readings")
  expect tab.texts(css("dialog .switching-off")) == [
    "A tablet has switched off if its day's last reading is 1% to 10%, and came from 8:00 am to 1:59 pm. "
      + "It counts as flat from the first quarter hour after that, and the silence is no gap. "
      + "One that goes silent above 10%, or from 2 pm on, isn't counted as dead.",
  ]
}

test "open files are named on every screen, which has no word of made-up readings" {
  tab = open_with(zed())
  expect tab.count(css("dialog")) == 0
  for screen in ["Failures", "Replay", "Batteries", "Repair plan"] {
    tab.click(css("[role=tab]", text: screen))
    expect tab.is_visible(
      "Open: r.csv, a.csv, t.csv. The school days run from 2027-01-06 to 2027-01-07."
    )
    for word in ["made up", "made-up", "four weeks", "Oct", "Alder", "Finch"] {
      expect not tab.screen().contains(word)
    }
  }

  expect tab.stored_keys(:local).is_empty() and tab.stored_keys(:session).is_empty()
  tab.click("Another district")
  expect tab.count(css(".open-files")) == 0
  expect tab.screen().contains("four weeks") and tab.screen().contains("made up")
  expect tab.has_text(css(".answer-key"), "found 15 of 15 worn")
}

test "opening files clears the filters and the replay's day, and so does leaving them" {
  tab = open_tab("/")
  tab.click(css("button.bad_slot"))
  tab.click("Replay")
  tab.type("Day", "Fri, Oct 30")
  choose(tab, zed().files())
  expect tab.has_text(css("h1"), "1 died on Wed, Jan 6.")
  tab.click("Failures")
  expect tab.is_visible("All 2 failures")

  tab.click("Batteries")
  tab.type("Search", "Amy")
  expect tab.texts(css(".row-link")).is_empty()
  choose(tab, zed().files())
  expect tab.texts(css(".row-link")) == ["Zed"]

  var longer = zed()
  for month in 1..=28 {
    longer.timetable.push("Elm Street,3,{Date.from_day_number(month * 28)},{all_reading}")
  }

  choose(tab, longer.files())
  tab.click("Replay")
  tab.type("Day", "Thu, Jan 7")
  expect tab.value("Day") == "29"
  tab.click("Another district")
  expect tab.count(css(".wall button")) == 144 and tab.has_text(css("h1"), ", Oct ")
}

test "mistakes are shown with their lines, and the district stays with its filters" {
  tab = open_tab("/")
  tab.click(css("button.worn_battery"))
  var lines = zed()
  lines.readings[2] = lines.readings[2].replace(",100,", ",101,")
  lines.readings[4] = lines.readings[4].replace("Zed", "Zoe")
  choose(tab, lines.files())
  expect tab.texts(css(".mistakes li")) == [
    `r.csv, line 3: The level is "101", which isn't a whole number from 0 to 100.`,
    `r.csv, line 5: The tablet "Zoe" isn't in the Tablets file.`,
  ]
  tab.click("Close")
  expect tab.is_visible("185 of 584 failures") and tab.count(css(".answer-key")) == 1
}

test "no timetable, a Saturday and two readings for one time are each refused" {
  tab = open_with(zed())
  var saturday = zed(), twice = zed()
  saturday.timetable.push("Elm Street,3,2027-01-09,{all_reading}")
  twice.readings.push("Zed,2027-01-06 09:00,79,E-reader,")
  for (files, mistake) in [
    (zed().files()[..2].list(), "Timetable: No file has its header, {Form.timetable.header}."),
    (saturday.files(), "t.csv, line 4: 2027-01-09 is a Saturday, and not a weekday."),
    (
      twice.files(),
      Text(`r.csv, line 46: "Zed" has a different reading for this time, on line 19.`),
    ),
  ] {
    choose(tab, files)
    expect tab.texts(css(".mistakes li")) == [mistake]
    expect tab.texts(css(".causes b")) == ["0", "0", "2", "0", "0"]
  }

  choose(tab, zed().files())
  expect tab.count(css("dialog")) == 0
}

test "only the first ten mistakes are shown" {
  var lines = zed()
  lines.readings.insert(2, "Zed,2027-01-05 16:00,99,Asleep,4")
  for edit row in lines.readings[3..] { row = row.replace("Asleep", "Dozing") }
  tab = open_with(lines)
  expect tab.texts(css(".mistakes > b"))
    == ["Nothing was opened, because of 34 mistakes. These are the first 10."]
  expect tab.texts(css(".mistakes li b")) == List.filled_by(10, at => "r.csv, line {at + 3}:")
}

test "the button chooses files too" {
  tab = open_tab("/")
  tab.click("Open readings")
  tab.add_file("old.csv", "text/csv", [0xff, 0xfe])
  tab.type(css("input[type=file]"), "old.csv")
  expect tab.texts(css(".mistakes li"))[0] == "old.csv: It can't be read as UTF-8 text."
}
