// The screens and their charts fit whatever names, sizes and timetable the files have.
import test_tabs { BrowserTab, css }
import time { Date }
import ../files/zed { Diary, OwnCart, choose, from_9_am, open_with, read_at, zed }

with test_tabs

test "a school may have a model's name or a lesson's" {
  tab = open_with(OwnCart { school: "Reading", model: "Reading" }.lines())
  for list in ["School", "Model", "Lesson it died in"] {
    tab.click(css("[aria-label='{list}'] button:first-of-type"))
  }

  expect tab.count("Remove the filter Reading") == 3 and tab.is_visible("2 of 2 failures")
}

test "long names fit a phone, and so does the list of the files' forms" {
  set_time_limit(120s)
  long = "Abcdefghij".repeat(6)
  cart = OwnCart { school: long, model: long, tablets: [(long, [Diary {}, Diary {}])] }
  tab = open_with(cart.lines())
  tab.resize(360, 740)
  tab.click(css(".cart button:nth-child(4)"))
  for screen in ["Failures", "Replay", "Repair plan", "Batteries"] {
    tab.click(css("[role=tab]", text: screen))
    expect not tab.overflows_horizontally(css("html"))
  }

  for opener in [long, "Open readings"] {
    tab.click(opener)
    expect not tab.overflows_horizontally(css("dialog"))
    tab.click("Close")
  }
}

fn are_dots_inside(tab: BrowserTab, chart: Str) -> Bool {
  box = tab.bounding_box(css(chart))
  dots = tab.bounding_boxes(css("{chart} circle"))
  not dots.is_empty() and dots.all(dot => {
    (x, y) = (dot.x + dot.width / 2.0 - box.x, dot.y + dot.height / 2.0 - box.y)
    -0.5 <= x <= box.width + 0.5 and 0.0 <= y <= box.height
  })
}

test "at 99 watt-hours Zed reads 11%, and its dot is inside the chart" {
  tab = open_with(OwnCart { watt_hours: 99 }.lines())
  tab.click("Batteries")
  expect tab.texts(css("tbody td:last-child")) == ["11%"] and are_dots_inside(tab, ".healths")

  // The axis runs from 10% to 100%, and up to five days.
  expect tab.count(css("circle[cx='1.1%'][cy='174']")) == 1
}

// Each battery is as good as new, and goes dark at 10 am on each of 30 Thursdays.
test "the charts fit a thousand failures at one time, and many tablets that tie" {
  set_time_limit(120s)
  day = Diary {
    night: ["18:00", "21:00", "00:00", "03:00", "06:00", "08:00"].map(
      time => read_at(time, 100, :asleep, slot: 1)
    ),
    in_class: from_9_am([80, 0]),
  }

  cart = OwnCart {
    watt_hours: 10,
    dates: List.filled_by(30, week => Date.from_day_number(week * 7 + 7)),
    tablets: List.filled_by(40, number => ("T{number}", List.filled(30, day))),
  }

  tab = open_with(cart.lines())
  expect tab.count(css(".deaths circle")) == 1200 and are_dots_inside(tab, ".deaths")
  expect tab.bounding_box(css(".deaths")).height < 500.0
  tab.click("Batteries")
  expect tab.count(css("circle[cx='100%'][cy='30']")) == 40 and are_dots_inside(tab, ".healths")
}

test "lunch is where the timetable has it, if anywhere" {
  tab = open_with(zed())
  expect tab.has_text(css(".headline"), "flat 2 times in 2 school days, 2 of them by 1 pm.")
  expect tab.count(css(".deaths .band")) == 0

  day = Diary { lessons: [:math, :math, :math, :lunch, :math, :math, :math] }
  choose(tab, zed(day, day).files())
  expect tab.has_text(css(".headline"), "0 of them by the end of lunch.")

  // A quarter hour is 27 wide, and 11 am is at x = 345.
  expect tab.attribute(css(".deaths .band"), "x") == "358"
}
