// How the apps that a tablet ran, and its charges in class, decide its replay and so its cause.
import test_tabs { css }
import ../files/zed { Diary, asleep, from_9_am, open_with, read_at, zed }
import ../rules/timetable { Lesson }
import ./screens { expect_worn, failures_in, jobs_in, story_in }

with test_tabs

test "a heavy lesson isn't blamed if Zed ran only its reader in it" {
  day = Diary { lessons: [:film, :reading, :reading, :reading, :reading, :reading, :reading] }
  expect_worn(open_with(zed(day, day)))
}

test "a tablet that goes dark on its reader is unexplained, though its timetable has Science" {
  thursday = Diary {
    lessons: [:science, :science, :science, :reading, :reading, :reading, :reading],
    in_class: from_9_am([89, 78]) + [read_at("10:15", 75), read_at("10:30", 0)],
  }

  tab = open_with(zed(thursday: thursday))
  expect failures_in(tab)[0] == "Thu, Jan 7, 10:30 am: Unexplained"
  tab.click("Replay")
  tab.type("Day", "Thu, Jan 7")
  expect tab.texts(css("[aria-label='No known fix'] button")) == ["Zed"]
  for fix in ["Lighter timetable", "Full charge", "Replace worn batteries"] {
    tab.click(fix)
    expect tab.is_visible("Zed: 0%") and tab.is_visible("1 dead")
  }
}

test "a charge over lunch is in the replay, so a new battery saves the day" {
  thursday = Diary {
    lessons: [:reading, :reading, :reading, :reading, :lunch, :science, :science],
    in_class: from_9_am([80, 60, 40, 20]) + [
      read_at("13:00", 100, :asleep),
      read_at("14:00", 24, :virtual_lab),
      read_at("14:15", 5, :virtual_lab),
      read_at("14:30", 0, :virtual_lab),
    ],
  }

  tab = open_with(zed(thursday: thursday))
  expect failures_in(tab)
    == ["Thu, Jan 7, 2:30 pm: Worn battery", "Wed, Jan 6, 1:00 pm: Worn battery"]
  tab.click("Zed on Thu, Jan 7")
  expect tab.is_visible("Worn battery: it holds 55% of what a new one does.")
  expect tab.has_text(css(".story"), "with a new battery too, it would have ended the day at 16%.")

  // 1 pm is at x = 476, and a level is at y = 224 - 2 × level.
  replayed = tab.attribute(css(".day-chart .replayed"), "points") else ""
  expect replayed.contains(" 476,24 ") and replayed.ends_with(" 596,192")
  tab.click("Close")
  tab.click("Repair plan")
  expect jobs_in(tab) == ["Replace the battery in Zed", "2"]

  tab.click("Replay")
  tab.type("Day", "Thu, Jan 7")
  tab.click("Replace worn batteries")
  for (tick, level) in [(16, 56), (20, 100), (28, 16)] {
    tab.type("Time", "{tick}")
    expect tab.is_visible("Zed: {level}%")
  }

  tab.click("Replace worn batteries")
  tab.click("Lighter timetable")
  expect tab.is_visible("Zed: 40%")
}

test "a tablet that goes dark soon after a full charge in class didn't miss a charge" {
  thursday = Diary {
    night: asleep([20]),
    in_class: from_9_am([60, 100, 80]) + [read_at("11:15", 0)],
  }

  tab = open_with(zed(thursday: thursday))
  expect failures_in(tab)[0] == "Thu, Jan 7, 11:15 am: Unexplained"
  tab.click("Zed on Thu, Jan 7")
  expect tab.has_text(
    css(".story"),
    "Its charge, its battery and its lessons don't account for that",
  )
}

// Zed runs the 3D lab from the first bell, whichever lesson that is.
fn in_the_lab_during(first: Lesson) -> Diary {
  Diary {
    lessons: [first, :reading, :reading, :reading, :reading, :reading, :reading],
    in_class: [
      read_at("09:00", 24, :virtual_lab),
      read_at("09:15", 5, :virtual_lab),
      read_at("09:30", 0, :virtual_lab),
    ],
  }
}

test "a heavy app in a light lesson isn't swapped, so no fix saves that day" {
  tab = open_with(zed(thursday: in_the_lab_during(:reading)))
  expect failures_in(tab)
    == ["Thu, Jan 7, 9:30 am: Unexplained", "Wed, Jan 6, 1:00 pm: Worn battery"]
  expect tab.texts(css(".causes .unexplained small"))
    == ["The readings don't account for it, or no known fix would help."]
  tab.click("Zed on Thu, Jan 7")
  expect story_in(tab)
    .ends_with("It drained about as expected, and no known fix would have saved it.")
  tab.click("Close")
  tab.click("Batteries")
  expect tab.texts(css("tbody td"))[3..] == ["Worn", "Worn battery", "2", "0", "55%"]
  tab.click("Repair plan")
  expect jobs_in(tab) == ["Replace the battery in Zed", "1"]
}

test "the same app in a heavy lesson is swapped, so the lessons are blamed" {
  tab = open_with(zed(thursday: in_the_lab_during(:science)))
  expect failures_in(tab)[0] == "Thu, Jan 7, 9:30 am: Heavy lessons"
  tab.click("Zed on Thu, Jan 7")
  expect story_in(tab).ends_with(
    "with a new battery and a lighter timetable too, it would have ended the day at 10%."
  )
}
