// What's said of a battery's health, and of the days that it had.
import test_tabs { css }
import ../files/zed { Diary, asleep, from_9_am, open_with, zed }
import ./screens { failures_in, jobs_in, story_in }

with test_tabs

test "a worn battery is found though its charger holds it at 99%, and its night is a charge" {
  day = Diary { night: asleep([40, 70, 90, 99]), in_class: from_9_am([82, 65, 48, 31, 14, 0]) }
  tab = open_with(zed(day, day))
  expect failures_in(tab)
    == ["Thu, Jan 7, 2:00 pm: Worn battery", "Wed, Jan 6, 2:00 pm: Worn battery"]
  tab.click("Zed on Thu, Jan 7")
  expect tab.is_visible("Worn battery: it holds 65% of what a new one does.")
  expect tab.texts(css(".spells b, .spells small"))
    == ["Charging 40→99%", "4:00 pm to 8:00 am", "Draining 99→0%", "8:00 am to 2:00 pm"]
  tab.click("Close")
  tab.click("Repair plan")
  expect jobs_in(tab) == ["Replace the battery in Zed", "2"]
}

test "the story of a close call that drains steadily to 0% says that it was expected to" {
  steady = Diary { in_class: from_9_am([84, 68, 52, 36, 20, 4, 0]) }
  tab = open_with(zed(steady, steady))
  expect failures_in(tab)
    == ["Thu, Jan 7, 3:00 pm: Unexplained", "Wed, Jan 6, 3:00 pm: Unexplained"]
  tab.click("Zed on Thu, Jan 7")
  expect tab.is_visible("Too close to call: it reads 69% of what a new battery holds.")
  for day in ["Thu, Jan 7", "Wed, Jan 6"] {
    tab.click("{day}: Unexplained")
    expect tab.texts(css(".story")) == [
      "It spent the night in slot 4, and began the day at 100%. It was flat by 3:00 pm, in Reading. "
        + "It drained about as expected, and no known fix would have saved it. "
        + "Its battery is too close to call.",
    ]
  }

  tab.click("Close")
  tab.click("Repair plan")
  expect jobs_in(tab).is_empty()
}

test "a battery that never ran flat has no cause, and opens on its first day" {
  day = Diary { in_class: from_9_am([89, 78, 67, 56, 45, 34, 23]) }
  tab = open_with(zed(day, day))
  expect tab.texts(css("h1")) == ["0 of 1 tablet died in class. No battery is known to be worn."]
  tab.click("Batteries")
  expect tab.texts(css("tbody td"))[3..] == ["Sound", "", "0", "0", "100%"]
  tab.click("Zed")
  expect tab.texts(css("dialog h3")) == ["Wed, Jan 6"]
  expect story_in(tab).ends_with("It lasted, with 23% to spare.")
}
