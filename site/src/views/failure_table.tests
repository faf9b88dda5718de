import test_tabs { css, open_tab }

with test_tabs

test "a filter takes the table back to its first page, with the latest failure on top" {
  tab = open_tab("/")
  tab.click("Next page")
  tab.click("Alder Grove cart 2, slot 14: Doesn't charge, 20 failures")
  expect tab.texts(css(".failures tbody tr:first-child td")) == [
    "AG-209",
    "Fri, Oct 30",
    "Alder Grove cart 2, slot 14",
    "20%",
    "10:00 am",
    "History",
    "Bad cart slot",
  ]
}

test "filters that nothing passes get a sentence" {
  tab = open_tab("/")
  tab.click("Alder Grove cart 2, slot 14: Doesn't charge, 20 failures")
  tab.click(css("button.worn_battery"))
  expect tab.is_visible("No tablet died that matches all of these filters.")
  expect tab.is_visible("0 of 584 failures")
}
