import test_tabs { BrowserTab, css, open_tab }
import ../expected { findings_of }

with test_tabs

fn open_plan(amount: Int) -> BrowserTab {
  tab = open_tab("/")
  tab.click("Repair plan")
  tab.type("Budget", "{amount}")
  tab
}

fn total_of(tab: BrowserTab, list: Str) -> Int {
  tab.texts(css("[aria-label='{list}'] b")).sum(text => text.to_int() else panic("it's a count"))
}

test "with no money, only the free jobs are done" {
  tab = open_plan(0)
  expect tab.is_visible("The budget doesn't cover any repair.")
  expect tab.texts(css("h1"))
    == ["Spend $0, do the free jobs, and prevent {total_of(tab, "Free")} of 584 failures."]
  expect tab.has_text(css(".headline p"), "all 118 tablets that died would cost $28,320.")
  expect tab.is_visible("Lighten Mondays for Alder Grove cart 2")
  expect tab.is_visible("Check CH-209's port, and try it in another slot")
}

test "the free jobs stop at one that prevents five failures, and the repairs all wait" {
  tab = open_plan(0)
  expect tab.texts(css("[aria-label=Free] b")) == ["69", "63", "55", "27", "11", "6", "5", "5", "5"]
  expect tab.count(css(".jobs > :last-child .worn_battery")) == 12
  expect tab.count(css(".jobs > :last-child .bad_slot")) == 5
}

test "a little money goes on the slots, and the change isn't spent" {
  tab = open_plan(140)

  // Of the bad slots' 93 failures, 7 were flat mornings that needed more than a charge.
  by_slots = 86
  for_free = total_of(tab, "Free")
  expect total_of(tab, "Buy now") == by_slots
  expect tab.texts(css("h1"))
    == ["Spend $125, do the free jobs, and prevent {for_free + by_slots} of 584 failures."]
  expect tab.texts(css(".legend li")) == [
    "{for_free} prevented for free",
    "{by_slots} by repairs",
    "{584 - for_free - by_slots} left",
  ]
}

test "however much there is, only worn batteries are bought" {
  tab = open_plan(2000)
  worn = findings_of().batteries.filter(battery => battery.condition() == :worn)
  expect tab.texts(css("[aria-label='Buy now'] .worn_battery + span")).sorted()
    == worn.map(battery => "Replace the battery in {battery.tablet.name}")
  expect tab.has_text(css("h1"), "Spend $845,")
  expect tab.is_visible("The budget covers every repair that would help by itself.")
}

test "the first district's plan counts only the failures that its jobs would prevent" {
  (amount, prevented) = each((400, 410), (2000, 514))
  tab = open_plan(amount)
  expect tab.texts(css("h1 em")) == ["and prevent {prevented} of 584 failures."]
  jobs = tab.texts(css(".job-list .cause-icon + span"))
  at = jobs.find("Mend Cedar Hill cart 2, slot 5") else panic("it's a dead slot")
  expect tab.texts(css(".job-list b"))[at] == "16"
}

data OrderLine { job: Text, price: Int, saves: Int }

OrderLine is csv.Csv {
  job as "Job", price as "Dollars", saves as "Failures prevented"
}

test "the work order has the jobs to do now" {
  tab = open_plan(185)
  tab.click("Download the work order")
  lines = csv.decode<OrderLine>(tab.downloads()[0].text(), ',')
  expect lines.map(line => line.job)
    == tab.texts(css(".jobs > :not(:last-child) .cause-icon + span"))
  expect lines.sum(line => line.price) == 185
  expect lines.sum(line => line.saves) == total_of(tab, "Free") + total_of(tab, "Buy now")
}
