import test_tabs { BrowserTab, css, open_tab, wait }
import ../expected { by_cause, findings_of }
import ../rules/failures { Cause }

with test_tabs

test "each failure is on one card, and is one dot of that cause's color" {
  tab = open_tab("/")
  failures = findings_of().failures
  expect tab.texts(css(".causes b")) == by_cause(failures)
  expect Cause.all.map(cause => "{tab.count(css(".deaths .{cause.name}"))}") == by_cause(failures)
  expect tab.count(css(".deaths circle")) == failures.size
}

test "the first district's cards count each flat morning under its night" {
  tab = open_tab("/")
  expect tab.texts(css(".causes b")) == ["151", "93", "185", "145", "10"]
  expect tab.is_visible("All 584 failures")
  tab.click("Cedar Hill cart 2, slot 5: Doesn't charge, 20 failures")
  expect tab.texts(css(".causes b")) == ["0", "19", "1", "0", "0"]
}

test "the headline counts tablets, worn batteries and failures" {
  tab = open_tab("/")
  found = findings_of()
  died = found.batteries.count(
    battery => found.failures.any(failure => failure.tablet == battery.tablet.name)
  )
  by_one_o_clock = found.failures.count(failure => failure.died_at <= 20)
  expect tab.texts(css("h1"))
    == ["{died} of 144 tablets died in class. Only 12 batteries are worn."]
  expect tab.has_text(
    css(".headline p"),
    "flat {found.failures.size} times in four weeks, {by_one_o_clock} of them",
  )
}

test "a school, a model and a lesson each narrow the causes down" {
  tab = open_tab("/")
  all = findings_of().failures
  tab.click(css(".pick-list span", text: "Brookside"))
  at_school = all.filter(failure => failure.tablet.starts_with("BR"))
  expect tab.texts(css(".causes b")) == by_cause(at_school)

  tab.click(css(".pick-list span", text: "Finch 8"))
  tab.click(css(".pick-list span", text: "Math"))
  left = at_school.filter(failure => failure.model.name == "Finch 8" and failure.lesson() == :math)
  expect not left.is_empty()
  expect tab.texts(css(".causes b")) == by_cause(left)
  expect tab.is_visible("{left.size} of {all.size} failures")

  tab.click("Remove the filter Finch 8")
  tab.click(css(".pick-list span", text: "Math"))
  expect tab.texts(css(".causes b")) == by_cause(at_school)
  tab.click("Clear filters")
  expect tab.is_visible("All {all.size} failures")
}

test "a list's figures follow the other filters, and not its own" {
  tab = open_tab("/")
  tab.click(css("button.worn_battery"))
  tab.click(css(".pick-list span", text: "Brookside"))
  worn = findings_of().failures.filter(failure => failure.cause == :worn_battery)
  expect tab.texts(css("[aria-label=School] b")) == ["AG", "BR", "CH", "DR"].map(
    code => "{worn.count(failure => failure.tablet.starts_with(code))}"
  )
  expect tab.attribute(css(".filter-bar .worn_battery"), "style") == "width: 100%;"
}

test "the dots that pass the filter stand over the time that they died" {
  tab = open_tab("/")
  tab.click(css("button.missed_charge"))
  missed = findings_of().failures.filter(failure => failure.cause == :missed_charge)
  expect tab.count(css(".deaths circle:not(.filtered-out)")) == missed.size
  for (label, tick) in [("8 am", 0), ("10 am", 8), ("11 am", 12)] {
    x = (tab.attribute(css(".deaths text", text: label), "x") else "").to_int()
      else panic("it has an x")
    pile = [x - 8, x, x + 8].sum(cx => tab.count(css("circle[cx='{cx}']:not(.filtered-out)")))
    expect pile == missed.count(failure => failure.died_at == tick)
  }
}

test "a list's bars are split by cause, and scaled to its longest" {
  tab = open_tab("/")
  tab.click("Alder Grove cart 2, slot 14: Doesn't charge, 20 failures")
  lessons = "[aria-label='Lesson it died in']"

  // The other six were flat before school.
  expect tab.texts(css("{lessons} b")) == ["1", "1", "5", "3", "4", "0", "0", "0"]

  // Coding's four are one for the slot and three for the lessons, and the longest bar is five.
  coding = "{lessons} button:nth-of-type(5)"
  expect tab.attribute(css("{coding} .bad_slot"), "style") == "width: 20%;"
  expect tab.attribute(css("{coding} .heavy_lessons"), "style") == "width: 60%;"
}

fn is_under_filter_bar(tab: BrowserTab) -> Bool {
  (focused, bar) = (tab.bounding_box(css(":focus")), tab.bounding_box(css(".filter-bar")))
  focused.y + focused.height / 2.0 < bar.y + bar.height
}

test "going back a row with the keyboard doesn't hide it under the filter bar" {
  tab = open_tab("/")
  tab.resize(1280, 600)
  tab.focus("Next page")
  for _ in 0..30 {
    if tab.is_focused("DR-107 on Fri, Oct 30") { break }
    tab.press("shift+tab")
  }

  expect tab.is_focused("DR-107 on Fri, Oct 30") and not is_under_filter_bar(tab)
}

// On a phone, the bar wraps and grows with each filter.
test "no kind of control is under the filter bar while it has the focus" {
  set_time_limit(120s)
  (width, filters) = each((1280, 0), (360, 4))
  tab = open_tab("/")
  tab.resize(width, 600)
  clicks = [
    "Alder Grove cart 2, slot 14: Doesn't charge, 20 failures",
    css("button.bad_slot"),
    css(".pick-list span", text: "Alder Grove"),
    css(".pick-list span", text: "Osprey 11"),
  ]
  for target in clicks[..filters] { tab.click(target) }

  for control in [
    css(".failures tbody tr:first-child .row-link"),
    css("button.unproven"),
    css("[aria-label=Model] button:last-child"),
    css("button.unexplained"),
  ] {
    tab.scroll_by(css(".filter-bar"), 0.0, tab.bounding_box(control).y - 2.0)
    wait(1s)
    tab.focus(control)
    expect not is_under_filter_bar(tab)
  }
}
