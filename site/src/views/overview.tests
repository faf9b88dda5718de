import test_tabs { css, open_tab }
import ../expected { by_cause, findings_of }
import ../rules/failures { Cause }

with test_tabs

test "each failure is on one card, and is one dot of that cause's color" {
  tab = open_tab("/")
  failures = findings_of().failures
  expect tab.texts(css(".causes b")) == by_cause(failures)
  expect Cause.all.map(cause => "{tab.count(css(".deaths .{cause.name}"))}") == by_cause(failures)
  expect tab.count(css(".deaths circle")) == failures.size
}
