import test_tabs { css, wait }
import ../helpers { opened_at }

test "a settled seat is announced once, and not again after a reload" with test_tabs {
  tab = opened_at(109)
  tab.click("Next event")
  expect tab.has_text(css(".toast"), "Lakeshore seat: settled for Nadine Ellery")
  wait(6s)
  tab.click("Next event")
  expect tab.count(css(".toast")) == 0
  tab.reload()
  expect tab.count(css(".toast")) == 0
}
