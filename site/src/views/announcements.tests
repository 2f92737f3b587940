import test_tabs { css, wait }
import ../helpers { opened_at, rule_on }

with test_tabs

test "a settled seat is announced once, and not again after a reload" {
  tab = opened_at(109)
  tab.click("Next event")
  expect tab.has_text(css(".toast"), "Lakeshore seat: settled for Nadine Ellery")
  wait(6s)
  tab.click("Next event")
  expect tab.count(css(".toast")) == 0
  tab.reload()
  expect tab.count(css(".toast")) == 0
}

test "a seat that Rewind reopens is no longer announced as settled" {
  tab = opened_at(153)
  tab.reload()
  rule_on(tab, [4, 5, 6, 7], "Reject")
  expect tab.has_text(css(".toast"), "River seat: settled for Lena Frost")
  tab.click("Rewind")
  expect tab.texts(css("#seat-river .badge")) == ["Open"]
  expect tab.texts(css(".toast")) == []
}
