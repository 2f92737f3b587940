import test_tabs { css }
import ../helpers { opened_at }

with test_tabs

test "the desk says why a table is stuck, until it's mended" {
  tab = opened_at(30)
  tab.resize(1440, 1000)
  tab.drag(css(".team", text: "Maple"), css("#bench .roster"))
  expect tab.texts(css(".holdup")) == ["L1 is waiting at the second tally, which has no team."]
  tab.drag(css(".team", text: "Cedar"), css("#table-second_tally .roster"))
  expect tab.texts(css(".holdup")) == [
    "R1 is waiting at the first tally, which has no team.",
    "L1 is waiting at the second tally for a team that hasn't already tallied it.",
  ]
  tab.drag(css(".team", text: "Willow"), css("#table-second_tally .roster"))
  expect tab.count(css(".holdup")) == 1
}
