import test_tabs { css }
import ../helpers { opened_at, run_for }

with test_tabs

test "the desk says why a table is stuck, until it's mended" {
  tab = opened_at(30)
  tab.resize(1440, 1000)
  tab.drag(css(".team", text: "Maple"), css("#bench .roster"))
  expect tab.texts(css(".holdup")) == ["L1 is waiting at the second tally, which has no team."]
  tab.drag(css(".team", text: "Cedar"), css("#table-second_tally .roster"))
  expect tab.texts(css(".holdup")) == [
    "R1 is waiting at the first tally, which has no team.",
    "L1 is waiting at the second tally for a team that hasn't already tallied it.",
  ]
  tab.drag(css(".team", text: "Willow"), css("#table-second_tally .roster"))
  expect tab.count(css(".holdup")) == 1
}

test "when a recount needs fresh teams the desk names them, after a second halt too" {
  set_time_limit(120s)
  tab = opened_at(0)
  tab.resize(1440, 1000)
  tab.click("Set up")
  tab.click("A recount needs two fresh teams")
  tab.click("Begin a new count")
  tab.click("Stray ballot")
  tab.click("Inject")
  run_for(tab, 42)
  tab.click("Recount L1")
  expect tab.texts(css(".holdup"))
    == ["L1 is waiting at the first tally for a fresh team: Alder, Birch or Willow."]

  tab.drag(css(".team", text: "Willow"), css("#table-first_tally .roster"))
  tab.drag(css(".team", text: "Birch"), css("#table-second_tally .roster"))
  run_for(tab, 36)
  tab.click("Recount L1")

  // Cedar is fresh again, and is still at the first tally.
  expect tab.texts(css(".holdup")) == ["U2 is waiting at review, which has no team."]
  tab.drag(css(".team", text: "Cedar"), css("#bench .roster"))
  expect tab.is_visible("L1 is waiting at the first tally for a fresh team: Alder, Cedar or Maple.")
}
