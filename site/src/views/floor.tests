import test_tabs { css }
import ../helpers { opened_at, opened_with, own_at, run_for }
import ../room/helpers as elections { spring }

with test_tabs

test "each batch is drawn once, where it is, with whoever has it" {
  tab = opened_at(45)
  expect tab.texts(css("#to-come .tag")) == ["R3", "L4", "U3", "L5", "R4"]
  expect tab.texts(css("#to-come .custody"))
    == ["Due 8:55 pm", "Due 9:06 pm", "Due 9:20 pm", "In the clerk's tray", "In the clerk's tray"]
  expect tab.texts(css("#table-check_in .batch :not(i)")) == ["U2", "Absentee", "43", "With Alder"]
  expect tab.texts(css("#table-review .tag")) == []
  expect tab.texts(css("#table-first_tally .tag")) == ["L2", "U1", "R2", "L3"]
  expect tab.texts(css("#table-first_tally .ballots")) == ["36", "66", "50", "72"]
  expect tab.texts(css("#table-first_tally .custody"))
    == ["With Cedar", "In line", "In line", "In line"]
  expect tab.texts(css("#table-second_tally .tag")) == ["R1"]
  expect tab.attribute(css("#batch-2 .progress"), "style") == "width: 44%;"
  expect tab.texts(css("#totals .batch *")) == ["L1", "Community Hall", "84", "Sealed 8:42 pm"]
}

test "a team that's dragged to a table takes the next batch there, while the clock runs" {
  tab = opened_at(45)
  tab.resize(1440, 1000)
  tab.click("1×")
  tab.click("Resume")
  tab.drag(css(".team", text: "Willow"), css("#table-first_tally .roster"))
  expect tab.texts(css("#table-first_tally .team")) == ["Cedar", "Willow"]
  expect tab.texts(css("#batch-3 .custody")) == ["With Willow"]
}

test "a team can be moved by the keys, and a move that's canceled changes nothing" {
  tab = opened_at(45)
  tab.resize(1440, 1000)
  tab.press_in("Move Cedar", "space")
  tab.press("down")
  tab.press("escape")
  expect tab.texts(css("#batch-2 .custody")) == ["With Cedar"] and tab.is_disabled("Rewind")
  tab.press_in("Move Cedar", "space")
  tab.press("down")
  tab.press("space")
  expect tab.texts(css("#table-second_tally .team")) == ["Cedar", "Maple"]
  expect tab.texts(css("#batch-2 .custody")) == ["In line"]
  expect tab.texts(css("#records td:last-child"))[..2]
    == ["Cedar went to the second tally.", "Cedar left it at the table, unfinished."]
}

test "a box that arrives at 11:59 pm is sealed after midnight, and closes the count" {
  set_time_limit(120s)
  var election = spring()
  election.boxes[1].arrives = 239
  tab = opened_with(own_at(election, 239))
  run_for(tab, 30)
  expect tab.texts(css("#batch-1 :is(.tag, .custody)")) == ["N2", "Sealed 12:18 am"]
  expect tab.is_visible("The count closed at 12:18 am")
  expect tab.texts(css(".results li *")) == [
    "A",
    "Council, elected at 8:40 pm",
    "A tie",
    "Council: B and C are tied at 50 for one seat, which goes to a runoff election.",
  ]
}
