import test_tabs { css }
import ../helpers { opened_at, opened_with, own_at, rule_on, run_for }
import ../room/helpers as elections { spring_with_south }

with test_tabs

test "an envelope shows its facts and its rule, and a double click decides only that one" {
  tab = opened_at(100)
  expect tab.texts(css(".envelope *, .rule")) == [
    "No. 1 · Lakeshore · from L2",
    "An observer says that it came late. It was stamped at 3:40 pm today.",
    "The board's rule: An envelope has to arrive by 5:00 pm on election day.",
  ]
  tab.double_click("Reject")
  expect tab.is_visible("That goes against the rule.") and tab.is_visible("9 left")
  expect tab.is_visible("1 rejected") and tab.is_visible("295 of 610 ballots outstanding")
  tab.click("Next envelope")
  tab.click("Reject")
  expect tab.is_visible("That follows the rule.") and tab.is_focused("Next envelope")
}

test "an accepted envelope joins its tray, which keeps a close seat open until it's been tallied" {
  tab = opened_at(149)
  rule_on(tab, [4], "Accept")
  expect tab.texts(css("#to-come #batch-11 *")) == ["R4", "Held back", "11", "In the clerk's tray"]
  rule_on(tab, [5, 6, 7], "Reject")
  expect tab.texts(css("#race-2 .verdict"))
    == ["Wes Garneau leads by 1, but 11 uncounted ballots could change that."]
  expect tab.texts(css("#race-2 .beaten")) == []
  run_for(tab, 15)
  expect tab.texts(css("#race-2 .verdict")) == ["Lena Frost wins by 2 votes."]
}

test "Rewind takes back the last decision, and the clock goes back with it" {
  set_time_limit(120s)
  tab = opened_at(20)
  expect tab.is_disabled("Rewind")
  tab.click("Accept")
  run_for(tab, 25)
  tab.click("Envelope 7, undecided")
  tab.type("Batch to miscount", "R4 Held back")
  tab.click("Resume")
  tab.click("Rewind")
  expect tab.texts(css(".clock *")) == ["8:20 pm", "Paused"]
  expect tab.is_visible("3 left") and tab.is_visible("No. 1 · Lakeshore · from L2")
  expect not tab.is_disabled("Inject")
  run_for(tab, 15)
  expect tab.is_visible("7 left") and tab.is_visible("No. 1 · Lakeshore · from L2")
}

test "the desk says how many ballots wait on each district's rulings, until its last one" {
  expect opened_at(19).texts(css(".waiting")) == []
  tab = opened_at(149)
  expect tab.texts(css(".waiting"))
    == ["Lakeshore", "River", "Uplands"].map(it => "10 held-back ballots wait on the {it} rulings.")
  rule_on(tab, [1, 2, 3, 8], "Reject")
  rule_on(tab, [5], "Accept")
  expect tab.texts(css(".waiting")) == [
    "10 held-back ballots and 1 accepted wait on the River rulings.",
    "10 held-back ballots wait on the Uplands rulings.",
  ]
}

test "an election with no challenged envelopes doesn't promise any, or wait for the clerk" {
  tab = opened_with(own_at(spring_with_south(0), 71))
  expect tab.texts(css("#challenges p")) == ["This election has none."]
  expect tab.texts(css("#table-check_in .batch :not(i)")) == ["S2", "Held back", "10", "With Alder"]
}
