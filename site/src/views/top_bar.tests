import test_tabs { BrowserTab, css }
import ../helpers { opened_at, opened_with, rule_on, run_for }
import ../room/crew { Station }
import ../room/evening { Order }
import ../room/script { Decision, Script }

with test_tabs

// The time, and the first two envelopes.
fn state_of(tab: BrowserTab) -> List<Text> {
  tab.texts(css(".clock *")) + [1, 2].map(it => tab.name_of(css(".picker :nth-child({it})")))
}

test "Rewinds are named, and are undone one by one until the evening changes" {
  set_time_limit(120s)
  tab = opened_at(30)
  rule_on(tab, [1], "Accept")
  run_for(tab, 70)
  rule_on(tab, [2], "Reject")
  run_for(tab, 20)
  expect tab.attribute("Rewind", "data-tip") == "Go back to just before the rejection of envelope 2"
  tab.double_click("Rewind")
  expect state_of(tab) == ["8:30 pm", "Paused", "Envelope 1, undecided", "Envelope 2, undecided"]
  tab.click("Undo rewind")
  expect state_of(tab) == ["9:40 pm", "Paused", "Envelope 1, accepted", "Envelope 2, undecided"]
  tab.click("Undo rewind")
  expect state_of(tab) == ["10:00 pm", "Paused", "Envelope 1, accepted", "Envelope 2, rejected"]
  expect not tab.is_visible("Undo rewind")
  tab.click("Rewind")
  expect tab.is_visible("Undo rewind")
  rule_on(tab, [2], "Accept")
  expect not tab.is_visible("Undo rewind")
}

const named_orders: List<(Order, Text)> = [
  (:assign(:willow, Station.first_tally), "Willow's move to the first tally"),
  (:assign(:alder, none), "Alder's break"),
  (:rush(1, true), "the rush on R1"),
  (:rush(1, false), "taking the rush off R1"),
  (:inject(10, :mislaid), "the mislaid ballot in L5"),
  (:recount(0), "the recount of L1"),
  (:search(0), "the search of L1"),
  (:rule(0, :accept), "the acceptance of envelope 1"),
  (:rule(1, :reject), "the rejection of envelope 2"),
  (:withdraw(0, 2), "the withdrawal of Joy Corbin"),
  // Only a save that was written by hand can have these.
  (:withdraw(1, 2), "the withdrawal of a candidate who isn't here"),
  (:search(99), "the search of a batch that isn't here"),
]

test "Rewind's tip names each kind of decision in its turn" {
  set_time_limit(120s)
  decisions = named_orders.map(((order, _)) => Decision { minute: 30, order })
  tab = opened_with(Script { decisions, minute: 30 })
  for (_, name) in reverse named_orders {
    expect tab.attribute("Rewind", "data-tip") == "Go back to just before {name}"
    tab.click("Rewind")
  }
}
