import test_tabs { BrowserTab, css }
import ../helpers { opened_at, rule_on, run_for }

with test_tabs

// The time, and the first two envelopes.
fn state_of(tab: BrowserTab) -> List<Text> {
  tab.texts(css(".clock *")) + [1, 2].map(it => tab.name_of(css(".picker :nth-child({it})")))
}

test "Rewinds are named, and are undone one by one until the evening changes" {
  set_time_limit(120s)
  tab = opened_at(30)
  rule_on(tab, [1], "Accept")
  run_for(tab, 70)
  rule_on(tab, [2], "Reject")
  run_for(tab, 20)
  expect tab.attribute("Rewind", "data-tip") == "Go back to just before the rejection of envelope 2"
  tab.double_click("Rewind")
  expect state_of(tab) == ["8:30 pm", "Paused", "Envelope 1, undecided", "Envelope 2, undecided"]
  tab.click("Undo rewind")
  expect state_of(tab) == ["9:40 pm", "Paused", "Envelope 1, accepted", "Envelope 2, undecided"]
  tab.click("Undo rewind")
  expect state_of(tab) == ["10:00 pm", "Paused", "Envelope 1, accepted", "Envelope 2, rejected"]
  expect not tab.is_visible("Undo rewind")
  tab.click("Rewind")
  expect tab.is_visible("Undo rewind")
  rule_on(tab, [2], "Accept")
  expect not tab.is_visible("Undo rewind")
}
