import json
import test_tabs { css }
import ./helpers { opened_at }

with test_tabs

test "a ruling in a tab that slept doesn't land in the count that another tab began" {
  tab = opened_at(100)
  new_count = json.encode(Script { setup: Setup { scenario: :clear } })
  tab.store(:local, "rehearsal", new_count, is_heard: false)
  tab.click("Accept")
  expect tab.texts(css(".clock *")) == ["8:00 pm", "Polls closed"]
  expect tab.stored(:local, "rehearsal") == new_count
}
