// The page with a save from before ballots were held back. The other page tests write today's.
import test_tabs { BrowserTab, css, open_tab }
import ./helpers {
  not_recorded, opened_at, rule_on, run_for, saved_in, store_text, stored_text, withdraw,
}
import ./room/script { Script }

with test_tabs

// It has no edition.
fn old_save(minute: Int) -> Text { "\{\"minute\": {minute}}" }

// The second tab is in another browser, and has the same evening as it's saved today.
fn old_and_new_at(minute: Int) -> (BrowserTab, BrowserTab) {
  old_tab = open_tab("/", browser: "old")
  store_text(old_tab, old_save(minute))
  (old_tab, opened_at(minute))
}

test "an old save shows what a new one does, whether another tab writes it or it's loaded" {
  set_time_limit(120s)
  (old_tab, new_tab) = old_and_new_at(each(0, 20, 45, 107, 149))
  expect old_tab.screen() == new_tab.screen()
  for tab in [old_tab, new_tab] { tab.reload() }
  expect old_tab.screen() == new_tab.screen()
}

type Press = step | run | rule | withdraw | undo

test "each press takes effect on an old save at once, and saves it as a new one" {
  set_time_limit(120s)
  press = Press.all[each(0..Press.all.size)]
  (old_tab, new_tab) = old_and_new_at(30)
  for tab in [old_tab, new_tab] {
    match press {
      :step => tab.click("Next event")
      :run => run_for(tab, 2)
      :rule => tab.click("Reject")
      :withdraw => withdraw(tab, "Ray Dumont")
      :undo => for button in ["Inject", "Rewind", "Undo rewind"] { tab.click(button) }
    }
  }

  expect saved_in(old_tab) != Script { minute: 30 } and stored_text(old_tab) == stored_text(new_tab)
}

test "Set up asks before it replaces an old save, unless that's untouched" {
  minute = each(0, 50)
  tab = open_tab("/")
  store_text(tab, old_save(minute))
  for button in ["Set up", "A clear night", "Begin a new count"] { tab.click(button) }
  expect tab.is_visible("Abandon this count?") == (minute > 0)
  if minute > 0 { tab.click("Abandon it") }
  expect saved_in(tab).setup.scenario == :clear
}

test "a tab that missed an old save only catches up, and one that can't replace it isn't behind" {
  tab = opened_at(10)
  store_text(tab, old_save(100), is_heard: false)
  tab.click("Inject")
  expect tab.is_visible(not_recorded) and stored_text(tab) == old_save(100)
  tab.set_storage_full(true)
  rule_on(tab, [1, 2], "Reject")
  tab.set_storage_full(false)
  rule_on(tab, [3], "Reject")
  tab.reload()
  expect tab.texts(css(".clock time")) == ["9:40 pm"] and tab.is_visible("3 rejected")
}

test "random clicks on an old save break nothing" {
  set_time_limit(120s)
  tab = open_tab("/")
  store_text(tab, old_save(each(40, 140)))
  tab.run_random_steps(50)
}

test "a count that closed before any ballots were held back opens, and ends with the same totals" {
  rulings = List.filled_by(10, at => {
    ruling = if at % 2 == 0 { "accept" } else { "reject" }
    "\{\"minute\": 153, \"order\": \{\"rule\": [{at}, \"{ruling}\"]}}"
  })

  tab = opened_at(0)
  store_text(tab, "\{\"minute\": 174, \"decisions\": [{rulings.join(", ")}]}")
  tab.reload()
  run_for(tab, 5)
  expect tab.is_visible("Count complete")
  expect tab.texts(css(".votes")).join(" ") == "292 199 105 79 158 99 100 41 86 31"
}
