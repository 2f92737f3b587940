import json
import test_tabs { BrowserTab, css, open_tab, wait }
import ./helpers {
  ask_about, not_recorded, opened_at, opened_with, picker, rule_on, run_for, saved_in, store_script,
  store_text, stored_text, withdraw,
}
import ./views/wording { clock_time }

with test_tabs

test "a ruling in a tab that slept doesn't land in the count that another tab began" {
  tab = opened_at(100)
  new_count = json.encode(Script { setup: Setup { scenario: :clear } })
  store_text(tab, new_count, is_heard: false)
  tab.click("Accept")
  expect tab.texts(css(".clock *")) == ["8:00 pm", "Polls closed"]
  expect stored_text(tab) == new_count
}

test "Accept says that it wasn't recorded, just when the tab had missed a change" {
  is_heard = each(true, false)
  tab = opened_at(100)
  store_script(tab, Script { minute: 101 }, is_heard: is_heard)
  if not is_heard {
    tab.click("Accept")
    expect tab.is_visible(not_recorded) and tab.is_visible("Envelope 1, undecided")
  }

  expect tab.texts(css(".clock time")) == ["9:41 pm"]
  tab.click("Accept")
  expect tab.is_visible("Envelope 1, accepted") and not tab.is_visible(not_recorded)
}

const every_change: List<List<Text>> = [
  ["Resume"],
  ["Next event"],
  ["Reject"],
  ["Rewind"],
  ["Set up", "Begin a new count", "Abandon it"],
]

test "whatever is pressed in a tab that's behind, it only catches up" {
  set_time_limit(120s)
  shown = Script { decisions: [Decision { minute: 10, order: :rush(3, true) }], minute: 30 }
  ruling = Decision { minute: 30, order: :rule(0, :accept) }
  newest = each(
    Script { ..shown, minute: 120 },
    Script { ..shown, decisions: shown.decisions + [ruling] },
    Script { minute: 10 },
    Script { ..shown, setup: Setup { seed: 2 } },
  )
  buttons = every_change[each(0..every_change.size)]

  tab = opened_with(shown)
  store_script(tab, newest, is_heard: false)
  for button in buttons { tab.click(button) }
  wait(1s)
  expect stored_text(tab) == json.encode(newest)
  expect tab.texts(css(".clock *")) == [clock_time(newest.minute), "Paused"]
}

type Press = assign | rush | inject | recount | search | rule | withdraw | rewind | undo | begin

// Makes the press from start to finish, or from wherever a dropped one left off.
fn make(tab: BrowserTab, press: Press) {
  match press {
    :assign => {
      tab.press_in("Move Cedar", "space")
      for key in ["down", "space"] { tab.press(key) }
    }
    :rush => {
      if tab.count(css("dialog")) == 0 { tab.click(css("#batch-9")) }
      tab.click("Rush it to the front of each line")
    }
    :inject => tab.click("Inject")
    :recount => tab.click("Recount L1")
    :search => tab.click("Search L1")
    :rule => tab.click("Reject")
    :withdraw => withdraw(tab, "Ray Dumont")
    :rewind => tab.click("Rewind")
    :undo => {
      if not tab.is_visible("Undo rewind") { tab.click("Rewind") }
      tab.click("Undo rewind")
    }
    :begin => {
      if tab.count(css("dialog")) == 0 { tab.click("Set up") }
      for button in ["Begin a new count", "Abandon it"] { tab.click(button) }
    }
  }
}

test "every press is either recorded, or is said not to have been" {
  set_time_limit(120s)
  press = Press.all[each(0..Press.all.size)]
  decisions = [
    (5, Order.inject(0, :stray)), (60, Order.rush(3, true)), (60, Order.rush(4, true)),
  ].map(((minute, order)) => Decision { minute, order })
  tab = opened_with(Script { decisions, minute: 60 })
  tab.resize(1440, 1000)
  tab.click("Rewind")
  newest = Script { ..saved_in(tab), minute: 61 }
  store_script(tab, newest, is_heard: false)
  make(tab, press)
  expect saved_in(tab) == newest and tab.texts(css(".clock time")) == ["9:01 pm"]
  expect tab.is_visible(not_recorded)
  make(tab, press)
  expect not tab.is_visible(not_recorded)
  expect (saved_in(tab) == newest) == (press is :undo)
}

test "the notice is for that tab's dropped presses alone, and stays until one takes effect" {
  set_time_limit(120s)
  tab = opened_at(30)
  for (minute, button) in [(40, "Next event"), (50, "Resume"), (60, "Accept")] {
    expect not tab.is_visible(not_recorded)
    store_script(tab, Script { minute }, is_heard: false)
    tab.click(button)
    wait(1s)
  }

  other = open_tab("/")
  expect tab.is_visible(not_recorded) and not other.is_visible(not_recorded)
  other.click("Accept")
  for button in ["Next event", "Set up", "Begin a new count", "Keep it", "Cancel"] {
    tab.click(button)
  }

  run_for(tab, 2)
  wait(10m)
  expect tab.is_visible(not_recorded) and not other.is_visible(not_recorded)

  // One that has been dismissed comes back for the next.
  tab.click("OK")
  expect not tab.is_visible(not_recorded)
  store_text(tab, "not a script", is_heard: false)
  tab.click("Rewind")
  expect tab.is_visible(not_recorded)
}

test "a tab that's behind says so even of a decision that its own evening refuses" {
  tab = opened_at(127)
  ask_about(tab, "Marlene Arden")
  store_script(tab, Script { minute: 128 })
  store_script(tab, Script { minute: 120 }, is_heard: false)
  tab.click("Confirm the withdrawal")
  expect tab.texts(css(".clock time")) == ["10:00 pm"] and tab.is_visible(not_recorded)
  expect saved_in(tab) == Script { minute: 120 }
}

test "a refusal in a tab that's up to date neither brings the notice nor ends it" {
  had_notice = each(false, true)
  tab = opened_at(126)
  if had_notice {
    store_script(tab, Script { minute: 127 }, is_heard: false)
    tab.click("Inject")
  }

  ask_about(tab, "Marlene Arden")
  store_script(tab, Script { minute: 128 })
  tab.click("Confirm the withdrawal")
  expect saved_in(tab) == Script { minute: 128 } and tab.is_visible(not_recorded) == had_notice
}

test "a tab that can't save isn't taken to be behind" {
  tab = opened_at(100)
  tab.set_storage_full(true)
  rule_on(tab, [1, 2, 3], "Reject")
  tab.click("Rewind")
  tab.set_storage_full(false)
  rule_on(tab, [4], "Reject")
  tab.reload()
  expect tab.is_visible("3 rejected")
}

test "the clock starts, whatever count of its starts is saved" {
  tab = opened_at(0)
  tab.store(:local, "clock-starts", "{Int.max_value()}")
  tab.click("Start")
  expect tab.is_visible("Counting")
}

type Deed = rewind | undo | step | start_clock | rule | begin | other_tab | other_tab_unheard

// `undoable` has each evening that a Rewind left, for as long as nothing else has changed it.
fn check_undo(tab: BrowserTab, deeds: [Deed]) {
  decisions = [
    (10, Order.rush(3, true)), (20, Order.inject(3, :stray)), (25, Order.rule(0, :accept)),
  ].map(((minute, order)) => Decision { minute, order })
  store_script(tab, Script { decisions, minute: 30 })
  var undoable = List<Script>()
  for deed in deeds {
    before = saved_in(tab)
    later = json.encode(Script { ..before, minute: before.minute + 1 })
    match deed {
      :rewind => if tab.is_enabled("Rewind") {
        tab.click("Rewind")
        undoable.push(before)
      }
      :undo => if undoable.pop() is some(expected) {
        tab.click("Undo rewind")
        expect saved_in(tab) == expected
        expect tab.texts(css(".clock *")) == [clock_time(expected.minute), "Paused"]
      }
      :step => tab.click("Next event")
      :start_clock => tab.click(css(".play"))
      :rule => if tab.is_visible("Reject") { tab.click("Reject") }
      :begin => {
        for button in ["Set up", "Begin a new count"] { tab.click(button) }
        if tab.is_visible("Abandon it") { tab.click("Abandon it") }
      }
      :other_tab => store_text(tab, later)
      :other_tab_unheard => if not undoable.is_empty() {
        store_text(tab, later, is_heard: false)
        tab.click("Undo rewind")
        expect stored_text(tab) == later
      }
    }

    if deed is not :rewind | :undo and saved_in(tab) != before { undoable.clear() }
    expect tab.is_visible("Undo rewind") == not undoable.is_empty()
  }
}

test "Rewinds can be undone exactly, until the evening changes in any other way" {
  set_time_limit(120s)
  first = Deed.all[each(0..Deed.all.size)]
  tab = opened_at(0)
  for second in Deed.all {
    check_undo(tab, [:rewind, :rewind, first, second, :undo, :undo])
  }
}

const damaged_saves: List<Text> = [
  "",
  `{"minute": 100, "decisions": [{"minute": 3`,
  `{"minute": 100, "decisions": [{"minute": 3, "order": {"shred": 0}}]}`,
  "null",
]

fn has_notice(tab: BrowserTab) -> Bool { tab.count(css("aside #unreadable")) == 1 }

test "whatever is pressed, a damaged save is replaced only after the notice has shown" {
  set_time_limit(120s)
  damaged = damaged_saves[each(0..damaged_saves.size)]
  (minute, is_heard) = each((0, true), (0, false), (30, false))
  tab = opened_at(0)
  presses: List<List<Text>> = [
    ["Next event"],
    ["Inject"],
    ["Set up", "Begin a new count", "Abandon it", "Cancel"],
  ]
  for buttons in presses {
    store_script(tab, Script { minute })
    expect not has_notice(tab)
    store_text(tab, damaged, is_heard: is_heard)
    expect has_notice(tab) == is_heard
    for _ in 0..2 {
      was_warned = has_notice(tab) or stored_text(tab) != damaged
      for button in buttons {
        if tab.is_visible(button) and tab.is_enabled(button) { tab.click(button) }
      }

      is_kept = stored_text(tab) == damaged
      expect is_kept == not was_warned and has_notice(tab) == is_kept
    }
  }
}

test "the notice of a damaged save stays while nothing has replaced it" {
  tab = opened_at(0)
  store_text(tab, "not a script")
  for button in ["1×", "Start", "Pause", "Set up", "Cancel"] { tab.click(button) }
  expect has_notice(tab)
  tab.set_storage_full(true)
  tab.click("Next event")
  expect stored_text(tab) == "not a script" and has_notice(tab)
  tab.set_storage_full(false)
  tab.click("Next event")
  expect tab.texts(css(".clock time")) == ["8:04 pm"] and not has_notice(tab)
}

// Tabs in two browsers share only what's passed on, so a test can choose what each of them misses.
fn pass_on(from: BrowserTab, to: BrowserTab, is_heard: Bool) {
  for key in from.stored_keys(:local) {
    text = from.stored(:local, key)
    if to.stored(:local, key) != text { to.store(:local, key, text, is_heard: is_heard) }
  }
}

test "once a question or Set up opens, no minute passes until Resume, whatever either tab missed" {
  set_time_limit(120s)
  opener = each("Record", "Set up")
  (asker, other) = (opened_at(10), open_tab("/", browser: "other"))
  pass_on(asker, other, true)
  asker.type(picker, "Ray Dumont")
  var minute = 10
  for (runner, idler) in [(asker, other), (other, asker)] {
    for (hears_start, hears_pause) in [(true, true), (true, false), (false, true), (false, false)] {
      runner.click("Resume")
      wait(400ms)
      minute += 1
      pass_on(runner, idler, hears_start)
      asker.click(opener)
      pass_on(asker, other, hears_pause)
      wait(1s)
      asker.click("Cancel")
      wait(1s)
      for tab in [asker, other] {
        expect saved_in(tab).minute == minute and tab.texts(css(".clock small")) == ["Paused"]
      }
    }

    // The next runner begins from the newest evening.
    idler.reload()
    asker.type(picker, "Ray Dumont")
  }
}

test "a tab that missed another's pause resumes at the first press" {
  (asker, other) = (opened_at(10), open_tab("/", browser: "other"))
  pass_on(asker, other, true)
  asker.click("Set up")
  pass_on(asker, other, false)
  other.click("Resume")
  wait(1100ms)
  expect other.texts(css(".clock *")) == ["8:13 pm", "Counting"]
}
