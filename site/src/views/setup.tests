import test_tabs { css, open_tab, wait }
import ../helpers { not_recorded, opened_at, own_at, rule_on, run_for, saved_in, store_script }
import ../room/helpers as elections { spring }
import ../room/plan { Plan }
import ../room/script { Script, Setup }

with test_tabs

test "the rules that the board sets are the ones that the desk goes by" {
  tab = opened_at(0)
  tab.click("Set up")
  tab.click("Sight unseen")
  tab.type("Absentee envelopes are due by", "noon")
  tab.click("A voter may swear to an unsigned envelope")
  tab.click("Begin a new count")
  tab.reload()
  run_for(tab, 20)
  tab.click("Accept")
  expect tab.has_text(css(".rule"), "by noon") and tab.is_visible("That goes against the rule.")
  tab.click("Envelope 3, undecided")
  expect tab.has_text(css(".rule"), "An unsigned envelope never counts.")
  tab.click("Set up")
  expect tab.is_checked("Sight unseen")
}

test "a count is abandoned only if the clerk agrees, and a canceled form changes nothing" {
  tab = opened_at(50)
  tab.click("Set up")
  tab.click("An envelope needs a witness")
  tab.click("Begin a new count")
  tab.click("Keep it")
  tab.click("Cancel")
  expect tab.texts(css(".clock time")) == ["8:50 pm"]
  tab.click("Set up")
  expect tab.is_checked("An envelope needs a witness")
  tab.click("Begin a new count")
  tab.click("Abandon it")
  expect tab.texts(css(".clock *")) == ["8:00 pm", "Polls closed"]
}

test "a finished count isn't erased unless the clerk agrees" {
  set_time_limit(120s)
  tab = opened_at(149)
  rule_on(tab, [1, 2, 3, 4, 5, 6, 7, 8, 9, 10], "Reject")
  run_for(tab, 23)
  tab.click("Rehearse another evening")
  tab.click("Begin a new count")
  expect tab.count(css("dialog.confirm")) == 1
  tab.click("Keep it")
  tab.click("Cancel")
  expect tab.is_visible("Download the report")
}

test "a decision that's made before Start isn't erased unless the clerk agrees" {
  tab = opened_at(0)
  tab.click(css("#batch-5"))
  tab.click("Rush it to the front of each line")
  tab.click("Close")
  tab.click("Set up")
  tab.click("Begin a new count")
  expect tab.is_visible("Abandon this count?")
}

test "Set up pauses a clock that another tab runs, until Resume is pressed in either" {
  set_time_limit(120s)
  tabs = [opened_at(120), open_tab("/")]
  tabs[0].click("Resume")
  for button in ["Set up", "Cancel"] {
    tabs[1].click(button)
    wait(5s)
    for tab in tabs { expect tab.texts(css(".clock *")) == ["10:00 pm", "Paused"] }
  }

  tabs[each(0, 1)].click("Resume")
  wait(1100ms)
  for tab in tabs { expect tab.texts(css(".clock time")) == ["10:03 pm"] }
}

test "the notice of a dropped Begin leaves that button where it was" {
  tab = opened_at(0)
  tab.resize(each(1366, 320), 800)
  for button in ["Set up", "Our own election"] { tab.click(button) }
  tab.scroll_by(css("dialog"), 0.0, 20_000.0)
  wait(1s)
  before = tab.bounding_box("Begin a new count")
  store_script(tab, Script { minute: 10 }, is_heard: false)
  tab.click("Begin a new count")
  expect tab.is_visible(not_recorded)
    and (tab.bounding_box("Begin a new count").y - before.y).abs() < 4.0
}

// What another tab may have begun, by the time that a form which opened with Spring is submitted.
fn begun_elsewhere() -> List<Script> {
  fall = Plan { ..spring(), title: "Fall" }
  [
    own_at(fall, 0),
    own_at(fall, 20),
    Script { setup: Setup { scenario: :clear, own: fall } },
    own_at(spring(hall: 90), 0),
    own_at(spring(), 20),
    Script { setup: Setup { scenario: :clear, own: spring() } },
    own_at(Plan { ..spring(), title: "Typed" }, 0),
  ]
}

type Timing = heard | missed | during_a_question

test "Set up names any election that it would lose and hasn't shown, and asks nothing needless" {
  set_time_limit(120s)
  timing = each(Timing.heard, Timing.missed, Timing.during_a_question)
  typed = Plan { ..spring(), title: "Typed" }
  tab = opened_at(0)
  for newest in begun_elsewhere() {
    store_script(tab, own_at(spring(), 0))
    tab.click("Set up")
    tab.type("Title of the election", "Typed")
    if timing is :during_a_question {
      store_script(tab, own_at(spring(), 5))
      tab.click("Begin a new count")
    }

    store_script(tab, newest, is_heard: timing is not :missed)
    if timing is :missed { tab.click("Begin a new count") }
    tab.click(if timing is :during_a_question { "Abandon it" } else { "Begin a new count" })

    own = newest.setup.own_election()
    question: List<Text> = if own != spring() and own != typed {
      ["Replace the election “{own.title}”?"]
    } else if newest.minute > 0 and timing is not :during_a_question {
      ["Abandon this count?"]
    } else {
      []
    }

    expect tab.texts(css("dialog.confirm h2")) == question
    if not question.is_empty() {
      tab.click("Keep it")
      expect saved_in(tab) == newest and tab.value("Title of the election") == "Typed"
      tab.click("Begin a new count")
      expect tab.texts(css("dialog.confirm h2")) == question
      tab.click(css("dialog.confirm .danger"))
    }

    expect saved_in(tab).setup.own == typed and tab.count(css("dialog")) == 0
  }
}

test "a yes to losing one election isn't taken for another that's begun meanwhile" {
  tab = opened_at(0)
  for button in ["Set up", "Our own election"] { tab.click(button) }
  store_script(tab, own_at(spring(), 0))
  tab.click("Begin a new count")
  expect tab.is_visible("Replace the election “Spring”?")
  winter = own_at(Plan { ..spring(), title: "Winter" }, 0)
  store_script(tab, winter)
  tab.click("Replace it")
  expect tab.is_visible("Replace the election “Winter”?") and saved_in(tab) == winter
  tab.click("Replace it")
  expect tab.texts(css("h1")) == ["Tamarack Narrows Nation"]
}

test "Next event in another tab moves the clock behind Set up, which then asks about the count" {
  (first, second) = (open_tab("/"), open_tab("/"))
  second.click("Set up")
  first.click("Next event")
  for tab in [first, second] { expect tab.texts(css(".clock *")) == ["8:01 pm", "Paused"] }
  second.click("Begin a new count")
  expect second.texts(css("dialog.confirm h2")) == ["Abandon this count?"]
}
