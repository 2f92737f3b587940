import json
import test_tabs { BrowserTab, css, open_tab, wait }
import ../helpers {
  ask_about, not_recorded, opened_at, opened_with, own_at, picker, report_of, rule_by_the_book,
  run_for, store_text, stored_text, with_withdrawal, withdraw,
}
import ../room/helpers as elections { largest, spring }
import ../room/script { Script, Setup }

with test_tabs

fn refusal_of(tab: BrowserTab, name: Str) -> List<Text> {
  tab.type(picker, name)
  expect tab.is_disabled("Record")
  tab.texts(css("#withdrawal [role=status]"))
}

fn fates(tab: BrowserTab) -> List<Text> { tab.texts(css("#race-0 .fate")) }

test "Arden withdraws at 8:00 pm, and Belcourt wins by 94 votes" {
  set_time_limit(120s)
  tab = open_tab("/")
  withdraw(tab, "Marlene Arden")
  run_for(tab, 149)
  rule_by_the_book(tab)
  run_for(tab, 30)
  expect tab.is_visible("The count closed at 10:55 pm")
  expect fates(tab) == ["Withdrawn", "Elected", "Out"]
  expect tab.texts(css(".votes")).join(" ") == "292 199 105 79 158 99 100 41 86 31"
  expect tab.is_visible("Tom Belcourt wins by 94 votes.")
    and tab.is_visible("Wes Garneau wins by 1 vote.")
  expect report_of(tab).filter(it => it.contains("Arden")) == [
    "  Marlene Arden: 292, Withdrawn at 8:00 pm",
    "  8:00 pm  Council Chair: Marlene Arden withdrew.",
  ]
}

test "Dumont withdraws at 8:10 pm, and Ellery is announced at once, unopposed" {
  set_time_limit(120s)
  tab = opened_at(10)
  withdraw(tab, "Ray Dumont")
  call = "Lakeshore seat: settled for Nadine Ellery, unopposed."
  expect tab.has_text(css(".toast"), call) and tab.is_visible("0 counted")
  expect tab.texts(css("#race-1 .badge, #race-1 .verdict"))
    == ["Settled", "Nadine Ellery is elected, unopposed."]
  expect tab.texts(css("#records tbody tr"))[..2]
    == ["8:10 pm {call}", "8:10 pm Lakeshore seat: Ray Dumont withdrew."]
  expect refusal_of(tab, "Nadine Ellery") == [
    "Nadine Ellery can't withdraw, since Lakeshore seat would have fewer running than it has seats.",
  ]
  run_for(tab, 139)
  rule_by_the_book(tab)
  run_for(tab, 30)
  expect tab.texts(css("#race-1 .votes")) == ["79", "158"]
  expect tab.is_visible("Lakeshore seat, settled at 8:10 pm")
  expect report_of(tab).filter(it => it.contains("settled for Nadine")) == ["  8:10 pm  {call}"]
}

test "someone who has withdrawn stays on the sheets and the returns, and runs in a new count" {
  set_time_limit(120s)
  tab = opened_with(own_at(spring(), 0))
  withdraw(tab, "A")
  expect refusal_of(tab, "A") == ["A withdrew at 8:00 pm, and can't withdraw again."]
  tab.click("Inject")
  run_for(tab, 40)
  tab.click(css("#batch-0"))
  line = tab.texts(css("dialog tbody tr"))[1].words().list()
  expect line[..2] == ["Council", "A"] and line.size == 4 and line[3] == "80"
  tab.click("Close")
  tab.click("Search N1")
  run_for(tab, 45)
  expect tab.is_visible("The count closed at 9:22 pm")
  expect tab.texts(css(".results li")) == ["B", "C"].map(it => "{it} Council, elected at 9:22 pm")
  tab.click("Council")
  expect tab.texts(css("#records tbody tr")).last() == "Total 100 50 50 0 0 100"
  for button in ["Set up", "Begin a new count", "Abandon it"] { tab.click(button) }
  expect tab.count(css(".withdrawn")) == 0 and tab.value(picker) == ""
}

test "a withdrawal that ends a tie is saved, shared, rewound and put back" {
  set_time_limit(120s)
  tied: List<Text> = ["Elected", "Tied", "Tied", "Out"]
  ended: List<Text> = ["Elected", "Withdrawn", "Elected", "Out"]
  tab = opened_with(own_at(spring(), 49))
  other = open_tab("/")
  withdraw(tab, "B")
  expect tab.texts(css(".clock *")) == ["8:49 pm", "Count complete"] and tab.is_focused(picker)
  expect fates(tab) == ended and fates(other) == ended
  tab.reload()
  expect fates(tab) == ended and not tab.is_visible("A tie")
  tab.click("Rewind")
  expect fates(tab) == tied and fates(other) == tied and tab.is_visible("A tie")
  tab.click("Undo rewind")
  expect fates(tab) == ended and fates(other) == ended
}

test "the desk refuses a withdrawal that would take back a call, and says why" {
  tab = opened_with(own_at(spring(votes: [100, 32, 20, 0]), 40))
  expect tab.texts(css(".votes")) == ["80", "28", "15", "0"]
  expect fates(tab) == ["Elected", "", "", "Out"]
  expect refusal_of(tab, "A")
    == ["A is already elected, and can't withdraw. A call is never taken back."]
  expect refusal_of(tab, "B") == [
    "B can't withdraw, since D is out, and would be back in reach of a seat. A call is never taken back.",
  ]

  // Once D has gone too, there's nobody to bring back.
  for name in ["D", "B"] { withdraw(tab, name) }
  expect tab.is_visible("A and C are elected, unopposed.")
}

test "the question pauses the clock and holds the toasts, and Cancel changes nothing" {
  tab = opened_at(107)
  expect tab.is_disabled("Record") and tab.count(css(".toast")) == 1
  tab.type(picker, "Joy Corbin")
  for button in ["1×", "Resume", "Record"] { tab.click(button) }
  saved = stored_text(tab)
  wait(10s)
  expect tab.is_visible("Has Joy Corbin withdrawn?") and tab.count(css(".toast")) == 0
  tab.click("Cancel")
  expect stored_text(tab) == saved and tab.count(css(".toast")) == 1
}

test "the question pauses a clock that another tab runs, so Arden withdraws at 10:00 pm" {
  set_time_limit(120s)
  (first, second) = (opened_at(120), open_tab("/"))
  first.click("Resume")
  ask_about(second, "Marlene Arden")
  wait(5s)
  for tab in [first, second] { expect tab.texts(css(".clock *")) == ["10:00 pm", "Paused"] }
  second.click("Confirm the withdrawal")
  for tab in [first, second] {
    expect tab.texts(css("#records tbody tr"))
      .has("10:00 pm Council Chair: Marlene Arden withdrew.")
  }

  second.close()
  run_for(first, 29)
  rule_by_the_book(first)
  run_for(first, 30)
  expect first.is_visible("The count closed at 10:55 pm")
    and first.is_visible("Tom Belcourt wins by 94 votes.")
}

test "when two tabs withdraw the two who are tied, only the first is recorded" {
  (first, second) = (opened_with(own_at(spring(), 49)), open_tab("/"))
  ask_about(first, "B")
  ask_about(second, "C")
  for tab in [first, second] { tab.click("Confirm the withdrawal") }
  expect fates(second) == ["Elected", "Withdrawn", "Elected", "Out"]
  expect second.is_visible("C is already elected, and can't withdraw. A call is never taken back.")
}

test "a withdrawal doesn't land in a count that another tab began while the question was open" {
  is_heard = each(true, false)
  tab = opened_at(10)
  ask_about(tab, "Ray Dumont")
  new_count = json.encode(Script { setup: Setup { scenario: :clear } })
  store_text(tab, new_count, is_heard: is_heard)
  if not is_heard { tab.click("Confirm the withdrawal") }
  expect tab.count(css("dialog")) == 0 and stored_text(tab) == new_count
  expect tab.value(picker) == ""
}

test "a tab that's behind says that Dumont's withdrawal wasn't recorded, and takes it next time" {
  set_time_limit(120s)
  tab = opened_at(10)
  ask_about(tab, "Ray Dumont")
  newest = json.encode(Script { minute: 20 })
  store_text(tab, newest, is_heard: false)
  tab.click("Confirm the withdrawal")
  expect tab.texts(css(".clock time")) == ["8:20 pm"] and tab.is_visible(not_recorded)
  expect tab.count(css(".withdrawn")) == 0 and stored_text(tab) == newest
  for button in ["Record", "Confirm the withdrawal"] { tab.click(button) }
  expect not tab.is_visible(not_recorded)
  expect tab.texts(css("#records tbody tr"))[0]
    == "8:20 pm Lakeshore seat: settled for Nadine Ellery, unopposed."
}

test "the largest election takes every withdrawal that it can, and fits a phone" {
  set_time_limit(120s)
  var script = own_at(largest(), 100)
  for at in 0..55 { script = with_withdrawal(script, 100, at / 7, at % 7) }
  tab = opened_with(script)
  tab.resize(390, 800)

  // On a phone, the toasts of the first seven races cover the desk until they go.
  wait(6s)

  // Every race has the same names, so this picks by number: the last race's seventh.
  ask_about(tab, "{7 * 12 + 6}")
  expect not tab.overflows_horizontally(css("dialog"))
  tab.click("Confirm the withdrawal")
  expect (tab.count(css(".withdrawn")), tab.count(css(".winner"))) == (56, 40)
  expect tab.texts(css(".verdict")).count(it => it.ends_with("are elected, unopposed.")) == 8
  expect not tab.overflows_horizontally(css("html"))
}
