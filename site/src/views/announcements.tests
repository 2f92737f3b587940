import test_tabs { BrowserTab, css, wait }
import ../helpers {
  not_recorded, opened_at, opened_with, own_at, picker, rule_on, run_for, store_script,
  with_withdrawal,
}
import ../room/helpers as elections { largest, spring }
import ../room/script { Decision, Script }

with test_tabs

test "a settled seat is announced once, and not again after a reload" {
  tab = opened_at(106)
  tab.click("Next event")
  expect tab.has_text(css(".toast"), "Lakeshore seat: settled for Nadine Ellery")
  wait(6s)
  tab.click("Next event")
  expect tab.count(css(".toast")) == 0
  tab.reload()
  expect tab.count(css(".toast")) == 0
}

test "a seat that Rewind reopens is no longer announced as settled" {
  tab = opened_at(149)
  tab.reload()
  rule_on(tab, [4, 5, 6, 7], "Reject")
  run_for(tab, 15)
  expect tab.has_text(css(".toast"), "River seat: settled for Lena Frost")
  tab.click("Rewind")
  expect tab.texts(css("#race-2 .badge")) == ["Open"]
  expect tab.texts(css(".toast")) == []
}

// Three seats are settled, River once the last of these rulings has let its tray be counted, and U3
// is halted.
fn eventful_evening() -> Script {
  var decisions: List<Decision> = [Decision { minute: 100, order: :inject(9, :stray) }]
  for at in 0..7 {
    decisions.push(Decision { minute: 100 + at * 8, order: :rule(at, :reject) })
  }

  Script { decisions, minute: 175 }
}

// How a toast could truthfully begin, going by the seats' cards and the clerk's desk.
fn true_news(tab: BrowserTab) -> List<Text> {
  var news = tab.texts(css(".halt h3")).map(it => it.replace("is halted", "didn't reconcile"))
  for number, title in tab.texts(css(".seat h3")) {
    card = "#race-{number}"
    if tab.texts(css("{card} .badge")) == ["Tied"] { news.push("{title}: tied") }
    for name in tab.texts(css("{card} .winner .name")) { news.push("{title}: settled for {name}") }
  }

  news
}

table Press | buttons: List<Text> {
  rewind    | ["Rewind"]
  step      | ["Next event"]
  recount   | ["Recount U3"]
  new_count | ["Set up", "Begin a new count", "Abandon it"]
}

test "whatever is pressed, every toast agrees with the seats' cards and the desk" {
  set_time_limit(120s)
  presses = [Press.all[each(0..4)], Press.all[each(0..4)]]
  tab = opened_with(eventful_evening())
  expect tab.count(css(".toast")) == 4
  for button in presses.flat_map(press => press.buttons) {
    if tab.is_visible(button) and tab.is_enabled(button) { tab.click(button) }
    news = true_news(tab)
    expect tab.texts(css(".toast")).filter(toast => not news.any(it => toast.starts_with(it))) == []
  }
}

test "a toast's button brings its seat or its halted batch into view" {
  (news, place) = each(("River seat", "#race-2"), ("U3", ".halt"))
  tab = opened_with(eventful_evening())
  tab.resize(390, 600)
  tab.focus("Search")
  expect tab.bounding_box(css(place)).y < 0.0
  position = tab.texts(css(".toast")).find_where(it => it.starts_with(news)) else panic("no toast")
  tab.click(css(".toast:nth-child({position + 1}) button", text: "Show"))
  wait(1s)
  expect 0.0 <= tab.bounding_box(css(place)).y < 600.0
}

fn covers_a_dialog(tab: BrowserTab) -> Bool {
  if not tab.is_visible(css(".toast")) or tab.count(css("dialog")) == 0 { return false }
  dialogs = tab.bounding_boxes(css("dialog"))
  tab.bounding_boxes(css(".toast")).any(toast => dialogs.any(it => it.overlaps(toast)))
}

test "three toasts leave Set up clear on a small laptop" {
  tab = opened_at(149)
  tab.resize(1366, 800)
  expect tab.count(css(".toast")) == 3
  tab.click("Set up")
  expect not covers_a_dialog(tab)
}

test "no toast covers any dialog, at any size, and its news is told once that has closed" {
  set_time_limit(120s)
  (width, height) = each((1366, 800), (1024, 600), (390, 700))
  visits: List<(List<Text>, List<Text>)> = [
    (["Set up"], ["Cancel"]),
    (["Set up", "Begin a new count"], ["Keep it", "Cancel"]),
    ([css("#batch-2")], ["Close"]),
  ]
  (to_open, to_close) = visits[each(0..3)]

  // One seat is announced before the dialog opens, and two more while it's open.
  tab = opened_at(148)
  tab.resize(width, height)
  expect tab.count(css(".toast")) == 1
  for target in to_open { tab.press_in(target, "enter") }
  expect not covers_a_dialog(tab)
  store_script(tab, Script { minute: 149 })
  expect not covers_a_dialog(tab)
  wait(10s)
  for target in to_close { tab.click(target) }
  expect tab.count(css(".toast")) == 3

  // A toast stays for as long as the pointer is on it, and Cancel was where one now is.
  tab.hover(css("h1"))
  wait(6s)
  for target in to_open + to_close { tab.click(target) }
  expect tab.count(css(".toast")) == 0
}

// Pointing at it fails if anything else is in the way.
fn expect_notice_in_sight(tab: BrowserTab, width: Int, height: Int) {
  notice = css(".toast", showing: not_recorded)
  box = tab.bounding_box(notice)
  expect 0.0 <= box.x and box.x + box.width <= F64(width)
  expect 0.0 <= box.y and box.y + box.height <= F64(height)
  tab.point_at(notice, box.width / 2.0, box.height / 2.0)
  expect tab.bounding_box(notice) == box and not covers_a_dialog(tab)
  expect tab.count(css("dialog")) > 0 or not box.overlaps(tab.bounding_box(css(".transport")))
}

test "the notice of a dropped press is in sight with any dialog, at any size, and covers none" {
  set_time_limit(120s)
  (width, height) = each((1366, 800), (1024, 600), (320, 700))
  tab = opened_at(10)
  tab.resize(width, height)
  tab.type(picker, "Ray Dumont")
  store_script(tab, Script { minute: 20 }, is_heard: false)
  for target in [
    "Inject", "Record", "Cancel", css("#batch-0"), "Close", "Set up", "Our own election",
    "Begin a new count", "Keep it", "Cancel",
  ] {
    if target == "Our own election" { tab.click(target) } else { tab.press_in(target, "enter") }
    wait(1s)
    expect_notice_in_sight(tab, width, height)
  }
}

test "that notice isn't lost among the news that the tab had missed" {
  set_time_limit(120s)
  var script = own_at(largest(), 0)
  tab = opened_with(script)
  tab.resize(320, 700)
  for at in 0..56 { script = with_withdrawal(script, 0, at / 7, at % 7) }
  store_script(tab, script, is_heard: false)
  tab.click("Inject")
  wait(1s)
  expect tab.count(css(".toast")) == 9
  expect_notice_in_sight(tab, 320, 700)
}

test "each winner of a race for two seats is announced once, when elected" {
  tab = opened_with(own_at(spring(votes: [100, 51, 49, 0]), 39))
  tab.click("Next event")
  expect tab.count(css(".toast")) == 1
  expect tab.has_text(css(".toast"), "Council: A is elected, with 20 ballots outstanding.")
  wait(6s)
  run_for(tab, 9)
  expect tab.count(css(".toast")) == 1
  expect tab.has_text(
    css(".toast"),
    "Council: B is elected, with 0 ballots outstanding. That settles it.",
  )
}

test "a tie's toast gives way to each narrower tie, and then to its winner" {
  var script = own_at(spring(votes: [100, 20, 20, 20, 20, 0]), 40)
  tab = opened_with(script)
  wait(6s)
  script.minute = 49
  seat = "are tied at 20 for one seat"
  for (place, news) in [
    (5, "B, C, D and E {seat}"),
    (4, "B, C and D {seat}"),
    (3, "B and C {seat}"),
    (1, "C is elected"),
  ] {
    script = with_withdrawal(script, 49, 0, place)
    store_script(tab, script)
    expect tab.count(css(".toast")) == 1 and tab.has_text(css(".toast"), "Council: {news}")
  }
}
