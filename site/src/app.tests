import test_tabs { BrowserTab, css, open_tab, role, wait }
import ./helpers { opened_at, opened_with, own_at, report_of, run_for, store_script, store_text }
import ./room/helpers as elections { largest }
import ./room/script { Decision, Script }

with test_tabs

test "the clock runs at the chosen speed, and stays put while it's paused" {
  set_time_limit(120s)
  tab = open_tab("/")
  wait(5s)
  expect tab.texts(css(".clock *")) == ["8:00 pm", "Polls closed"]
  tab.click("Start")
  wait(2100ms)
  expect tab.texts(css(".clock *")) == ["8:06 pm", "Counting"]
  tab.click("10×")
  wait(1050ms)
  tab.click("Pause")
  wait(5s)
  expect tab.texts(css(".clock *")) == ["8:16 pm", "Paused"]
}

test "a step goes to the next event, and the clock holds when only the clerk can act" {
  tab = opened_at(141)
  tab.click("Next event")
  run_for(tab, 10)
  expect tab.texts(css(".clock *")) == ["10:29 pm", "Waiting for you"]
  expect tab.is_disabled("Next event")
}

// Follows the example in README.md at the opening speed, and takes five seconds over each envelope.
fn rehearse_the_example(pauses: Bool) -> BrowserTab {
  tab = open_tab("/")
  tab.click("Start")
  wait(1m)
  expect tab.texts(css(".clock *")) == ["10:29 pm", "Waiting for you"]
  expect tab.texts(css(".seat .badge")) == ["Settled", "Settled", "Open", "Settled"]
  if pauses { tab.click("Pause") }
  for number in 1..=10 {
    wait(5s)
    tab.click(if number % 2 == 1 { "Accept" } else { "Reject" })
    if number < 10 { tab.click("Next envelope") }
  }

  if pauses { tab.click("Resume") }
  wait(10s)
  expect tab.is_visible("605 counted") and tab.is_visible("5 rejected")
  expect tab.texts(css(".votes")).join(" ") == "292 199 105 79 158 99 100 41 86 31"
  tab
}

test "the example in README.md runs as it's shown" {
  set_time_limit(120s)
  tab = rehearse_the_example(true)
  expect tab.is_visible("The count closed at 10:55 pm") and tab.is_visible("10 of 10")
  expect report_of(tab)[..6] == [
    "Tamarack Narrows Nation: a practice count, and not a real result",
    "",
    "Council Chair: Marlene Arden wins by 93 votes.",
    "  Marlene Arden: 292, elected at 10:29 pm",
    "  Tom Belcourt: 199",
    "  Joy Corbin: 105",
  ]
  expect tab.downloads()[0].name == "rehearsal-report.txt"
}

test "without the Pause, the trays move on while the clerk reads, and the count closes later" {
  set_time_limit(120s)
  expect rehearse_the_example(false).texts(css(".clock *")) == ["11:18 pm", "Count complete"]
}

test "the evening outlasts a reload, and only one tab runs its clock" {
  set_time_limit(120s)
  (first, second) = (open_tab("/"), open_tab("/"))
  first.click("Start")
  wait(1100ms)
  second.click("1×")
  second.click("Resume")
  wait(10.5s)
  expect first.texts(css(".clock *")) == ["8:13 pm", "Paused"]
  second.reload()
  expect second.texts(css(".clock *")) == ["8:13 pm", "Paused"]
}

test "the evening runs when storage is full" {
  tab = open_tab("/")
  tab.set_storage_full(true)
  run_for(tab, 10)
  expect tab.texts(css(".clock time")) == ["8:10 pm"]
}

test "saved text that can't be read gives a fresh evening" {
  tab = opened_at(50)
  store_text(tab, "not a script")
  tab.reload()
  run_for(tab, 2)
  expect tab.texts(css(".clock time")) == ["8:02 pm"]
}

test "the desk says that a save was cut short, until it's replaced" {
  notice = "The saved count couldn't be read. Going on will replace it."
  tab = open_tab("/")
  expect not tab.is_visible(notice)
  store_text(tab, `{"minute": 100, "decisions": [{"minute": 3`)
  for _ in 0..2 {
    tab.reload()
    expect tab.texts(css(".clock time")) == ["8:00 pm"] and tab.is_visible(notice)
  }

  tab.click("Next event")
  expect tab.texts(css(".clock time")) == ["8:01 pm"] and not tab.is_visible(notice)
}

test "the page fits a phone, a tablet and a small laptop" {
  tab = opened_at(110)
  for width in [360, 768, 1024, 1280] {
    tab.resize(width, 800)
    expect not tab.overflows_horizontally(css("html"))
  }
}

test "random clicks in mid-count break nothing" {
  set_time_limit(120s)
  opened_at(each(40, 140)).run_random_steps(50)
}

test "the largest election is counted in full, and fits a phone" {
  set_time_limit(120s)
  tab = opened_with(own_at(largest(), 0))
  tab.resize(390, 800)
  expect tab.texts(css("h1")) == [largest().title]
    and tab.is_visible("6,120 of 6,120 ballots outstanding")
  expect not tab.overflows_horizontally(css("html"))

  decisions = List.filled_by(120, at => Decision { minute: 200, order: :rule(at, :reject) })
  store_script(tab, Script { ..own_at(largest(), 2000), decisions })
  expect tab.is_visible("Count complete")
    and tab.is_visible("6,000 counted")
    and tab.is_visible("120 rejected")
  expect not tab.overflows_horizontally(css("html"))

  // There are 20 boxes, 6 trays and the total, and then the ballots and 96 candidates.
  tab.press_in(role(:tab, largest().races[7].name), "enter")
  expect tab.count(css("#records tbody tr")) == 27
  expect not tab.overflows_horizontally(css("html"))
  tab.press_in(css("#batch-0"), "enter")
  expect tab.count(css("dialog tbody tr")) == 97 and not tab.overflows_horizontally(css("dialog"))
  expect tab.bounding_box(css("dialog table")).width < 390.0
}
