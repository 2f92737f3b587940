import test_tabs { css, open_tab, role, wait }
import ./helpers { opened_at, opened_with, own_at, run_for, store_script, store_text }
import ./room/helpers as elections { largest }
import ./room/script { Decision, Script }

with test_tabs

test "the clock runs at the chosen speed, and stays put while it's paused" {
  set_time_limit(120s)
  tab = open_tab("/")
  wait(5s)
  expect tab.texts(css(".clock *")) == ["8:00 pm", "Polls closed"]
  tab.click("Start")
  wait(2100ms)
  expect tab.texts(css(".clock *")) == ["8:06 pm", "Counting"]
  tab.click("10×")
  wait(1050ms)
  tab.click("Pause")
  wait(5s)
  expect tab.texts(css(".clock *")) == ["8:16 pm", "Paused"]
}

test "a step goes to the next event, and the clock holds when only the clerk can act" {
  tab = opened_at(141)
  tab.click("Next event")
  run_for(tab, 10)
  expect tab.texts(css(".clock *")) == ["10:29 pm", "Waiting for you"]
  expect tab.is_disabled("Next event")
}

test "the evening outlasts a reload, and only one tab runs its clock" {
  set_time_limit(120s)
  (first, second) = (open_tab("/"), open_tab("/"))
  first.click("Start")
  wait(1100ms)
  second.click("1×")
  second.click("Resume")
  wait(10.5s)
  expect first.texts(css(".clock *")) == ["8:13 pm", "Paused"]
  second.reload()
  expect second.texts(css(".clock *")) == ["8:13 pm", "Paused"]
}

test "the evening runs when storage is full" {
  tab = open_tab("/")
  tab.set_storage_full(true)
  run_for(tab, 10)
  expect tab.texts(css(".clock time")) == ["8:10 pm"]
}

test "saved text that can't be read gives a fresh evening" {
  tab = opened_at(50)
  store_text(tab, "not a script")
  tab.reload()
  run_for(tab, 2)
  expect tab.texts(css(".clock time")) == ["8:02 pm"]
}

test "the desk says that a save was cut short, until it's replaced" {
  notice = "The saved count couldn't be read. Going on will replace it."
  tab = open_tab("/")
  expect not tab.is_visible(notice)
  store_text(tab, `{"minute": 100, "decisions": [{"minute": 3`)
  for _ in 0..2 {
    tab.reload()
    expect tab.texts(css(".clock time")) == ["8:00 pm"] and tab.is_visible(notice)
  }

  tab.click("Next event")
  expect tab.texts(css(".clock time")) == ["8:01 pm"] and not tab.is_visible(notice)
}

test "the page fits a phone, a tablet and a small laptop" {
  tab = opened_at(110)
  for width in [360, 768, 1024, 1280] {
    tab.resize(width, 800)
    expect not tab.overflows_horizontally(css("html"))
  }
}

test "random clicks in mid-count break nothing" {
  set_time_limit(120s)
  opened_at(each(40, 140)).run_random_steps(50)
}

test "the largest election is counted in full, and fits a phone" {
  set_time_limit(120s)
  tab = opened_with(own_at(largest(), 0))
  tab.resize(390, 800)
  expect tab.texts(css("h1")) == [largest().title]
    and tab.is_visible("6,120 of 6,120 ballots outstanding")
  expect not tab.overflows_horizontally(css("html"))

  decisions = List.filled_by(120, at => Decision { minute: 200, order: :rule(at, :reject) })
  store_script(tab, Script { ..own_at(largest(), 2000), decisions })
  expect tab.is_visible("Count complete")
    and tab.is_visible("6,000 counted")
    and tab.is_visible("120 rejected")
  expect not tab.overflows_horizontally(css("html"))

  // There are 20 boxes, 6 trays and the total, and then the ballots and 96 candidates.
  tab.press_in(role(:tab, largest().races[7].name), "enter")
  expect tab.count(css("#records tbody tr")) == 27
  expect not tab.overflows_horizontally(css("html"))
  tab.press_in(css("#batch-0"), "enter")
  expect tab.count(css("dialog tbody tr")) == 97 and not tab.overflows_horizontally(css("dialog"))
  expect tab.bounding_box(css("dialog table")).width < 390.0
}
