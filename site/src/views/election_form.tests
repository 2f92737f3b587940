import test_tabs { BrowserTab, css, open_tab, role }
import ../helpers {
  opened_at, opened_with, own_at, rule_by_the_book, run_for, saved_in, store_script,
}
import ../room/helpers as elections { largest, spring, spring_with_south }
import ../room/plan { BoxPlan, Plan }
import ../room/script { Script }

with test_tabs

fn open_form(tab: BrowserTab) {
  tab.click("Set up")
  tab.click("Our own election")
}

fn fill(tab: BrowserTab, row: Str, entries: [(Text, Text)]) {
  for (label, text) in entries { tab.type("{label} of {row}", text) }
}

test "the form opens with Tamarack Narrows, which can be made into Spring" {
  set_time_limit(120s)
  tab = opened_at(0)
  open_form(tab)
  expect [
    "Name of district 3",
    "Name of candidate 2 in race 3",
    "Votes of candidate 2 in race 3",
    "Arrival of box 10",
    "Unchallenged of box 5",
    "Challenged of box 5",
  ].map(it => tab.value(it)) == ["Uplands", "Wes Garneau", "", "9:20 pm", "60", "4"]
  for (row, times) in [("district 2", 2), ("race 2", 3), ("box 3", 8)] {
    for _ in 0..times { tab.click("Remove {row}") }
  }

  tab.type("Title of the election", " Spring ")
  fill(tab, "district 1", [("Name", "North"), ("Letter", "N")])
  fill(tab, "race 1", [("Name", "Council"), ("Seats", "2")])
  tab.click("Add a candidate to race 1")
  expect tab.is_focused("Name of candidate 4 in race 1")
  for at, (name, votes) in [("A", "100"), ("B", "50"), ("C", "50"), ("D", "0")] {
    fill(tab, "candidate {at + 1} in race 1", [("Name", name), ("Votes", votes)])
  }

  fill(tab, "box 1", [("Place", "Hall"), ("Ballots", "80")])
  fill(tab, "box 2", [("Place", "School"), ("Ballots", "20"), ("Arrival", "8:30")])

  // That box was River's.
  tab.click("Begin a new count")
  expect tab.texts(css(".field-error")) == ["Choose its district."]
  tab.type("District of box 2", "North")
  tab.click("Begin a new count")
  expect saved_in(tab).setup.own == spring() and tab.texts(css("h1")) == ["Spring"]
}

test "a district, a race and an absentee box can be added" {
  set_time_limit(120s)
  tab = opened_with(own_at(spring(), 0))
  open_form(tab)
  for button in ["Add a district", "Add a race", "Add a box"] { tab.click(button) }
  fill(tab, "district 2", [("Name", "South"), ("Letter", "S")])
  tab.type("Voters of race 1", "North")
  fill(tab, "race 2", [("Name", "South seat"), ("Voters", "South")])
  fill(tab, "candidate 1 in race 2", [("Name", "E"), ("Votes", "25")])
  fill(tab, "candidate 2 in race 2", [("Name", "F"), ("Votes", "0")])
  fill(tab, "box 3", [
    ("Place", "Mail"), ("District", "South"), ("Arrival", "9:00 pm"), ("Kind", "Absentee"),
    ("Unchallenged", "25"), ("Challenged", "5"),
  ])
  tab.click("Begin a new count")
  expect saved_in(tab).setup.own == spring_with_south(5)
}

test "a mistake is shown beside its entry, keeps what was typed and leaves the count alone" {
  set_time_limit(120s)
  running = own_at(spring(), 20)
  tab = opened_with(running)
  open_form(tab)
  mistakes: List<(Text, Text, Text)> = [
    ("Seats of race 1", "4", "A race needs more candidates than seats."),
    ("Votes of candidate 1 in race 1", "101", "The race has only 100 unchallenged ballots."),
    ("Votes of candidate 4 in race 1", "", "Give every candidate's votes, or nobody's."),
    ("Name of candidate 4 in race 1", " a ", "That name is already used above."),
    ("Ballots of box 2", "9", "A local box has 10 to 300 ballots."),
  ]
  for (field, text, problem) in mistakes {
    before = tab.value(field)
    tab.type(field, text)
    tab.click("Begin a new count")
    expect tab.texts(css(".field-error")) == [problem] and tab.is_focused(field)
    expect tab.texts(css("[aria-label='{field}'][aria-invalid=true] + .field-error")) == [problem]
    expect tab.value(field) == text and not tab.is_visible("Abandon it")
    tab.type(field, before)
  }

  tab.type("Votes of candidate 2 in race 1", "51")
  tab.click("Add a district")
  fill(tab, "district 2", [("Name", "South"), ("Letter", "S")])
  tab.click("Begin a new count")
  expect tab.texts(css(".line > .field-error, .race fieldset > .field-error")) == [
    "This district needs a box.",
    "The votes add up to 201, but 100 unchallenged ballots have at most 200 for 2 seats.",
  ]
  expect saved_in(tab) == running
}

test "votes can be typed with commas, as the page writes them" {
  set_time_limit(120s)
  box = BoxPlan { place: "Hall", district: 0, kind: :local, ballots: 300, arrives: 1 }
  tab = opened_with(own_at(Plan { ..spring(), boxes: List.filled(4, box) }, 0))
  open_form(tab)
  for at, votes in ["1,200", "700", "500", "0"] {
    tab.type("Votes of candidate {at + 1} in race 1", votes)
  }

  not_a_number = "Enter a whole number, from 0 up."
  for (votes, problem) in [
    ("1,201", "The race has only 1200 unchallenged ballots."),
    ("12,00", not_a_number),
    ("1,20", not_a_number),
    (",200", not_a_number),
  ] {
    tab.type("Votes of candidate 1 in race 1", votes)
    tab.click("Begin a new count")
    expect tab.texts(css(".field-error")) == [problem]
  }

  tab.type("Votes of candidate 1 in race 1", "1,200")
  tab.click("Begin a new count")
  store_script(tab, Script { ..saved_in(tab), minute: 300 })
  expect tab.is_visible("The count closed at 12:33 am")
  expect tab.texts(css(".winner .name")) == ["A", "B"]
    and tab.texts(css(".votes")) == ["1,200", "700", "500", "0"]
}

test "an arrival can be typed as an hour with pm" {
  set_time_limit(120s)
  tab = opened_with(own_at(spring(), 0))
  open_form(tab)
  for time in ["8 pm", "12 pm", "9 am", "9"] {
    tab.type("Arrival of box 2", time)
    tab.click("Begin a new count")
    expect tab.texts(css(".field-error")) == ["Enter a time from 8:01 to 11:59 pm."]
  }

  tab.click("Cancel")
  for time in ["9 pm", "9pm", "9 PM"] {
    store_script(tab, own_at(spring(), 0))
    open_form(tab)
    tab.type("Arrival of box 2", time)
    tab.click("Begin a new count")
    expect tab.texts(css("#batch-1 :is(.tag, .custody)")) == ["N2", "Due 9:00 pm"]
  }

  run_for(tab, 80)
  expect tab.is_visible("The count closed at 9:19 pm")
}

fn click_outside(tab: BrowserTab) {
  tab.point_at(css("dialog"), -100.0, 300.0)
  tab.pointer_down()
  tab.pointer_up()
}

test "a click outside keeps the form, and Escape drops what was typed" {
  tab = opened_at(0)
  tab.resize(1280, 800)
  tab.click("Set up")
  click_outside(tab)
  expect tab.count(css("dialog")) == 0
  open_form(tab)
  tab.type("Title of the election", "Spring")
  click_outside(tab)
  expect tab.value("Title of the election") == "Spring"
  tab.press("escape")
  open_form(tab)
  expect tab.value("Title of the election") == "Tamarack Narrows Nation"
}

fn returns_in(tab: BrowserTab) -> List<Text> {
  expect tab.is_visible("Count complete")
  tab.click(role(:tab, "Council"))
  tab.texts(css("#records tbody tr"))
}

test "drawn votes stay as they were dealt, and the election outlasts another evening" {
  set_time_limit(180s)
  tab = opened_with(own_at(spring(), 0))
  open_form(tab)
  for number in 1..=4 { tab.type("Votes of candidate {number} in race 1", "") }
  tab.click("Begin a new count")
  run_for(tab, 45)
  for target in [css("#batch-1"), "Rush it to the front of each line", "Close"] {
    tab.click(target)
  }

  run_for(tab, 4)
  returns = returns_in(tab)
  expect returns.size == 3
  tab.reload()
  expect returns_in(tab) == returns
  second = open_tab("/")
  expect returns_in(second) == returns
  second.close()
  tab.click("Rewind")
  expect tab.texts(css(".clock time")) == ["8:45 pm"]
  run_for(tab, 4)
  expect returns_in(tab) == returns

  for button in ["Set up", "Down to the envelopes", "Begin a new count", "Abandon it"] {
    tab.click(button)
  }

  store_script(tab, Script { ..saved_in(tab), minute: 149 })
  rule_by_the_book(tab)
  run_for(tab, 26)
  expect tab.is_visible("The count closed at 10:55 pm")
    and tab.texts(css("#race-2 .votes")) == ["99", "100"]
  tab.reload()
  open_form(tab)
  expect tab.value("Title of the election") == "Spring" and tab.value("Place of box 2") == "School"
}

// Begins Spring, and then Fall while a second tab's Set up still has Spring.
fn fall_behind_a_form() -> (BrowserTab, BrowserTab) {
  (first, second) = (opened_with(own_at(spring(), 0)), open_tab("/"))
  for tab in [second, first] { tab.click("Set up") }
  first.type("Title of the election", "Fall")
  first.click("Begin a new count")
  expect first.count(css("dialog")) == 0
  (first, second)
}

test "a form that has Spring asks before it replaces Fall" {
  set_time_limit(120s)
  (first, second) = fall_behind_a_form()
  second.click("Begin a new count")
  expect second.texts(css("dialog.confirm h2")) == ["Replace the election “Fall”?"]
  second.click("Keep it")
  for tab in [first, second] { expect tab.texts(css("h1")) == ["Fall"] }
  expect second.value("Title of the election") == "Spring"
  for button in ["Begin a new count", "Replace it"] { second.click(button) }
  for tab in [first, second] { expect tab.texts(css("h1")) == ["Spring"] }
}

test "another evening is begun from that form with no question, and Fall is kept" {
  set_time_limit(120s)
  (_, second) = fall_behind_a_form()
  for button in ["Down to the envelopes", "Begin a new count"] { second.click(button) }
  expect second.count(css("dialog")) == 0 and second.texts(css("h1")) == ["Ballot Count Rehearsal"]
  open_form(second)
  expect second.value("Title of the election") == "Fall"
}

test "the largest form fits a phone, and has no room for another row" {
  set_time_limit(120s)
  tab = opened_with(own_at(largest(), 0))
  tab.resize(390, 800)
  tab.click("Set up")
  expect ["district", "race", "candidate to race 8", "box"].all(it => tab.is_disabled("Add a {it}"))
  tab.type("Challenged of box 1", "21")
  tab.click("Begin a new count")
  expect tab.is_visible("It can have 0 to 20 challenged envelopes.")
  expect not tab.overflows_horizontally(css("html"))
    and not tab.overflows_horizontally(css("dialog"))
}

test "random clicks and typing in the form break nothing" {
  set_time_limit(120s)
  tab = opened_with(own_at(spring_with_south(5), 81))
  open_form(tab)
  tab.run_random_steps(60)
}

test "the form counts its problems, focuses the first, and counts again as they're mended" {
  set_time_limit(120s)
  tab = opened_with(own_at(spring(), 0))
  open_form(tab)
  tab.type("Title of the election", "")
  tab.type("Letter of district 1", "n")
  tab.type("Seats of race 1", "6")
  tab.click("Begin a new count")
  expect tab.texts(css(".field-error"))
    == ["Enter 1 to 40 characters.", "Enter one capital letter.", "A race fills 1 to 5 seats."]
  expect tab.is_focused("Title of the election")
  expect tab.is_visible("Nothing has begun. Mend the 3 problems marked above.")
  tab.type("Title of the election", "Spring")
  expect tab.is_visible("Nothing has begun. Mend the 2 problems marked above.")
}
