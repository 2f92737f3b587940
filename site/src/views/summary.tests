import test_tabs { BrowserTab, css, open_tab, wait }
import ../helpers {
  opened_at, opened_with, own_at, report_of, rule_by_the_book, rule_on, run_for, with_withdrawal,
}
import ../room/helpers as elections { spring }

with test_tabs

test "ruling by the book turns the River seat, and the summary has the results" {
  set_time_limit(120s)
  tab = opened_at(149)
  rule_by_the_book(tab)
  expect tab.texts(css("#table-check_in .tag")) == ["L5", "R4", "U4"]
  expect tab.texts(css("#table-check_in .ballots")) == ["12", "12", "11"]
  run_for(tab, 30)
  expect tab.texts(css(".clock *")) == ["10:55 pm", "Count complete"]
  expect not tab.is_visible("Resume") and not tab.is_visible("Pause")
  expect tab.texts(css(".votes")).join(" ") == "292 199 105 79 158 99 100 41 86 31"
  expect tab.is_visible("605 counted") and tab.is_visible("5 rejected")
  expect tab.texts(css(".results b"))
    == ["Marlene Arden", "Nadine Ellery", "Wes Garneau", "Dolores Ives"]
  expect tab.is_visible("Lakeshore seat, settled at 9:47 pm")
  expect tab.texts(css("#summary dd")) == ["0", "0", "10 of 10"]
}

test "one wrong ruling ties the seat, and the summary and the report say so" {
  set_time_limit(120s)
  tab = opened_at(149)
  rule_on(tab, [1, 3, 4, 5, 7, 9], "Accept")
  rule_on(tab, [2, 6, 8, 10], "Reject")
  tab.click("Stray ballot")
  tab.click("Inject")
  run_for(tab, 30)
  tab.click("Recount L5")
  run_for(tab, 10)
  expect tab.is_visible("L5 Held back didn't reconcile. It's on your desk.")
  tab.click("Search L5")
  run_for(tab, 20)
  tie = "Lena Frost and Wes Garneau are tied at 100 for one seat, which goes to a runoff election."
  expect tab.texts(css(".seat .badge")) == ["Settled", "Settled", "Tied", "Settled"]
  expect tab.is_visible("River seat: {tie}")
  expect tab.texts(css("#summary dd")) == ["1", "2", "9 of 10"]

  text = report_of(tab).join("\n")
  expect text.contains("River seat: {tie}\n  Lena Frost: 100\n")
  expect text.contains("Envelope 4 was accepted against the rule")
  expect text.contains("11:15 pm  L5: The search found the stray ballot.")
}

test "Rewind reopens a finished count, and takes its summary away" {
  set_time_limit(120s)
  tab = opened_at(149)
  rule_on(tab, [1, 2, 3, 8, 9, 10, 4, 5, 6, 7], "Reject")
  run_for(tab, 30)
  expect tab.is_visible("The count closed at 10:52 pm") and tab.is_visible("600 counted")
  expect tab.is_visible("River seat, settled at 10:48 pm")
  tab.click("Rewind")
  expect tab.count(css("#summary")) == 0 and tab.texts(css("#race-2 .badge")) == ["Open"]
  expect tab.is_enabled("Resume")
}

test "a rush, and taking it off, are in the log, the batch's chain of custody and the report" {
  set_time_limit(120s)
  tab = opened_at(10)
  for minutes in [1, 138] {
    for target in [css("#batch-1"), "Rush it to the front of each line", "Close"] {
      tab.click(target)
    }

    run_for(tab, minutes)
  }

  rushed = "The clerk rushed it to the front of each line."
  unrushed = "The clerk took the rush off."
  tab.type("Search", "rush")
  wait(1s)
  expect tab.texts(css("#records tbody tr")) == ["8:11 pm R1 {unrushed}", "8:10 pm R1 {rushed}"]
  tab.click(css("#batch-1"))
  expect tab.texts(css(".chain li", showing: "rush")) == ["8:10 pm {rushed}", "8:11 pm {unrushed}"]
  tab.click("Close")
  rule_on(tab, [1, 2, 3, 4, 5, 6, 7, 8, 9, 10], "Reject")
  run_for(tab, 23)
  expect report_of(tab).filter(it => it.contains("rush"))
    == ["  8:10 pm  R1: {rushed}", "  8:11 pm  R1: {unrushed}"]
}

test "the summary and the report give each winner with their own time, and each tie" {
  tab = opened_with(own_at(spring(), 49))
  tie = "B and C are tied at 50 for one seat, which goes to a runoff election."
  expect tab.is_visible("The count closed at 8:49 pm")
  expect tab.texts(css(".results li *"))
    == ["A", "Council, elected at 8:40 pm", "A tie", "Council: {tie}"]
  lines = report_of(tab)
  expect lines[..7] == [
    "Spring: a practice count, and not a real result",
    "",
    "Council: A is elected. {tie}",
    "  A: 100, elected at 8:40 pm",
    "  B: 50",
    "  C: 50",
    "  D: 0",
  ]
  expect lines[7..].filter(it => it.contains("Council")) == [
    "  8:40 pm  Council: A is elected, with 20 ballots outstanding.",
    "  8:49 pm  Council: {tie}",
  ]
}

test "a tie that a withdrawal ends is left only in the report's log" {
  tab = opened_with(with_withdrawal(own_at(spring(), 49), 49, 0, 1))
  expect tab.texts(css(".results li *"))
    == ["A", "Council, elected at 8:40 pm", "C", "Council, elected at 8:49 pm"]
  lines = report_of(tab)
  expect lines[2..7] == [
    "Council: A and C are elected.",
    "  A: 100, elected at 8:40 pm",
    "  B: 50, Withdrawn at 8:49 pm",
    "  C: 50, elected at 8:49 pm",
    "  D: 0",
  ]
  expect lines[7..].filter(it => it.contains("Council")) == [
    "  8:40 pm  Council: A is elected, with 20 ballots outstanding.",
    "  8:49 pm  Council: B and C are tied at 50 for one seat, which goes to a runoff election.",
    "  8:49 pm  Council: B withdrew.",
    "  8:49 pm  Council: C is elected, with 0 ballots outstanding. That settles it.",
  ]
}

test "a tie that a withdrawal narrows is shown as it now stands" {
  tab = opened_with(with_withdrawal(own_at(spring(votes: [100, 30, 30, 30]), 49), 49, 0, 3))
  tie = "B and C are tied at 30 for one seat, which goes to a runoff election."
  expect tab.texts(css(".verdict")) == ["A is elected. {tie}"]
  expect tab.texts(css(".results li *"))[2..] == ["A tie", "Council: {tie}"]
  lines = report_of(tab)
  expect lines[2] == "Council: A is elected. {tie}" and lines[6] == "  D: 30, Withdrawn at 8:49 pm"
  expect lines[lines.size - 2..] == ["  8:49 pm  Council: D withdrew.", "  8:49 pm  Council: {tie}"]
}

// Begins a count with whatever Set up has, and pauses it where it waits for the clerk.
fn begin_and_pause_at_the_envelopes(tab: BrowserTab) {
  for button in ["Begin a new count", "10×", "Start"] { tab.click(button) }
  wait(20s)
  expect tab.texts(css(".clock *")) == ["10:29 pm", "Waiting for you"]
  tab.click("Pause")
}

test "with envelopes due by noon, three are accepted, and Garneau wins by one vote" {
  set_time_limit(120s)
  tab = open_tab("/")
  tab.click("Set up")
  tab.type("Absentee envelopes are due by", "noon")
  begin_and_pause_at_the_envelopes(tab)
  for number in 1..=10 {
    rule_on(tab, [number], if number is 3 | 5 | 7 { "Accept" } else { "Reject" })
  }

  run_for(tab, 30)
  expect tab.is_visible("The count closed at 10:54 pm")
  expect tab.is_visible("603 counted") and tab.is_visible("7 rejected")
  expect tab.texts(css("#summary dd")) == ["0", "0", "10 of 10"]
  expect tab.texts(css("#race-0 .votes")) == ["292", "197", "105"]
  expect tab.texts(css("#race-2 :is(.name, .votes)")) == ["Lena Frost", "99", "Wes Garneau", "100"]
}

test "the dead heat goes to the board's tiebreak, and the card names those who are tied" {
  set_time_limit(120s)
  tab = open_tab("/")
  for button in ["Set up", "A dead heat"] { tab.click(button) }
  tab.type("A tie is broken by", "a drawing of lots")
  begin_and_pause_at_the_envelopes(tab)
  for number in 1..=10 {
    rule_on(tab, [number], if number % 2 == 1 { "Accept" } else { "Reject" })
  }

  run_for(tab, 30)
  expect tab.is_visible("The count closed at 10:55 pm")
  expect tab.texts(css("#race-0 .beaten")) == ["Joy Corbin Out 102 final"]
  expect tab.texts(css("#race-0 .verdict")) == [
    "Marlene Arden and Tom Belcourt are tied at 248 for one seat, which goes to a drawing of lots.",
  ]
  expect tab.texts(css("#records tbody tr")).has("10:55 pm Council Chair: tied.")
}
