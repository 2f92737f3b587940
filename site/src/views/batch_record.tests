import test_tabs { css, open_tab, wait }
import ../helpers { opened_at, rule_on }

with test_tabs

test "a record has the batch's counts and custody, and its sheets once both are in" {
  tab = opened_at(66)
  tab.click(css("#batch-2"))
  expect tab.texts(css("dialog dd")) == ["49", "3", "10", "36"] and tab.count(css("dialog td")) == 0
  tab.press("escape")
  tab.click("Next event")
  tab.click(css("#batch-2"))
  expect tab.texts(css("dialog td:nth-child(2)")) == ["36", "16", "11", "9", "8", "27"]
  expect tab.texts(css(".chain time"))
    == ["8:08", "8:08", "8:11", "8:12", "8:20", "8:20", "8:41", "8:50", "8:58", "9:07", "9:07"].map(
      it => "{it} pm"
    )
  expect tab.texts(css(".chain p")) == [
    "It arrived under seal.",
    "Alder signed for it at check-in.",
    "Alder logged an intake count of 49.",
    "Birch signed for it at review.",
    "Birch set aside 3 challenged envelopes.",
    "Birch held back 10 ballots in L5, to go with any accepted envelopes.",
    "Cedar signed for it at the first tally.",
    "Cedar handed in a tally sheet.",
    "Maple signed for it at the second tally.",
    "Maple handed in a tally sheet.",
    "It reconciled, and its 36 ballots joined the totals.",
  ]
}

test "a tray's record says where its ballots came from, and what it was sealed with" {
  tab = opened_at(20)
  rule_on(tab, [1], "Accept")
  rule_on(tab, [2, 3], "Reject")
  tab.click(css("#batch-10"))
  expect tab.texts(css("dialog dd")) == ["11", "0", "11"]
  expect tab.texts(css(".chain p")) == [
    "Birch put 10 ballots from L2 in the clerk's tray.",
    "The clerk sealed the tray, with 10 held-back ballots and 1 accepted envelope.",
    "Alder signed for it at check-in.",
  ]
}

test "a halted batch's record marks the lines that differ" {
  tab = opened_at(41)
  tab.click("Stray ballot")
  tab.click("Inject")
  tab.click("Next event")
  tab.click(css("#batch-0"))
  expect tab.texts(css("dialog th")) == ["Tallied by", "Cedar", "Maple"]
  expect tab.texts(css(".mismatch")) == ["Ballots", "84", "85", "Joy Corbin", "20", "21"]
}

test "a rushed batch goes ahead of those in line, and back when it's no longer rushed" {
  tab = opened_at(45)
  tab.click(css("#batch-5"))
  tab.click("Rush it to the front of each line")
  expect tab.texts(css("#table-first_tally .tag")) == ["L2", "L3", "U1", "R2"]
  tab.click("Rush it to the front of each line")
  expect tab.texts(css("#table-first_tally .tag")) == ["L2", "U1", "R2", "L3"]
}

test "the clock runs on behind a record, which closes if another tab rewinds its batch away" {
  set_time_limit(120s)
  (first, second) = (opened_at(10), open_tab("/"))
  for target in [css("#batch-1"), "Rush it to the front of each line", "Close", "1×", "Resume"] {
    first.click(target)
  }

  wait(15.5s)
  expect second.texts(css(".clock time")) == ["8:25 pm"]
  second.click(css("#batch-10"))
  wait(2s)
  expect second.texts(css(".clock time, dialog h2")) == ["8:27 pm", "L5 Held back"]
  first.click("Rewind")
  wait(5s)
  expect second.count(css("dialog")) == 0
  for tab in [first, second] { expect tab.texts(css(".clock *")) == ["8:10 pm", "Paused"] }
}
