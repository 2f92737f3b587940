import test_tabs { css }
import ../helpers { opened_at, opened_with, own_at, rule_on, run_for }
import ../room/helpers as elections { spring }

with test_tabs

test "a misread vote halts its batch, and a recount adds it once" {
  set_time_limit(120s)
  tab = opened_at(40)
  tab.click("Inject")
  run_for(tab, 2)
  expect tab.texts(css("#halted .tag")) == ["L1"]
  expect tab.texts(css(".halt p"))
    == ["Cedar and Maple disagree on Marlene Arden (36 and 35), Tom Belcourt (26 and 27)."]
  expect tab.is_visible("84 halted") and tab.is_visible("610 of 610 ballots outstanding")
  tab.double_click("Recount L1")
  run_for(tab, 45)
  expect tab.texts(css("#totals .tag")) == ["L1", "R1", "L2"]
  expect tab.texts(css("#race-0 .votes")) == ["89", "66", "39"]
}

test "a mislaid ballot halts tallies that agree, and a search finds it" {
  set_time_limit(120s)
  tab = opened_at(20)
  tab.click("Mislaid ballot")
  tab.click("Inject")
  run_for(tab, 22)
  expect tab.texts(css(".halt p"))
    == ["Both tallies found 83 ballots, but by the intake count there should be 84."]
  tab.click("Search L1")
  expect tab.texts(css("#batch-0 .custody")) == ["Search ends 8:52 pm"]
  expect not tab.is_visible("Recount L1")
  run_for(tab, 57)
  expect tab.texts(css("#totals .tag")) == ["L1", "R1", "L2", "U1"]
}

test "a double click spoils one batch" {
  tab = opened_at(0)
  tab.double_click("Inject")
  expect tab.texts(css("#inject [role=status]"))
    == ["L1 has a miscount in it. You can pick another batch."]
}

test "a chosen batch that's counted meanwhile isn't swapped for another" {
  tab = opened_at(57)
  tab.type("Batch to miscount", "L2 Absentee")
  run_for(tab, 11)
  expect tab.is_disabled("Inject")
  tab.type("Batch to miscount", "U1 Fire Hall")
  tab.click("Double count")
  tab.click("Inject")
  run_for(tab, 14)
  expect tab.texts(css(".halt p"))
    == ["Cedar counted 66 ballots and Maple counted 67. By the intake count there should be 66."]
}

test "a ballot that's mislaid from a tray is a held-back one, and a search finds it" {
  set_time_limit(120s)
  tab = opened_at(149)
  tab.type("Batch to miscount", "U4 Held back")
  tab.click("Mislaid ballot")
  tab.click("Inject")
  rule_on(tab, [1, 3, 5, 7], "Accept")
  rule_on(tab, [2, 4, 6, 8, 10], "Reject")
  rule_on(tab, [9], "Accept")
  run_for(tab, 30)
  expect tab.texts(css(".clock time")) == ["10:55 pm"]
  expect tab.texts(css(".halt p"))
    == ["Both tallies found 10 ballots, but by the intake count there should be 11."]

  // Envelope 9 is for Belcourt and Jourdain, who each have two of the ten that were held back.
  tab.click(css("#batch-12"))
  expect tab.texts(css("dialog tr", showing: "Belcourt")) == ["Tom Belcourt 3 3"]
  expect tab.texts(css("dialog tr", showing: "Jourdain")) == ["Sam Jourdain 3 3"]
  tab.click("Close")
  tab.click("Search U4")
  run_for(tab, 20)
  expect tab.texts(css(".clock *")) == ["11:13 pm", "Count complete"]
  expect tab.texts(css(".votes")).join(" ") == "292 199 105 79 158 99 100 41 86 31"
}

test "a search after a double count finds nothing, and the recount mends it" {
  set_time_limit(120s)
  tab = opened_with(own_at(spring(), 0))
  for button in ["Double count", "Inject"] { tab.click(button) }
  run_for(tab, 40)
  expect tab.texts(css(".clock time, .halt p")) == [
    "8:40 pm",
    "Cedar counted 81 ballots and Maple counted 80. By the intake count there should be 80.",
  ]
  tab.click("Search N1")
  run_for(tab, 10)
  tab.click(css("#batch-0"))
  expect tab.texts(css(".chain li")).has("8:50 pm The search found nothing out of place.")
  tab.click("Close")
  run_for(tab, 40)
  expect tab.is_visible("The count closed at 9:22 pm")
  expect tab.texts(css(".votes")) == ["100", "50", "50", "0"]
  expect tab.texts(css("#summary dd")) == ["1", "1", "0 of 0"]
}
