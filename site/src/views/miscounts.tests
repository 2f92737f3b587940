import test_tabs { css }
import ../helpers { opened_at, run_for }

with test_tabs

test "a misread vote halts its batch, and a recount adds it once" {
  set_time_limit(120s)
  tab = opened_at(40)
  tab.click("Inject")
  run_for(tab, 2)
  expect tab.texts(css("#halted .tag")) == ["L1"]
  expect tab.texts(css(".halt p"))
    == ["Cedar and Maple disagree on Marlene Arden (36 and 35), Tom Belcourt (26 and 27)."]
  expect tab.is_visible("84 halted") and tab.is_visible("610 of 610 ballots outstanding")
  tab.double_click("Recount L1")
  run_for(tab, 45)
  expect tab.texts(css("#totals .tag")) == ["L1", "R1", "L2"]
  expect tab.texts(css("#seat-chair .votes")) == ["95", "67", "42"]
}

test "a mislaid ballot halts tallies that agree, and a search finds it" {
  set_time_limit(120s)
  tab = opened_at(20)
  tab.click("Mislaid ballot")
  tab.click("Inject")
  run_for(tab, 22)
  expect tab.texts(css(".halt p"))
    == ["Both tallies found 83 ballots, but by the intake count there should be 84."]
  tab.click("Search L1")
  expect tab.texts(css("#batch-0 .custody")) == ["Search ends 8:52 pm"]
  expect not tab.is_visible("Recount L1")
  run_for(tab, 57)
  expect tab.texts(css("#totals .tag")) == ["L1", "R1", "L2", "U1"]
}

test "a double click spoils one batch" {
  tab = opened_at(0)
  tab.double_click("Inject")
  expect tab.texts(css("#inject [role=status]"))
    == ["L1 has a miscount in it. You can pick another batch."]
}

test "a chosen batch that's counted meanwhile isn't swapped for another" {
  tab = opened_at(57)
  tab.type("Batch to miscount", "L2 Absentee")
  run_for(tab, 11)
  expect tab.is_disabled("Inject")
  tab.type("Batch to miscount", "U1 Fire Hall")
  tab.click("Double count")
  tab.click("Inject")
  run_for(tab, 14)
  expect tab.texts(css(".halt p"))
    == ["Cedar counted 66 ballots and Maple counted 67. By the intake count there should be 66."]
}
