import ./helpers { chair, frost, garneau, review, river, river_seat, tally, tally_twice, uplands }
import ./ledger { Intake }

// One batch has been counted, and a second is still on the road.
fn one_counted(
  for_frost: Size,
  for_garneau: Size,
  uncounted: Size = 0,
  challenged: Size = 0,
) -> Ledger {
  var ledger = Ledger([
    Intake { district: river, kind: :absentee, ballots: for_frost + for_garneau + challenged },
    Intake { district: river, kind: :local, ballots: uncounted },
    Intake { district: uplands, kind: :local, ballots: 100 },
  ])
  review(edit ledger, 0, challenges: challenged)
  tally_twice(edit ledger, 0, for_frost, for_garneau)
  ledger
}

test "a lead that could only be tied isn't settled, and one more vote settles it" {
  expect standing(one_counted(10, 5, uncounted: 3, challenged: 2), river_seat) == :open
  expect standing(one_counted(11, 5, uncounted: 3, challenged: 2), river_seat) == :settled(frost)
  expect standing(one_counted(5, 11, uncounted: 3, challenged: 2), river_seat) == :settled(garneau)
}

test "rejecting an envelope can settle a seat, but accepting one can't" {
  // Frost leads by 12, with 10 ballots held back and 2 challenged.
  var ledger = Ledger([Intake { district: river, kind: :absentee, ballots: 34 }])
  review(edit ledger, 0, challenges: 2, holds_back: true)
  tally_twice(edit ledger, 0, 17, 5)
  ledger.rule(0, :accept)
  expect standing(ledger, river_seat) == :open
  ledger.rule(1, :reject)
  expect standing(ledger, river_seat) == :settled(frost)
}

test "a halted batch is outstanding at its intake count, whatever its tallies found" {
  var ledger = one_counted(10, 5, uncounted: 5)
  review(edit ledger, 1)
  ledger.record(1, tally(:alder, 4, 0))
  ledger.record(1, tally(:birch, 4, 0))
  expect standing(ledger, river_seat) == :open
}

test "level candidates are tied only once nothing is outstanding" {
  expect standing(one_counted(5, 5, challenged: 1), river_seat) == :open
  expect standing(one_counted(5, 5), river_seat) == :tied
  expect standing(Ledger([]), chair) == :tied
}

test "a race has each runner's votes and ceiling" {
  expect Race(one_counted(5, 8, uncounted: 3, challenged: 1), river_seat).top_two()
    == (
      Runner { candidate: garneau, votes: 8, ceiling: 12 },
      Runner { candidate: frost, votes: 5, ceiling: 9 },
    )
}

test "a level race stays open while an envelope is challenged, which either runner could get" {
  contest = Race(one_counted(5, 5, challenged: 1), river_seat)
  expect (contest.standing, contest.uncounted, contest.challenged) == (Standing.open, 0, 1)
  expect contest.runners.map(runner => runner.ceiling) == [6, 6]
}
