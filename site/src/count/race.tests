import ./election { SeatCount }
import ./helpers {
  Few, Field, chair, council, fates_in, frost, garneau, ledger_with, outcome, review, river,
  river_seat, tally, tally_twice, uplands,
}
import ./ledger { Intake }

// One batch has been counted, and a second is still on the road.
fn one_counted(
  for_frost: Size,
  for_garneau: Size,
  uncounted: Size = 0,
  challenged: Size = 0,
) -> Ledger {
  var ledger = Ledger([
    Intake { district: river, kind: :absentee, ballots: for_frost + for_garneau + challenged },
    Intake { district: river, kind: :local, ballots: uncounted },
    Intake { district: uplands, kind: :local, ballots: 100 },
  ])
  review(edit ledger, 0, challenges: challenged)
  tally_twice(edit ledger, 0, for_frost, for_garneau)
  ledger
}

fn standing(ledger: Ledger, office: Office) -> Standing { Race(ledger, office).standing }

fn settled_for(ledger: Ledger) -> List<Candidate> {
  expect standing(ledger, river_seat) == :settled
  Race(ledger, river_seat).who_is(:elected)
}

test "a lead that could only be tied isn't settled, and one more vote settles it" {
  expect standing(one_counted(10, 5, uncounted: 3, challenged: 2), river_seat) == :open
  expect settled_for(one_counted(11, 5, uncounted: 3, challenged: 2)) == [frost]
  expect settled_for(one_counted(5, 11, uncounted: 3, challenged: 2)) == [garneau]
}

test "rejecting an envelope can settle a seat, but accepting one can't" {
  // Frost leads by 12, with 10 ballots held back and 2 challenged.
  var ledger = Ledger([Intake { district: river, kind: :absentee, ballots: 34 }])
  review(edit ledger, 0, challenges: 2, holds_back: true)
  tally_twice(edit ledger, 0, 17, 5)
  ledger.rule(0, :accept)
  expect standing(ledger, river_seat) == :open
  ledger.rule(1, :reject)
  expect settled_for(ledger) == [frost]
}

test "a halted batch is outstanding at its intake count, whatever its tallies found" {
  var ledger = one_counted(10, 5, uncounted: 5)
  review(edit ledger, 1)
  ledger.record(1, tally(:alder, 4, 0))
  ledger.record(1, tally(:birch, 4, 0))
  expect standing(ledger, river_seat) == :open
}

test "level candidates are tied only once nothing is outstanding" {
  expect standing(one_counted(5, 5, challenged: 1), river_seat) == :open
  expect standing(one_counted(5, 5), river_seat) == :tied
  expect standing(Ledger([]), chair) == :tied
}

test "a race has each runner's votes and ceiling" {
  expect Race(one_counted(5, 8, uncounted: 3, challenged: 1), river_seat).top_two()
    == (
      Runner { candidate: garneau, votes: 8, ceiling: 12, fate: :open },
      Runner { candidate: frost, votes: 5, ceiling: 9, fate: :open },
    )
}

test "a level race stays open while an envelope is challenged, which either runner could get" {
  contest = Race(one_counted(5, 5, challenged: 1), river_seat)
  expect (contest.standing, contest.uncounted, contest.challenged) == (Standing.open, 0, 1)
  expect contest.runners.map(runner => runner.ceiling) == [6, 6]
}

fn race_with(office: Office, votes: List<Size>, uncounted: Size) -> Race {
  Race(ledger_with(office, votes, uncounted), office)
}

fn for_two_seats(votes: List<Size>, uncounted: Size) -> Text {
  fates_in(race_with(council, votes, uncounted))
}

test for_two_seats {
  [80, 50, 30, 0], 20 => "open: elected open open out"
  [80, 51, 30, 0], 20 => "settled: elected elected out out"
  [30, 30, 0, 0], 30  => "open: open open open open"
  [0, 31, 0, 31], 30  => "settled: out elected out elected"
  [100, 50, 50, 0], 0 => "tied: elected tied tied out"
  [7, 7, 7, 6], 0     => "tied: tied tied tied out"
  [7, 7, 6, 6], 0     => "settled: elected elected out out"
  [0, 0, 0, 0], 0     => "tied: tied tied tied tied"
}

test "a candidate is called just when their best and their worst finish agree" (
  votes: Field,
  seats: SeatCount,
  uncounted: Few,
) {
  if seats >= votes.size { return }
  office = Office { number: 0, electorate: :nation, seats, candidate_count: votes.size }
  contest = race_with(office, votes.map(it => Size(it)), uncounted)
  for place, runner in contest.runners {
    worst =
      List.filled_by(votes.size, at => Int(votes[at]) + if at == place { 0 } else { uncounted })
    best =
      List.filled_by(votes.size, at => Int(votes[at]) + if at == place { uncounted } else { 0 })
    expect (runner.fate is :elected) == (outcome(worst, seats, place) is :elected)
    expect (runner.fate is :out) == (outcome(best, seats, place) is :out)
    expect (runner.fate is :tied) == (uncounted == 0 and outcome(best, seats, place) is :tied)
  }
}
