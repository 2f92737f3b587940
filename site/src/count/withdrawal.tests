import ./election { Office, SeatCount }
import ./helpers { Few, Field, arden, belcourt, chair, council, fates_in, ledger_with, outcome }
import ./race { Fate }

// How the race stands once those in these places have withdrawn, or why one of them couldn't.
fn for_two_seats(votes: List<Size>, uncounted: Size, places: List<Size>) -> Text {
  var ledger = ledger_with(council, votes, uncounted)
  for place in places {
    ledger.withdraw(council.candidates()[place]) catch obstacle {
      return match obstacle {
        :already_withdrawn => "twice"
        :too_few_left => "too few"
        :already_elected => "elected"
        :brings_back(loser) => "brings back {loser.place}"
      }
    }
  }

  fates_in(Race(ledger, council))
}

test for_two_seats {
  [0, 0, 0, 0], 100, [0]       => "open: withdrawn open open open"
  [0, 0, 0, 0], 100, [0, 3]    => "settled: withdrawn elected elected withdrawn"
  [0, 0, 0, 0], 100, [0, 0]    => "twice"
  [0, 0, 0, 0], 100, [0, 1, 2] => "too few"
  [100, 50, 50, 0], 0, [1]     => "settled: elected withdrawn elected out"
  [100, 50, 50, 0], 0, [3]     => "tied: elected tied tied withdrawn"
  [100, 30, 30, 30], 0, [3]    => "tied: elected tied tied withdrawn"
  [100, 50, 50, 0], 0, [0]     => "elected"
  [80, 40, 21, 0], 20, [1]     => "settled: elected withdrawn elected out"
  [80, 40, 20, 0], 20, [1]     => "brings back 3"
  [80, 40, 20, 0], 20, [3, 1]  => "settled: elected withdrawn elected withdrawn"
}

test "the lead and the last seat's total go by those who are running" {
  var ledger = ledger_with(chair, [9, 7, 4], 10)
  ledger.withdraw(arden)
  contest = Race(ledger, chair)
  (leader, rival) = contest.top_two()
  expect (leader.votes, rival.votes, contest.last_seat_votes()) == (7, 4, 7)
  expect contest.runners[0].votes == 9 and not contest.is_unopposed()
  ledger.withdraw(belcourt)
  expect Race(ledger, chair).is_unopposed() and Race(ledger, chair).last_seat_votes() == 4
}

// Goes by each candidate's best and worst finish, on a ballot with only the names in `running`.
fn fates_among(running: [Size], votes: [Few], seats: Int, uncounted: Int) -> List<Fate> {
  List.filled_by(votes.size, place => {
    at = running.find(place) else return Fate.withdrawn
    worst = running.map(it => Int(votes[it]) + if it == place { 0 } else { uncounted })
    best = running.map(it => Int(votes[it]) + if it == place { uncounted } else { 0 })
    if outcome(worst, seats, at) is :elected { return Fate.elected }
    if outcome(best, seats, at) is :out { return Fate.out }
    if uncounted == 0 { Fate.tied } else { Fate.open }
  })
}

test "a withdrawal is as if the name had never been there, unless that would take back a call" (
  votes: Field,
  seats: SeatCount,
  uncounted: Few,
  picks: List<Few>,
) {
  if seats >= votes.size { return }
  office = Office { number: 0, electorate: :nation, seats, candidate_count: votes.size }
  var ledger = ledger_with(office, votes.map(it => Size(it)), uncounted)
  var running = office.candidates().map(it => it.place)
  for pick in picks {
    place = Size(pick) % votes.size
    rest = running.filter(it => it != place)
    before = fates_among(running, votes, seats, uncounted)
    var is_allowed = running.has(place) and rest.size >= seats and before[place] is not :elected
    if is_allowed {
      after = fates_among(rest, votes, seats, uncounted)
      is_allowed = rest.all(it => before[it] is :open | :tied or after[it] == before[it])
    }

    leaving = office.candidates()[place]
    expect (obstacle_to(ledger, leaving) is none) == is_allowed
    if not is_allowed { continue }
    ledger.withdraw(leaving)
    running = rest
    expect Race(ledger, office).runners.map(it => it.fate)
      == fates_among(running, votes, seats, uncounted)
  }
}
