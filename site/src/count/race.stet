// How the race for a seat stands, and whether it's beyond reach.
import ./election { Candidate, Seat }
import ./ledger { Ledger, narrows, still_out, total }

// A seat is `tied` only when nothing is left that could break the tie.
pub type Standing = open | settled(Candidate) | tied

pub fn standing(ledger: Ledger, seat: Seat) -> Standing {
  claim every candidate: Candidate {
    (result == :settled(candidate))
      == (candidate.seat == seat and is_beyond_reach(ledger, candidate))
  }

  claim (result is :open) == (result is not :settled(_) and still_out(ledger, seat) > 0)

  outstanding = ledger.outstanding(seat)
  winner =
    Candidate.all.first_where(it => it.seat == seat and leads_by_more_than(ledger, it, outstanding))
  if winner is some(candidate) { return :settled(candidate) }
  if outstanding == 0 { :tied } else { :open }
}

fn leads_by_more_than(ledger: Ledger, leader: Candidate, margin: Int) -> Bool {
  Candidate.all.all(rival => {
    rival == leader
      or rival.seat != leader.seat
      or ledger.votes(leader) - ledger.votes(rival) > margin
  })
}

// No rival could pass or tie them, even with every uncounted and every challenged ballot.
pub spec fn is_beyond_reach(ledger: Ledger, leader: Candidate) -> Bool {
  every rival: Candidate {
    if rival != leader and rival.seat == leader.seat {
      total(ledger, rival) + still_out(ledger, rival.seat) < total(ledger, leader)
    }
  }
}

// The harm to rule out is telling someone that they've won, and then taking it back. Each change to
// a ledger narrows it, and by the next lemma so does any series of changes.
pub proof fn a_call_is_never_taken_back(earlier: Ledger, later: Ledger, winner: Candidate) {
  require narrows(earlier, later) and is_beyond_reach(earlier, winner)
  claim is_beyond_reach(later, winner)
  claim every rival: Candidate {
    if rival != winner and rival.seat == winner.seat { total(later, rival) < total(later, winner) }
  }
}

pub proof fn changes_add_up(first: Ledger, second: Ledger, third: Ledger) {
  require narrows(first, second) and narrows(second, third)
  claim narrows(first, third)
}

// `ceiling` is what they'd have if every outstanding ballot went their way.
pub data Runner { candidate: Candidate, votes: Int, ceiling: Int }

// All that the page shows about a seat. The runners are in the order that they have on the ballot.
pub data Race {
  seat: Seat,
  standing: Standing,
  runners: List<Runner>,
  uncounted: Int,
  challenged: Int,
}

pub fn Race.new(ledger: Ledger, seat: Seat) -> Race {
  claim if result.standing is :settled(winner) {
    winner.seat == seat and is_beyond_reach(ledger, winner)
  }

  runners = seat.candidates().map(candidate => {
    votes = ledger.votes(candidate)
    Runner { candidate, votes, ceiling: votes + ledger.outstanding(seat) }
  })

  Race {
    seat,
    standing: standing(ledger, seat),
    runners,
    uncounted: ledger.uncounted(seat),
    challenged: ledger.challenged(seat),
  }
}

pub fn Race.outstanding(self) -> Int { @uncounted + @challenged }

// The leader, and then the nearest rival.
pub fn Race.top_two(self) -> (Runner, Runner) {
  ranked = @runners.sorted_by(runner => -runner.votes)
  (ranked[0], ranked[1])
}
