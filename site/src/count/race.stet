// How the race for a seat stands, and whether it's beyond reach.
import ./election { Candidate, Office }
import ./ledger { Ledger, narrows, still_out, total }

// A seat is `tied` only when nothing is left that could break the tie.
pub type Standing = open | settled(Candidate) | tied

pub fn standing(ledger: Ledger, office: Office) -> Standing {
  claim every candidate: Candidate {
    (result == :settled(candidate))
      == (candidate.office == office and is_beyond_reach(ledger, candidate))
  }

  claim (result is :open)
    == (result is not :settled(_) and still_out(ledger, office.electorate) > 0)

  outstanding = ledger.outstanding(office.electorate)
  winner = office.candidates().first_where(it => leads_by_more_than(ledger, it, outstanding))
  if winner is some(candidate) { return :settled(candidate) }
  if outstanding == 0 { :tied } else { :open }
}

fn leads_by_more_than(ledger: Ledger, leader: Candidate, margin: Int) -> Bool {
  leader.office.candidates().all(rival => {
    rival == leader or ledger.votes(leader) - ledger.votes(rival) > margin
  })
}

// No rival could pass or tie them, even with every uncounted and every challenged ballot.
pub spec fn is_beyond_reach(ledger: Ledger, leader: Candidate) -> Bool {
  every rival: Candidate {
    if rival != leader and rival.office == leader.office {
      total(ledger, rival) + still_out(ledger, rival.office.electorate) < total(ledger, leader)
    }
  }
}

// Two candidates have the same total, and nobody is ahead of them.
spec fn is_level(ledger: Ledger, office: Office) -> Bool {
  any one: Candidate {
    any other: Candidate {
      one != other and is_at_the_top(ledger, office, one) and is_at_the_top(ledger, office, other)
    }
  }
}

spec fn is_at_the_top(ledger: Ledger, office: Office, leader: Candidate) -> Bool {
  leader.office == office and every rival: Candidate {
    if rival.office == office { total(ledger, rival) <= total(ledger, leader) }
  }
}

// The harm to rule out is telling someone that they've won, and then taking it back. Each change to
// a ledger narrows it, and by the next lemma so does any series of changes.
pub proof fn a_call_is_never_taken_back(earlier: Ledger, later: Ledger, winner: Candidate) {
  require narrows(earlier, later) and is_beyond_reach(earlier, winner)
  claim is_beyond_reach(later, winner)
  claim every rival: Candidate {
    if rival != winner and rival.office == winner.office {
      total(later, rival) < total(later, winner)
    }
  }
}

pub proof fn changes_add_up(first: Ledger, second: Ledger, third: Ledger) {
  require narrows(first, second) and narrows(second, third)
  claim narrows(first, third)
}

// `ceiling` is what they'd have if every outstanding ballot went their way.
pub data Runner { candidate: Candidate, votes: Int, ceiling: Int }

// All that the page shows about a seat. The runners are in the order that they have on the ballot.
// Its fields are read-only, so that a view can draw only what `Race.new` has made.
pub type Race {
  pub readonly office: Office,
  pub readonly standing: Standing,
  pub readonly runners: List<Runner>,
  pub readonly uncounted: Int,
  pub readonly challenged: Int,
}
  claim @runners.map(runner => runner.candidate) == @office.candidates()

pub fn Race.new(ledger: Ledger, office: Office) -> Race {
  claim if result.standing is :settled(winner) {
    winner.office == office and is_beyond_reach(ledger, winner)
  }

  claim every leader: Candidate {
    if leader.office == office and is_beyond_reach(ledger, leader) {
      result.standing == :settled(leader)
    }
  }

  claim (result.standing is :tied)
    == (still_out(ledger, office.electorate) == 0 and is_level(ledger, office))

  // Each figure is the ledger's, and a ceiling has the challenged ballots in it too.
  claim result.office == office
  claim result.uncounted + result.challenged == still_out(ledger, office.electorate)
  claim result.outstanding() == still_out(ledger, office.electorate)
  claim result.challenged
    == ledger.envelopes.count(it => it.ruling is none and office.electorate.has(it.district))
  claim every runner in result.runners { is_true_to(ledger, runner) }

  runners = office.candidates().map(candidate => {
    votes = ledger.votes(candidate)
    Runner { candidate, votes, ceiling: votes + ledger.outstanding(office.electorate) }
  })

  Race {
    office,
    standing: standing(ledger, office),
    runners,
    uncounted: ledger.uncounted(office.electorate),
    challenged: ledger.challenged(office.electorate),
  }
}

pub spec fn is_true_to(ledger: Ledger, runner: Runner) -> Bool {
  runner.votes == total(ledger, runner.candidate)
    and runner.ceiling == runner.votes + still_out(ledger, runner.candidate.office.electorate)
}

// Nobody who has been told "at most 138" ever has more, or loses a vote that they were shown.
pub proof fn a_ceiling_is_never_passed(earlier: Ledger, later: Ledger, runner: Runner) {
  require narrows(earlier, later) and is_true_to(earlier, runner)
  claim runner.votes <= total(later, runner.candidate) <= runner.ceiling
}

// The seat was called, for a winner or as a tie, and the ledger bears that out.
pub spec fn is_rightly_called(ledger: Ledger, contest: Race) -> Bool {
  match contest.standing {
    :open => false
    :settled(winner) => winner.office == contest.office and is_beyond_reach(ledger, winner)
    :tied => still_out(ledger, contest.office.electorate) == 0 and is_level(ledger, contest.office)
  }
}

pub fn Race.outstanding(self) -> Int { @uncounted + @challenged }

// The leader, and then the nearest rival.
pub fn Race.top_two(self) -> (Runner, Runner) {
  claim @runners.has(result.0) and @runners.has(result.1)
  claim every runner in @runners { runner.votes <= result.0.votes }
  claim every runner in @runners { runner == result.0 or runner.votes <= result.1.votes }
  claim result.0.candidate != result.1.candidate

  ranked = @runners.sorted_by(runner => -runner.votes)
  (ranked[0], ranked[1])
}
