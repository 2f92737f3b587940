// How a race stands, and who is beyond reach in it.
import ./election { Candidate, Office, on_the_ballot }
import ./ledger { Ledger, narrows, still_out, total }

part ranking

// A race, or a candidate, is `tied` only when nothing is left that could break the tie.
pub type Standing = open | settled | tied
pub type Fate = open | elected | out | tied | withdrawn

// `ceiling` is what they'd have if every outstanding ballot went their way.
pub data Runner { candidate: Candidate, votes: Int, ceiling: Int, fate: Fate }

// All that the page shows about a race. `runners` has a line for each name on the ballot, in that
// order, and `running` leaves out those who have withdrawn. Its fields are read-only, so that a
// view can draw only what `Race.new` has made.
pub type Race {
  pub readonly office: Office,
  pub readonly standing: Standing,
  pub readonly runners: List<Runner>,
  pub readonly uncounted: Int,
  pub readonly challenged: Int,
}
  claim @runners.map(runner => runner.candidate) == on_the_ballot(@office)
  claim @runners.count(runner => runner.fate is not :withdrawn) >= @office.seats

pub fn Race.new(ledger: Ledger, office: Office) -> Race {
  claim result.office == office

  // This has every call, including that nobody who has withdrawn has a seat or a place in a tie.
  claim is_rightly_called(ledger, result)

  // Each figure is the ledger's, and a ceiling has the challenged ballots in it too.
  claim result.uncounted + result.challenged == still_out(ledger, office.electorate)
  claim result.outstanding() == still_out(ledger, office.electorate)
  claim result.challenged
    == ledger.envelopes.count(it => it.ruling is none and office.electorate.has(it.district))

  outstanding = ledger.outstanding(office.electorate)
  runners = runners_in(ledger, office)
  prove runners.count(runner => runner.fate is :elected) == seats_filled(ledger, office)
  proof if outstanding == 0 { full_or_level(ledger, office) }
  is_full = runners.count(runner => runner.fate is :elected) == office.seats
  Race {
    office,
    standing: if is_full { :settled } else if outstanding == 0 { :tied } else { :open },
    runners,
    uncounted: ledger.uncounted(office.electorate),
    challenged: ledger.challenged(office.electorate),
  }
}

fn runners_in(ledger: Ledger, office: Office) -> List<Runner> {
  claim result.map(runner => runner.candidate) == on_the_ballot(office)
  claim every runner in result { is_true_to(ledger, runner) }

  outstanding = ledger.outstanding(office.electorate)
  tallied = office.candidates().map(candidate => ledger.votes(candidate))
  totals =
    office.candidates().filter(it => not ledger.withdrawn.has(it)).map(it => tallied[it.place])
  runners = office.candidates().map(candidate => {
    votes = tallied[candidate.place]
    Runner {
      candidate,
      votes,
      ceiling: votes + outstanding,
      fate: if ledger.withdrawn.has(candidate) {
        :withdrawn
      } else {
        fate_of(votes, totals, outstanding, office.seats)
      },
    }
  })

  prove every runner in runners { is_true_to(ledger, runner) } by {
    if is_running(ledger, runner.candidate) {
      fates_are_right(ledger, runner.candidate, totals, outstanding, runner.votes)
    }
  }

  runners
}

// `totals` has the votes of all who are running. That includes the candidate's own, which are
// always within reach of themselves.
fn fate_of(votes: Int, totals: [Int], outstanding: Int, seats: Int) -> Fate {
  claim (result is :elected) == (totals.count(other => other + outstanding >= votes) <= seats)
  claim if result is not :elected {
    (result is :out) == (totals.count(other => other > votes + outstanding) >= seats)
  }

  claim if result is not :elected | :out { (result is :tied) == (outstanding == 0) }
  claim result is not :withdrawn

  if totals.count(other => other + outstanding >= votes) <= seats { return :elected }
  if totals.count(other => other > votes + outstanding) >= seats { return :out }
  if outstanding == 0 { :tied } else { :open }
}

// Only those who are running have a fate of their own, or are anyone's rival.
pub spec fn is_running(ledger: Ledger, name: Candidate) -> Bool { not ledger.withdrawn.has(name) }

// Fewer rivals than there are seats could pass or tie them, each with every uncounted and every
// challenged ballot.
pub spec fn is_beyond_reach(ledger: Ledger, winner: Candidate) -> Bool {
  outstanding = still_out(ledger, winner.office.electorate)
  is_running(ledger, winner)
    and on_the_ballot(winner.office).count(rival => {
      is_running(ledger, rival)
        and rival != winner
        and total(ledger, rival) + outstanding >= total(ledger, winner)
    }) < winner.office.seats
}

// There's a rival for each seat who already has more than they could end with.
pub spec fn is_out(ledger: Ledger, loser: Candidate) -> Bool {
  at_most = total(ledger, loser) + still_out(ledger, loser.office.electorate)
  is_running(ledger, loser)
    and on_the_ballot(loser.office)
        .count(rival => is_running(ledger, rival) and total(ledger, rival) > at_most)
      >= loser.office.seats
}

// Nothing is outstanding. Those above them don't fill the seats, and those who are level with them
// are too many for the rest.
pub spec fn is_level(ledger: Ledger, one: Candidate) -> Bool {
  is_running(ledger, one)
    and still_out(ledger, one.office.electorate) == 0
    and on_the_ballot(one.office)
        .count(it => is_running(ledger, it) and total(ledger, it) > total(ledger, one))
      < one.office.seats
    and on_the_ballot(one.office)
        .count(it => is_running(ledger, it) and total(ledger, it) >= total(ledger, one))
      > one.office.seats
}

pub spec fn is_true_to(ledger: Ledger, runner: Runner) -> Bool {
  runner.votes == total(ledger, runner.candidate)
    and runner.ceiling == runner.votes + still_out(ledger, runner.candidate.office.electorate)
    and (runner.fate is :elected) == is_beyond_reach(ledger, runner.candidate)
    and (runner.fate is :out) == is_out(ledger, runner.candidate)
    and (runner.fate is :tied) == is_level(ledger, runner.candidate)
    and (runner.fate is :withdrawn) == not is_running(ledger, runner.candidate)
}

pub spec fn seats_filled(ledger: Ledger, office: Office) -> Int {
  on_the_ballot(office).count(it => is_beyond_reach(ledger, it))
}

// The ledger bears out all that's said of the race, and of each candidate in it.
pub spec fn is_rightly_called(ledger: Ledger, contest: Race) -> Bool {
  office = contest.office
  (every runner in contest.runners { is_true_to(ledger, runner) })
    and (contest.standing is :settled) == (seats_filled(ledger, office) == office.seats)
    and (contest.standing is :tied) == (any it in on_the_ballot(office) { is_level(ledger, it) })
    and (contest.standing is :open)
      == (contest.standing is not :settled and still_out(ledger, office.electorate) > 0)
}

// The harm to rule out is telling someone that they've won or lost, and then taking it back.
// Someone who is out may still withdraw, and nobody who has withdrawn comes back.
pub spec fn calls_stand(earlier: Ledger, later: Ledger) -> Bool {
  every name: Candidate {
    (if is_beyond_reach(earlier, name) { is_beyond_reach(later, name) })
      and (if is_out(earlier, name) { is_out(later, name) or not is_running(later, name) })
      and (if not is_running(earlier, name) { not is_running(later, name) })
  }
}

// A withdrawal claims for itself that the calls stand, and this covers every other change. By
// `changes_add_up`, they stand through any series of changes.
pub proof fn counting_keeps_the_calls(earlier: Ledger, later: Ledger) {
  require narrows(earlier, later) and later.withdrawn == earlier.withdrawn
  claim calls_stand(earlier, later)
}

pub proof fn a_call_is_never_taken_back(earlier: Ledger, later: Ledger, name: Candidate) {
  require calls_stand(earlier, later)
  claim if is_beyond_reach(earlier, name) { is_beyond_reach(later, name) }
  claim if is_out(earlier, name) and is_running(later, name) { is_out(later, name) }
  claim if is_out(earlier, name) {
    not is_beyond_reach(later, name) and not is_level(later, name)
  }

  // However the count ends, a winner has a seat outright, and someone who is out doesn't even tie.
  spec (field, seats) = (on_the_ballot(name.office), name.office.seats)
  claim if is_beyond_reach(earlier, name) {
    field.count(
      rival => is_running(later, rival)
        and rival != name
        and total(later, rival) >= total(later, name)
    ) < seats
  }

  claim if is_out(earlier, name) and is_running(later, name) {
    field.count(rival => is_running(later, rival) and total(later, rival) > total(later, name))
      >= seats
  }
}

pub proof fn a_settled_race_stays_settled(earlier: Ledger, later: Ledger, office: Office) {
  require calls_stand(earlier, later) and seats_filled(earlier, office) == office.seats
  claim seats_filled(later, office) == office.seats

  // No winner is lost, and there's no room for another.
  prove every it in on_the_ballot(office) {
    if is_beyond_reach(earlier, it) { is_beyond_reach(later, it) }
  }

  no_more_winners_than_seats(later, office)
}

pub proof fn the_unopposed_are_elected(ledger: Ledger, name: Candidate) {
  require on_the_ballot(name.office).count(it => is_running(ledger, it)) == name.office.seats
  claim is_beyond_reach(ledger, name) == is_running(ledger, name)

  if is_running(ledger, name) { within_own_reach(ledger, name) }
}

pub proof fn changes_add_up(first: Ledger, second: Ledger, third: Ledger) {
  require narrows(first, second) and narrows(second, third)
  claim narrows(first, third)
  claim if calls_stand(first, second) and calls_stand(second, third) { calls_stand(first, third) }
}

// Nobody who has been told "at most 138" ever has more, or loses a vote that they were shown.
pub proof fn a_ceiling_is_never_passed(earlier: Ledger, later: Ledger, runner: Runner) {
  require narrows(earlier, later) and is_true_to(earlier, runner)
  claim runner.votes <= total(later, runner.candidate) <= runner.ceiling
}

pub fn Race.outstanding(self) -> Int { @uncounted + @challenged }

pub fn Race.who_is(self, fate: Fate) -> List<Candidate> {
  claim every name: Candidate {
    result.has(name) == any runner in @runners { runner.candidate == name and runner.fate == fate }
  }

  @runners.filter(runner => runner.fate == fate).map(runner => runner.candidate)
}

pub fn Race.running(self) -> List<Runner> {
  @runners.filter(runner => runner.fate is not :withdrawn)
}

pub fn Race.is_unopposed(self) -> Bool { @running().size == @office.seats }

// The votes of whoever would take the last seat if the count stopped here.
pub fn Race.last_seat_votes(self) -> Int {
  @running().sorted_by(runner => -runner.votes)[@office.seats - 1].votes
}

// The leader, and then the nearest rival, of those who are running.
pub fn Race.top_two(self) -> (Runner, Runner) {
  require not @is_unopposed()
  claim @runners.has(result.0) and @runners.has(result.1)
  claim result.0.fate is not :withdrawn and result.1.fate is not :withdrawn
  claim every runner in @runners { runner.fate is :withdrawn or runner.votes <= result.0.votes }
  claim every runner in @runners {
    runner.fate is :withdrawn or runner == result.0 or runner.votes <= result.1.votes
  }

  claim result.0.candidate != result.1.candidate

  ranked = @running().sorted_by(runner => -runner.votes)
  (ranked[0], ranked[1])
}
