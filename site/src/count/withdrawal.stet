// Who may withdraw. A call is never taken back, so a withdrawal that would do that is refused.
import ./election { Candidate, on_the_ballot }
import ./ledger { Ledger, still_out, total }
import ./race { Race, Runner, calls_stand, is_beyond_reach, is_out, is_rightly_called, is_running }

pub type Obstacle = already_withdrawn | too_few_left | already_elected | brings_back(Candidate)

pub fn obstacle_to(ledger: Ledger, leaving: Candidate) -> Obstacle? {
  claim (result is none) == may_withdraw(ledger, leaving)

  contest = Race(ledger, leaving.office)
  fate = contest.runners[leaving.place].fate
  spec field = on_the_ballot(leaving.office)
  prove every at, it in field { contest.runners[at].candidate == it }
  prove (fate is :withdrawn) == not is_running(ledger, leaving)
  prove (fate is :elected) == is_beyond_reach(ledger, leaving)
  prove contest.running().size == field.count(it => is_running(ledger, it))
  if fate is :withdrawn { return Obstacle.already_withdrawn }
  if contest.is_unopposed() { return Obstacle.too_few_left }
  if fate is :elected { return Obstacle.already_elected }
  rest = contest.running().filter(it => it.candidate != leaving)
  prove every it in contest.runners {
    is_out_without(ledger, it.candidate, leaving)
      == (rest.count(rival => rival.votes > it.ceiling) >= leaving.office.seats)
  } by {
    rivals_are_right(ledger, contest, it, leaving)
  }

  prove if rest.all(it => it.fate is not :out or is_out_without(ledger, it.candidate, leaving)) {
    every other in field {
      if other != leaving and is_out(ledger, other) { is_out_without(ledger, other, leaving) }
    }
  }

  loser = try rest.first_where(it => {
    it.fate is :out and rest.count(rival => rival.votes > it.ceiling) < leaving.office.seats
  })

  Obstacle.brings_back(loser.candidate)
}

// The claims go by this definition, and not by the code above.
pub spec fn may_withdraw(ledger: Ledger, leaving: Candidate) -> Bool {
  field = on_the_ballot(leaving.office)
  is_running(ledger, leaving)
    and field.count(it => is_running(ledger, it)) > leaving.office.seats
    and not is_beyond_reach(ledger, leaving)
    and every other in field {
      if other != leaving and is_out(ledger, other) { is_out_without(ledger, other, leaving) }
    }
}

spec fn is_out_without(ledger: Ledger, loser: Candidate, leaving: Candidate) -> Bool {
  at_most = total(ledger, loser) + still_out(ledger, loser.office.electorate)
  on_the_ballot(loser.office).count(rival => {
    is_running(ledger, rival) and rival != leaving and total(ledger, rival) > at_most
  }) >= loser.office.seats
}

// What `obstacle_to` counts on the race's card is what the claims mean.
proof fn rivals_are_right(ledger: Ledger, contest: Race, loser: Runner, leaving: Candidate) {
  require is_rightly_called(ledger, contest) and contest.runners.has(loser)
  claim is_out_without(ledger, loser.candidate, leaving)
    == (contest.runners.count(
      it => it.fate is not :withdrawn and it.candidate != leaving and it.votes > loser.ceiling
    ) >= contest.office.seats)

  prove contest.runners.count(
    it => it.fate is not :withdrawn and it.candidate != leaving and it.votes > loser.ceiling
  )
    == contest.runners
      .map(it => it.candidate)
      .count(it => is_running(ledger, it) and it != leaving and total(ledger, it) > loser.ceiling)
}

pub proof fn a_withdrawal_keeps_the_calls(earlier: Ledger, later: Ledger, leaving: Candidate) {
  require may_withdraw(earlier, leaving) and later.withdrawn == earlier.withdrawn + [leaving]
  require identical(later.batches, earlier.batches)
    and identical(later.envelopes, earlier.envelopes)
  claim calls_stand(earlier, later)

  prove every name: Candidate {
    is_running(later, name) == (is_running(earlier, name) and name != leaving)
  }

  // A winner can only lose a rival, and a loser still has enough without the one who leaves.
  prove every name: Candidate {
    if is_beyond_reach(earlier, name) { is_beyond_reach(later, name) }
  }

  prove every name: Candidate {
    if is_out(earlier, name) and name != leaving { is_out(later, name) }
  } by {
    prove on_the_ballot(name.office)[name.place] == name
    prove if is_out(earlier, name) and name != leaving { is_out_without(earlier, name, leaving) }
  }
}
