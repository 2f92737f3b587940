// Who may withdraw. A call is never taken back, so a withdrawal that would do that is refused.
import ./election { Candidate, running_for }
import ./ledger { Ledger, still_out, total }
import ./race { Race, is_beyond_reach, is_out, is_running }

pub type Obstacle = already_withdrawn | too_few_left | already_elected | brings_back(Candidate)

pub fn obstacle_to(ledger: Ledger, leaving: Candidate) -> Obstacle? {
  claim (result is none) == may_withdraw(ledger, leaving)

  contest = Race(ledger, leaving.office)
  fate = contest.runners[leaving.place].fate
  if fate is :withdrawn { return Obstacle.already_withdrawn }
  if contest.is_unopposed() { return Obstacle.too_few_left }
  if fate is :elected { return Obstacle.already_elected }
  rest = contest.running().filter(it => it.candidate != leaving)
  loser = try rest.first_where(it => {
    it.fate is :out and rest.count(rival => rival.votes > it.ceiling) < leaving.office.seats
  })

  Obstacle.brings_back(loser.candidate)
}

// The claims go by this definition, and not by the code above.
pub spec fn may_withdraw(ledger: Ledger, leaving: Candidate) -> Bool {
  field = running_for(leaving.office)
  is_running(ledger, leaving)
    and field.count(it => is_running(ledger, it)) > leaving.office.seats
    and not is_beyond_reach(ledger, leaving)
    and every other in field {
      if other != leaving and is_out(ledger, other) { is_out_without(ledger, other, leaving) }
    }
}

spec fn is_out_without(ledger: Ledger, loser: Candidate, leaving: Candidate) -> Bool {
  at_most = total(ledger, loser) + still_out(ledger, loser.office.electorate)
  running_for(loser.office).count(rival => {
    is_running(ledger, rival) and rival != leaving and total(ledger, rival) > at_most
  }) >= loser.office.seats
}
