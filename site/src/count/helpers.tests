import ./batch { Step, Tally }
import ./election { Team }
import ./ledger { Ledger }
import ./sheet { Ballot, Sheet }

// A tally of River ballots, which all leave the chair blank.
pub fn tally(team: Team, frost: Size, garneau: Size) -> Step {
  stack = List.filled(frost, Ballot { chair: none, councilor: :frost })
    + List.filled(garneau, Ballot { chair: none, councilor: :garneau })
  :tally(Tally { team, sheet: Sheet(stack) })
}

pub fn review(edit ledger: Ledger, at: Size, challenges: Size = 0, holds_back: Bool = false) {
  ledger.record(at, :arrive)
  ledger.record(at, :check_in)
  for _ in 0..challenges { ledger.challenge(at) }
  if holds_back { ledger.hold_back(at) }
  ledger.record(at, :review)
}

pub fn tally_twice(edit ledger: Ledger, at: Size, frost: Size, garneau: Size) {
  ledger.record(at, tally(:alder, frost, garneau))
  ledger.record(at, tally(:birch, frost, garneau))
}
