// The paper that's in a batch's box. The ledger knows only what the teams report about it.
import ../count/sheet { Ballot }
import ./scenario { Challenge }

pub data BallotBox {
  code: Text,
  place: Text,
  ballots: List<Ballot>,
  challenges: List<Challenge> = [],
  arrives: Int? = none,
  // When it joined the line that it's in.
  waiting_since: Int = 0,
  is_rushed: Bool = false,
}
