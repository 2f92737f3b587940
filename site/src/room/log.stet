// What's written in the evening's log. A batch or an envelope is known by its place in the ledger.
import ../count/batch { Tally }
import ../count/election { Candidate, Team }
import ../count/ledger { Ruling }
import ../count/race { Race }
import ./ballot_box { Miscount }
import ./crew { Station }

pub data Entry { minute: Int, event: Event }

pub type Event =
  | custody(batch: Size, handling: Handling)
  | assigned(team: Team, station: Station?)
  | ruled(envelope: Size, ruling: Ruling)
  | withdrew(Candidate)
  // `winners` has just those who weren't elected before.
  | called(race: Race, winners: List<Candidate>)

pub type Handling =
  | arrived
  | taken(team: Team, station: Station)
  | put_back(team: Team)
  | checked_in(team: Team, intake: Size)
  | reviewed(team: Team, set_aside: Size)
  | held_back(team: Team, tray: Size)
  | filled(team: Team, source: Size)
  | tallied(team: Team)
  | halted(first: Tally, second: Tally, due: Size)
  | rushed(is_rushed: Bool)
  | planted(miscount: Miscount)
  | search_begun
  | searched(found: Miscount?)
  | sent_back
  | counted(ballots: Size)
