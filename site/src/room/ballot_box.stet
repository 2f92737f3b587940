// The paper that's in a batch's box. The ledger knows only what the teams report about it.
import ../count/ballot { Ballot, Choice }
import ../count/election { Candidate, Team }
import ../count/sheet { Sheet }
import ./crew { Station }
import ./dealing { Challenge }

// A slip spoils one tally, so a recount mends it. The others change what's in the box, so they
// spoil every tally until there's a search.
pub table Miscount | is_slip: Bool | label: Str       | summary: Str {
  misread          | true          | "Misread vote"   | "One team gives a vote to the wrong candidate."
  doubled          | true          | "Double count"   | "One team counts the same ballot twice."
  mislaid          | false         | "Mislaid ballot" | "A ballot slips out of the stack, until there's a search."
  stray            | false         | "Stray ballot"   | "A test ballot gets into the stack, until there's a search."
}

// `station` is the first tally that the miscount will spoil.
pub data Planted { miscount: Miscount, station: Station }

pub data BallotBox {
  code: Text,
  place: Text,
  // The ballots that nobody challenged, and then those from envelopes that the clerk accepted. The
  // first are frozen, so that each minute's evening can share thousands of them with the last.
  ballots: Frozen<List<Ballot>>,
  accepted: List<Ballot> = [],
  challenges: List<Challenge> = [],
  arrives: Int? = none,
  // The minute of its latest step, such as joining a line or being sealed in the totals.
  last_moved: Int = 0,
  is_rushed: Bool = false,
  planted: Planted? = none,
  search_ends: Int? = none,
  // The teams that the board's rules keep from recounting it.
  barred: List<Team> = [],
}

// The sheet that a team at this table comes up with. A miscount never falls on an accepted
// envelope, whose vote would be the difference between the sheets before and after a recount.
pub fn BallotBox.tallied_at(self, station: Station) -> Sheet {
  var stack = @ballots.value
  if @planted is some(planted) and (planted.station == station or not planted.miscount.is_slip) {
    match planted.miscount {
      :misread => stack[0] = misread(stack[0])
      :doubled => stack.push(stack[0])
      :mislaid => _ = stack.pop()
      :stray => stack.push(test_ballot(stack[0]))
    }
  }

  Sheet(stack + @accepted)
}

// In the first race, the first mark is read as being in the first empty oval. There's always one,
// so even a blank ballot is misread.
fn misread(ballot: Ballot) -> Ballot {
  office = ballot.choices[0].office
  var ovals = ballot.choices[0].ovals
  empty = ovals.find(false) else panic("a ballot marks every candidate")
  if ovals.find(true) is some(marked) { ovals[marked] = false }
  ovals[empty] = true
  Ballot { ..ballot, choices: [Choice { office, ovals }] + ballot.choices[1..] }
}

// It's printed like the others, and marks only the first race's last candidate.
fn test_ballot(like: Ballot) -> Ballot {
  office = like.choices[0].office
  Ballot { ..like, choices: [Choice(office, [office.candidate_count - 1])] }
}

// Whatever a miscount does to a sheet, it would do the same if there were no envelopes in the box.
pub proof fn a_miscount_spares_the_envelopes(box: BallotBox, station: Station, name: Candidate) {
  spec without = BallotBox { ..box, accepted: [] }
  spec sealed_votes = box.accepted.count(it => it.marks(name))
  claim if box.tallied_at(station) returns sheet and without.tallied_at(station) returns rest {
    sheet.votes(name) == rest.votes(name) + sealed_votes
  }
}
