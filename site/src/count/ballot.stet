// A ballot. Its types leave no way to mark a candidate twice, more candidates than a race has
// seats, or another district's race.
import ./election { Candidate, District, Office }

// One race on a ballot, with an oval for each candidate. A voter may leave any of them empty.
pub data Choice { office: Office, ovals: List<Bool> }
  where ovals.size == office.candidate_count and ovals.count(it => it) <= office.seats

pub fn Choice.new(office: Office, places: [Size]) -> Choice {
  Choice { office, ovals: List.filled_by(office.candidate_count, place => places.has(place)) }
}

pub data Ballot { district: District, choices: List<Choice> }
  where choices.all(choice => choice.office.electorate.has(district))

pub fn Ballot.marks(self, candidate: Candidate) -> Bool {
  choice = @choices.first_where(it => it.office == candidate.office) else return false
  choice.ovals[candidate.place]
}
