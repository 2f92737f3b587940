// What's voted on, and who does the counting. The rules need no names, which room/plan.stet has.

// A district's place in the election's list.
pub type District = Size

// Those who vote in a race.
pub type Electorate = nation | district(District)

pub type SeatCount = Int where 1 <= it <= 5
pub type CandidateCount = Int where 2 <= it <= 12

// What a race is for. `number` is its place on the ballot, and `candidate_count` is how many names
// are printed there, even if some of them withdraw.
pub data Office {
  number: Size,
  electorate: Electorate,
  seats: SeatCount,
  candidate_count: CandidateCount,
} where seats < candidate_count

pub data Candidate { office: Office, place: Size } where place < office.candidate_count

pub table Team | label: Str {
  alder        | "Alder"
  birch        | "Birch"
  cedar        | "Cedar"
  maple        | "Maple"
  willow       | "Willow"
}

pub fn Electorate.has(self, district: District) -> Bool {
  // Everyone votes in the nation's races and in their own district's, and in no other.
  claim if self is :district(only) { result == (district == only) } else { result }

  self is :nation or self == :district(district)
}

pub fn Office.candidates(self) -> List<Candidate> {
  claim result == on_the_ballot(self)

  List.filled_by(@candidate_count, place => Candidate { office: self, place })
}

// It includes those who have withdrawn. The claims go by this definition, and not by the code
// above.
pub spec fn on_the_ballot(office: Office) -> List<Candidate> {
  claim result.size == office.candidate_count
  claim every place, candidate in result { candidate.office == office and candidate.place == place }

  List.filled_by(office.candidate_count, place => Candidate { office, place })
}
