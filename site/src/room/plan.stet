// An election as the board knows it when the polls close: its districts, races and boxes.
import ../count/election { Candidate, District, Electorate, Office, SeatCount }

pub data DistrictPlan { name: Text, letter: Text }

// `votes` has each candidate's votes on the ballots that nobody challenges. Without it, they're
// drawn.
pub data RacePlan {
  name: Text,
  electorate: Electorate,
  seats: SeatCount,
  candidates: List<Text>,
  votes: List<Size>? = none,
}

pub type BoxKind = local | absentee(challenged: Size)

// `ballots` leaves out those that will be challenged, and `arrives` is in minutes after the polls
// close.
pub data BoxPlan { place: Text, district: District, kind: BoxKind, ballots: Size, arrives: Int }

pub data Plan {
  title: Text,
  districts: List<DistrictPlan>,
  races: List<RacePlan>,
  boxes: List<BoxPlan>,
}

pub fn Plan.offices(self) -> List<Office> {
  List.filled_by(@races.size, number => {
    RacePlan { electorate, seats, candidates, .. } = @races[number]
    Office { number, electorate, seats, runners: candidates.size }
  })
}

pub fn Plan.offices_in(self, district: District) -> List<Office> {
  @offices().filter(office => office.electorate.has(district))
}

pub fn Plan.race_name(self, office: Office) -> Text { @races[office.number].name }

pub fn Plan.name_of(self, candidate: Candidate) -> Text {
  @races[candidate.office.number].candidates[candidate.place]
}
