// An election as the board knows it when the polls close: its districts, races and boxes. Its types
// have Set up's rules, so a saved one that breaks any of them can't be read.
import unicode
import ../count/election { Candidate, District, Electorate, Office, SeatCount }

pub const most_districts = 6
pub const most_races = 8
pub const most_candidates = 12
pub const most_boxes = 20

// A letter and its accents are one character.
pub type Name = Text where 1 <= unicode.grapheme_count(it) <= 40
pub type Letter = Text where unicode.grapheme_count(it) == 1 and starts_with_capital(it)

fn starts_with_capital(text: Str) -> Bool {
  for first in text.chars { return unicode.is_upper(first) }
  false
}

fn are_unlike(names: [Text]) -> Bool {
  Set.of(names.map(name => unicode.name_key(name))).size == names.size
}

pub data DistrictPlan { name: Name, letter: Letter }

// `votes` has each candidate's votes on the ballots that nobody challenges. Without it, they're
// drawn.
pub data RacePlan {
  name: Name,
  electorate: Electorate,
  seats: SeatCount,
  candidates: List<Name>,
  votes: List<Size>? = none,
}
  where seats < candidates.size <= most_candidates
    and are_unlike(candidates)
    and (votes is none or votes?.size == candidates.size)

pub type BallotCount = Int where 10 <= it <= 300
pub type EnvelopeCount = Int where 0 <= it <= 20

// It's in minutes after the polls close.
pub type Arrival = Int where 1 <= it <= 239

pub type BoxKind = local | absentee(challenged: EnvelopeCount)

// An absentee box needs ten ballots to hold back, and ten to go on with.
pub const fewest_absentee = 20

// `ballots` leaves out those that will be challenged.
pub data BoxPlan {
  place: Name,
  district: District,
  kind: BoxKind,
  ballots: BallotCount,
  arrives: Arrival,
} where kind is :local or ballots >= fewest_absentee

pub data Plan {
  title: Name,
  districts: List<DistrictPlan>,
  races: List<RacePlan>,
  boxes: List<BoxPlan>,
}
  where 1 <= districts.size <= most_districts
    and races.size <= most_races
    and boxes.size <= most_boxes
    and are_unlike(districts.map(it => it.name))
    and are_unlike(districts.map(it => it.letter))
    and are_unlike(races.map(it => it.name))
    and boxes.all(box => box.district < districts.size)
    and races.all(race => can_be_dealt(race, boxes))
    and places(districts.size).all(district => takes_part(district, races, boxes))

pub fn places(count: Size) -> List<Size> { List.filled_by(count, at => at) }

fn takes_part(district: District, races: [RacePlan], boxes: [BoxPlan]) -> Bool {
  races.any(race => race.electorate.has(district))
    and boxes.any(box => box.district == district)
    and boxes.count(box => box.district == district and box.kind is not :local) <= 1
}

fn can_be_dealt(race: RacePlan, boxes: [BoxPlan]) -> Bool {
  voters = unchallenged(race.electorate, boxes)
  votes = race.votes else []
  voters > 0 and votes.all(it => it <= voters) and votes.sum() <= voters * race.seats
}

pub fn unchallenged(voters: Electorate, boxes: [BoxPlan]) -> Int {
  boxes.sum(box => if voters.has(box.district) { box.ballots } else { 0 })
}

pub fn Plan.offices(self) -> List<Office> {
  List.filled_by(@races.size, number => {
    RacePlan { electorate, seats, candidates, .. } = @races[number]
    Office { number, electorate, seats, candidate_count: candidates.size }
  })
}

pub fn Plan.offices_in(self, district: District) -> List<Office> {
  @offices().filter(office => office.electorate.has(district))
}

pub fn Plan.candidate_at(self, race: Size, place: Size) -> Candidate? {
  claim (result is not none) == (race < @races.size and place < @races[race].candidates.size)
  claim if result is some(it) { it.office.number == race and it.place == place }

  (try @offices().get(race)).candidates().get(place)
}

pub fn Plan.race_name(self, office: Office) -> Text { @races[office.number].name }

pub fn Plan.name_of(self, candidate: Candidate) -> Text {
  @races[candidate.office.number].candidates[candidate.place]
}
