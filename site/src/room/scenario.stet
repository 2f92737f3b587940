// The practice ballots: how they're marked, and which boxes they come in.
import random
import ../count/election { Candidate, District, Seat }
import ../count/ledger { Intake }
import ../count/batch { Kind }
import ../count/sheet { Ballot, ForChair, ForCouncilor }
import ./ordinance { Ground }

pub table Scenario | label: Str              | summary: Str {
  close            | "Down to the envelopes" | "One seat turns on how the challenges are decided."
  clear            | "A clear night"         | "Wide leads. See how early each seat can be settled."
  dead_heat        | "A dead heat"           | "The race for chair could hardly be closer."
  unseen           | "Sight unseen"          | "The votes are drawn at random, so nobody knows the result."
}

// The votes on the ballots that nobody challenges. Any ballots that are left over are blank.
table scripted_votes(scenario: Scenario, seat: Seat) -> List<Size>? {
  :close     | :chair     => [291, 196, 104]
  :clear     | :chair     => [372, 141, 80]
  :dead_heat | :chair     => [247, 245, 101]
  :close     | :river     => [99, 98]
  :unseen    | _          => none
  _          | :river     => [131, 64]
  _          | :lakeshore => [78, 157]
  _          | :uplands   => [41, 86, 30]
}

// `ballots` leaves out those that will be challenged, and `arrives` is in minutes after the polls
// close.
table Source | place: Str        | district: District | kind: Kind | ballots: Size | arrives: Int {
  l1         | "Community Hall"  | :lakeshore         | :local     | 84            | 1
  r1         | "Fish Hatchery"   | :river             | :local     | 78            | 4
  l2         | "Absentee"        | :lakeshore         | :absentee  | 46            | 8
  u1         | "Fire Hall"       | :uplands           | :local     | 66            | 16
  r2         | "Absentee"        | :river             | :absentee  | 60            | 24
  l3         | "Day School"      | :lakeshore         | :local     | 72            | 34
  u2         | "Absentee"        | :uplands           | :absentee  | 40            | 44
  r3         | "Health Clinic"   | :river             | :local     | 62            | 55
  l4         | "Elders' Center"  | :lakeshore         | :local     | 38            | 66
  u3         | "Forestry Office" | :uplands           | :local     | 54            | 80
}

// An envelope that will be challenged, and the ballot that's sealed in it.
pub data Challenge { ground: Ground, ballot: Ballot }

fn sealed(ground: Ground, chair: ForChair, councilor: ForCouncilor) -> Challenge {
  Challenge { ground, ballot: Ballot { chair, councilor } }
}

fn challenges_in(district: District) -> List<Challenge> {
  match district {
    :lakeshore => [
      sealed(:late(15 * 60 + 40), :belcourt, :dumont),
      sealed(:voted_in_person, :corbin, :dumont),
      sealed(:unsigned(is_cured: true), :arden, :ellery),
    ]
    :river => [
      sealed(:late(18 * 60 + 15), :arden, :frost),
      sealed(:off_roll(is_enrolled: true), :belcourt, :garneau),
      sealed(:unwitnessed, :corbin, :frost),
      sealed(:unsigned(is_cured: true), :corbin, :garneau),
    ]
    :uplands => [
      sealed(:off_roll(is_enrolled: false), :arden, :hale),
      sealed(:late(17 * 60), :belcourt, :jourdain),
      sealed(:unsigned(is_cured: false), :belcourt, :ives),
    ]
  }
}

pub data Delivery {
  place: Text,
  arrives: Int,
  intake: Intake,
  ballots: List<Ballot>,
  challenges: List<Challenge>,
}

// The seed decides which of a district's boxes each ballot is in.
pub fn Scenario.deliveries(self, seed: Int) -> List<Delivery> {
  var rng = random.new(seed)
  var marks = Seat.all.map(seat => shuffled_marks(self, seat, edit rng))
  Source.all.map(source => {
    ballots = List.filled_by(source.ballots, _ => deal(edit marks, source.district))
    challenges: List<Challenge> = if source.kind is :absentee {
      challenges_in(source.district)
    } else {
      []
    }

    intake = Intake {
      district: source.district,
      kind: source.kind,
      ballots: ballots.size + challenges.size,
    }

    Delivery { place: source.place, arrives: source.arrives, intake, ballots, challenges }
  })
}

// `marks` has a pile for each seat.
fn deal(edit marks: List<List<Candidate?>>, district: District) -> Ballot {
  own_seat = Seat.all.first_where(seat => seat.electorate == :district(district))
    else panic("a district has no seat")
  Ballot { chair: marks[Int(Seat.chair)].remove(0), councilor: marks[Int(own_seat)].remove(0) }
}

fn shuffled_marks(scenario: Scenario, seat: Seat, edit rng: random.Rng) -> List<Candidate?> {
  voters = Source.all.filter(it => seat.electorate.has(it.district)).sum(it => it.ballots)
  votes = scripted_votes(scenario, seat) else drawn_votes(seat, voters, edit rng)
  var marks = List<Candidate?>()
  for at, candidate in seat.candidates() { marks.grow_by(votes[at], candidate) }
  marks.grow_by(voters - marks.size, none)
  rng.shuffle(edit marks)
  marks
}

fn drawn_votes(seat: Seat, voters: Int, edit rng: random.Rng) -> List<Size> {
  support = seat.candidates().map(_ => rng.between(50, 100))
  support.map(share => voters * share / support.sum())
}
