// The evenings that the board can choose from. Tamarack Narrows and its people are invented.
import ../count/ballot { Ballot, Choice }
import ../count/election { District, Electorate }
import ./dealing { Challenge, Delivery, deal }
import ./ordinance { Ground }
import ./plan { BoxKind, BoxPlan, DistrictPlan, Name, Plan, RacePlan }

pub table Scenario | label: Str              | summary: Str {
  close            | "Down to the envelopes" | "One seat turns on how the challenges are decided."
  clear            | "A clear night"         | "Wide leads. See how early each seat can be settled."
  dead_heat        | "A dead heat"           | "The race for chair could hardly be closer."
  unseen           | "Sight unseen"          | "The votes are drawn at random, so nobody knows the result."
  own              | "Our own election"      | "Enter your board's districts, races and boxes."
}

const lakeshore = 0
const river = 1
const uplands = 2

table Seat  | label: Str       | electorate: Electorate | candidates: List<Name> {
  chair     | "Council Chair"  | :nation                | ["Marlene Arden", "Tom Belcourt", "Joy Corbin"]
  lakeshore | "Lakeshore seat" | :district(lakeshore)   | ["Ray Dumont", "Nadine Ellery"]
  river     | "River seat"     | :district(river)       | ["Lena Frost", "Wes Garneau"]
  uplands   | "Uplands seat"   | :district(uplands)     | ["Curtis Hale", "Dolores Ives", "Sam Jourdain"]
}

// The votes on the ballots that nobody challenges. Any ballots that are left over are blank.
table scripted_votes(scenario: Scenario, seat: Seat) -> List<Size>? {
  :close          | :chair     => [291, 196, 104]
  :clear          | :chair     => [372, 141, 80]
  :dead_heat      | :chair     => [247, 245, 101]
  :close          | :river     => [99, 98]
  :unseen or :own | _          => none
  _               | :river     => [131, 64]
  _               | :lakeshore => [78, 157]
  _               | :uplands   => [41, 86, 30]
}

table Source | place: Str        | district: District | kind: BoxKind | ballots: Size | arrives: Int {
  l1         | "Community Hall"  | lakeshore          | :local        | 84            | 1
  r1         | "Fish Hatchery"   | river              | :local        | 78            | 4
  l2         | "Absentee"        | lakeshore          | :absentee(3)  | 46            | 8
  u1         | "Fire Hall"       | uplands            | :local        | 66            | 16
  r2         | "Absentee"        | river              | :absentee(4)  | 60            | 24
  l3         | "Day School"      | lakeshore          | :local        | 72            | 34
  u2         | "Absentee"        | uplands            | :absentee(3)  | 40            | 44
  r3         | "Health Clinic"   | river              | :local        | 62            | 55
  l4         | "Elders' Center"  | lakeshore          | :local        | 38            | 66
  u3         | "Forestry Office" | uplands            | :local        | 54            | 80
}

// Each envelope's ground, and the places on the ballot of its choices for chair and for councilor.
const envelopes: List<(District, Ground, Size, Size)> = [
  (lakeshore, :late(15 * 60 + 40), 1, 0),
  (lakeshore, :voted_in_person, 2, 0),
  (lakeshore, :unsigned(is_cured: true), 0, 1),
  (river, :late(18 * 60 + 15), 0, 0),
  (river, :off_roll(is_enrolled: true), 1, 1),
  (river, :unwitnessed, 2, 0),
  (river, :unsigned(is_cured: true), 2, 1),
  (uplands, :off_roll(is_enrolled: false), 0, 0),
  (uplands, :late(17 * 60), 1, 2),
  (uplands, :unsigned(is_cured: false), 1, 1),
]

// The board's own election begins as Tamarack Narrows' too.
pub fn Scenario.plan(self) -> Plan {
  Plan {
    title: "Tamarack Narrows Nation",
    districts: [
      DistrictPlan { name: "Lakeshore", letter: "L" },
      DistrictPlan { name: "River", letter: "R" },
      DistrictPlan { name: "Uplands", letter: "U" },
    ],
    races: Seat.all.map(seat => RacePlan {
      name: seat.label,
      electorate: seat.electorate,
      seats: 1,
      candidates: seat.candidates,
      votes: scripted_votes(self, seat),
    }),
    boxes: Source.all.map(it => BoxPlan {
      place: it.place,
      district: it.district,
      kind: it.kind,
      ballots: it.ballots,
      arrives: it.arrives,
    }),
  }
}

pub fn Scenario.deliveries(self, seed: Int) -> List<Delivery> {
  election = @plan()
  deal(election, seed).map(delivery => {
    if delivery.challenges.is_empty() { return delivery }
    Delivery { ..delivery, challenges: sealed_in(election, delivery.intake.district) }
  })
}

fn sealed_in(election: Plan, district: District) -> List<Challenge> {
  offices = election.offices_in(district)
  envelopes.filter(it => it.0 == district).map(((_, ground, chair, councilor)) => {
    choices: List<Choice> = [Choice(offices[0], [chair]), Choice(offices[1], [councilor])]
    Challenge { ground, ballot: Ballot { district, choices } }
  })
}
