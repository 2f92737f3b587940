// The evenings that the board can choose from. Tamarack Narrows and its people are invented.
import ./dealing { GivenEnvelope }
import ./plan { BoxPlan, DistrictPlan, Plan, RacePlan }

pub table Scenario | label: Str              | summary: Str {
  close            | "Down to the envelopes" | "One seat turns on how the challenges are decided."
  clear            | "A clear night"         | "Wide leads. See how early each seat can be settled."
  dead_heat        | "A dead heat"           | "The race for chair could hardly be closer."
  unseen           | "Sight unseen"          | "The votes are drawn at random, so nobody knows the result."
  own              | "Our own election"      | "Enter your board's districts, races and boxes."
}

// `own` is the board's last own election. Until there is one, Tamarack Narrows stands in for it.
pub fn Scenario.election(self, own: Plan?) -> Plan {
  match self {
    :close => tamarack_narrows(votes: [[291, 196, 104], [78, 157], [99, 98], [41, 86, 30]])
    :clear => tamarack_narrows(votes: [[372, 141, 80], [78, 157], [131, 64], [41, 86, 30]])
    :dead_heat => tamarack_narrows(votes: [[247, 245, 101], [78, 157], [131, 64], [41, 86, 30]])
    :unseen => tamarack_narrows()
    :own => own else tamarack_narrows()
  }
}

// The set evenings all have the same envelopes, whatever the seed, so that the board's rules can
// decide a seat. An own election has none given, so its envelopes are drawn.
pub fn Scenario.envelopes(self) -> List<GivenEnvelope>? {
  match self {
    :close | :clear | :dead_heat | :unseen => tamarack_envelopes
    :own => none
  }
}

const lakeshore = 0
const river = 1
const uplands = 2

// `votes` has each race's votes on the ballots that nobody challenges, and any ballots that are
// left over are blank. Without it, they're drawn.
fn tamarack_narrows(votes: List<List<Size>> = []) -> Plan {
  Plan {
    title: "Tamarack Narrows Nation",
    districts: [
      DistrictPlan { name: "Lakeshore", letter: "L" },
      DistrictPlan { name: "River", letter: "R" },
      DistrictPlan { name: "Uplands", letter: "U" },
    ],
    races: [
      RacePlan {
        name: "Council Chair",
        electorate: :nation,
        seats: 1,
        candidates: ["Marlene Arden", "Tom Belcourt", "Joy Corbin"],
        votes: votes.get(0),
      },
      RacePlan {
        name: "Lakeshore seat",
        electorate: :district(lakeshore),
        seats: 1,
        candidates: ["Ray Dumont", "Nadine Ellery"],
        votes: votes.get(1),
      },
      RacePlan {
        name: "River seat",
        electorate: :district(river),
        seats: 1,
        candidates: ["Lena Frost", "Wes Garneau"],
        votes: votes.get(2),
      },
      RacePlan {
        name: "Uplands seat",
        electorate: :district(uplands),
        seats: 1,
        candidates: ["Curtis Hale", "Dolores Ives", "Sam Jourdain"],
        votes: votes.get(3),
      },
    ],
    boxes: [
      BoxPlan {
        place: "Community Hall",
        district: lakeshore,
        kind: :local,
        ballots: 84,
        arrives: 1,
      },
      BoxPlan { place: "Fish Hatchery", district: river, kind: :local, ballots: 78, arrives: 4 },
      BoxPlan {
        place: "Absentee",
        district: lakeshore,
        kind: :absentee(3),
        ballots: 46,
        arrives: 8,
      },
      BoxPlan { place: "Fire Hall", district: uplands, kind: :local, ballots: 66, arrives: 16 },
      BoxPlan { place: "Absentee", district: river, kind: :absentee(4), ballots: 60, arrives: 24 },
      BoxPlan { place: "Day School", district: lakeshore, kind: :local, ballots: 72, arrives: 34 },
      BoxPlan {
        place: "Absentee",
        district: uplands,
        kind: :absentee(3),
        ballots: 40,
        arrives: 44,
      },
      BoxPlan { place: "Health Clinic", district: river, kind: :local, ballots: 62, arrives: 55 },
      BoxPlan {
        place: "Elders' Center",
        district: lakeshore,
        kind: :local,
        ballots: 38,
        arrives: 66,
      },
      BoxPlan {
        place: "Forestry Office",
        district: uplands,
        kind: :local,
        ballots: 54,
        arrives: 80,
      },
    ],
  }
}

// Each marks its choice for chair, and then for councilor.
const tamarack_envelopes: List<GivenEnvelope> = [
  GivenEnvelope { district: lakeshore, ground: :late(15 * 60 + 40), marks: [1, 0] },
  GivenEnvelope { district: lakeshore, ground: :voted_in_person, marks: [2, 0] },
  GivenEnvelope { district: lakeshore, ground: :unsigned(is_cured: true), marks: [0, 1] },
  GivenEnvelope { district: river, ground: :late(18 * 60 + 15), marks: [0, 0] },
  GivenEnvelope { district: river, ground: :off_roll(is_enrolled: true), marks: [1, 1] },
  GivenEnvelope { district: river, ground: :unwitnessed, marks: [2, 0] },
  GivenEnvelope { district: river, ground: :unsigned(is_cured: true), marks: [2, 1] },
  GivenEnvelope { district: uplands, ground: :off_roll(is_enrolled: false), marks: [0, 0] },
  GivenEnvelope { district: uplands, ground: :late(17 * 60), marks: [1, 2] },
  GivenEnvelope { district: uplands, ground: :unsigned(is_cured: false), marks: [1, 1] },
]
