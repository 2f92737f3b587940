// Elections to rehearse: the first evening's, a small one called Spring, the largest, and any that
// a seed can draw.
import random
import ../count/election { Electorate, Office }
import ./plan { BoxPlan, DistrictPlan, Name, Plan, RacePlan, unchallenged }
import ./script { Setup }

const alphabet: List<Name> = ["A", "B", "C", "D", "E", "F", "G", "H", "I", "J", "K", "L"]

pub fn tamarack() -> Plan { Setup {}.election() }

pub const chair = Office { number: 0, electorate: :nation, seats: 1, candidate_count: 3 }

// The first evening's votes, without the envelopes or the thirty ballots that are held back.
pub const before_any_ruling: List<Int> = [274, 189, 98, 76, 149, 93, 94, 39, 82, 28]

pub fn own(election: Plan, seed: Int) -> Setup { Setup { scenario: :own, seed, own: election } }

pub fn spring(votes: List<Size>? = [100, 50, 50, 0], hall: Int = 80, school: Int = 20) -> Plan {
  candidates = alphabet[..(votes?.size else 4)].list()
  Plan {
    title: "Spring",
    districts: [DistrictPlan { name: "North", letter: "N" }],
    races: [RacePlan { name: "Council", electorate: :nation, seats: 2, candidates, votes }],
    boxes: [
      BoxPlan { place: "Hall", district: 0, kind: :local, ballots: hall, arrives: 1 },
      BoxPlan { place: "School", district: 0, kind: :local, ballots: school, arrives: 30 },
    ],
  }
}

pub fn spring_with_south(challenged: Int) -> Plan {
  north = spring()
  Plan {
    title: "Spring",
    districts: north.districts + [DistrictPlan { name: "South", letter: "S" }],
    races: [
      RacePlan { ..north.races[0], electorate: :district(0) },
      RacePlan {
        name: "South seat",
        electorate: :district(1),
        seats: 1,
        candidates: ["E", "F"],
        votes: [25, 0],
      },
    ],
    boxes: north.boxes + [
      BoxPlan { place: "Mail", district: 1, kind: :absentee(challenged), ballots: 25, arrives: 60 },
    ],
  }
}

// It has 40 characters, with nowhere to break the line.
fn widest_name(ending: Str) -> Name { ending.pad_start(40, fill: 'W') }

pub fn largest() -> Plan {
  Plan {
    title: widest_name(""),
    districts: alphabet[..6].map(letter => DistrictPlan { name: widest_name(letter), letter }),
    races: alphabet[..8].map(letter => RacePlan {
      name: widest_name(letter),
      electorate: :nation,
      seats: 5,
      candidates: alphabet.map(it => widest_name(it)),
    }),
    boxes: List.filled_by(20, at => BoxPlan {
      place: widest_name(""),
      district: at % 6,
      kind: if at < 6 { :absentee(20) } else { :local },
      ballots: 300,
      arrives: 1 + at * 12,
    }),
  }
}

// It's often at one of the limits.
fn some_number(edit rng: random.Rng, low: Int, high: Int) -> Int {
  [low, high, rng.between(low, high)][rng.below(3)]
}

// A small election, since the tests count many of them.
pub fn any_election(seed: Int) -> Plan {
  var rng = random.new(seed)
  count = rng.between(1, 3)
  boxes = List.filled_by(count + rng.below(3), at => {
    is_absentee = at < count and rng.chance(0.6)
    BoxPlan {
      place: "Box",
      district: at % count,
      kind: if is_absentee { :absentee(some_number(edit rng, 0, 4)) } else { :local },
      ballots: some_number(edit rng, if is_absentee { 20 } else { 10 }, 30),
      arrives: some_number(edit rng, 1, 239),
    }
  })

  races = List.filled_by(count + rng.below(2), at => {
    electorate: Electorate = if rng.chance(0.3) { :nation } else { :district(at % count) }
    seats = rng.between(1, 5)
    candidates = alphabet[..some_number(edit rng, seats + 1, 12)].list()
    voters = unchallenged(electorate, boxes)
    var votes = List<Size>()
    for _ in candidates {
      votes.push(some_number(edit rng, 0, min(voters, voters * seats - votes.sum())))
    }

    rng.shuffle(edit votes)
    RacePlan {
      name: alphabet[at],
      electorate,
      seats,
      candidates,
      votes: if rng.chance(0.3) { none } else { votes },
    }
  })

  districts = alphabet[..count].map(letter => DistrictPlan { name: letter, letter })
  Plan { title: "Drawn", districts, races, boxes }
}
