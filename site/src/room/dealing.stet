// The practice ballots: how they're marked, and which boxes they come in.
import random
import ../count/ballot { Ballot, Choice }
import ../count/election { District, Office }
import ../count/ledger { Intake }
import ./ordinance { Ground }
import ./plan { Plan, places, unchallenged }

// An envelope that will be challenged, and the ballot that's sealed in it.
pub data Challenge { ground: Ground, ballot: Ballot }

pub data Delivery {
  place: Text,
  arrives: Int,
  intake: Intake,
  ballots: List<Ballot>,
  challenges: List<Challenge>,
}

// An envelope that's settled beforehand. `marks` has the place of its one choice in each of its
// district's races.
pub data GivenEnvelope { district: District, ground: Ground, marks: List<Size> }

// The seed decides which box each vote is in, and what's in each envelope unless they're given. All
// the piles are shuffled before any envelope is drawn, so giving them changes no other ballot.
pub fn deal(election: Plan, seed: Int, envelopes: List<GivenEnvelope>? = none) -> List<Delivery> {
  var rng = random.new(seed)
  var piles = election.offices().map(office => shuffled_pile(election, office, edit rng))
  election.boxes.map(box => {
    offices = election.offices_in(box.district)
    ballots = List.filled_by(box.ballots, _ => Ballot {
      district: box.district,
      choices: offices.map(office => piles[office.number].pop() else panic("a pile ran out")),
    })

    challenged = if box.kind is :absentee(count) { count } else { 0 }
    challenges = List.filled_by(challenged, nth => if envelopes is some(given) {
      given_envelope(given.filter(it => it.district == box.district)[nth], offices)
    } else {
      drawn_envelope(box.district, offices, edit rng)
    })

    intake = Intake {
      district: box.district,
      kind: if box.kind is :local { :local } else { :absentee },
      ballots: ballots.size + challenges.size,
    }

    Delivery { place: box.place, arrives: box.arrives, intake, ballots, challenges }
  })
}

// What each of a race's voters chose, with the first to be dealt last.
fn shuffled_pile(election: Plan, office: Office, edit rng: random.Rng) -> List<Choice> {
  voters = unchallenged(office.electorate, election.boxes)
  votes = election.races[office.number].votes else drawn_votes(office, voters, edit rng)

  // The votes go round the voters in turn. Nobody has enough to reach a voter twice, and together
  // they go round at most once for each seat.
  var marked = List.filled(voters, List<Size>()), given = 0
  for place, count in votes {
    for turn in given..given + count { marked[turn % voters].push(place) }
    given += count
  }

  var pile = marked.map(chosen => Choice(office, chosen))
  rng.shuffle(edit pile)
  pile.reversed()
}

// With several seats, a favorite's share could be more than a vote from every voter.
fn drawn_votes(office: Office, voters: Int, edit rng: random.Rng) -> List<Size> {
  support = office.candidates().map(_ => rng.between(50, 100))
  support.map(share => min(voters, voters * office.seats * share / support.sum()))
}

fn given_envelope(given: GivenEnvelope, offices: [Office]) -> Challenge {
  choices = List.filled_by(offices.size, at => Choice(offices[at], [given.marks[at]]))
  Challenge { ground: given.ground, ballot: Ballot { district: given.district, choices } }
}

fn drawn_envelope(district: District, offices: [Office], edit rng: random.Rng) -> Challenge {
  grounds: List<Ground> = [
    :late(rng.between(9 * 60, 20 * 60)),
    :unsigned(is_cured: rng.chance(0.5)),
    :unwitnessed,
    :off_roll(is_enrolled: rng.chance(0.5)),
    :voted_in_person,
  ]
  choices = offices.map(office => {
    marks = rng.between(1, office.seats)
    Choice(office, rng.sample(places(office.candidate_count), marks))
  })

  // allow(slow-guard): a ballot has at most eight races.
  Challenge { ground: grounds[rng.below(grounds.size)], ballot: Ballot { district, choices } }
}
