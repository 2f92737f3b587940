// The practice ballots: how they're marked, and which boxes they come in.
import random
import ../count/ballot { Ballot, Choice }
import ../count/election { Office }
import ../count/ledger { Intake }
import ./ordinance { Ground }
import ./plan { BoxPlan, Plan }

// An envelope that will be challenged, and the ballot that's sealed in it.
pub data Challenge { ground: Ground, ballot: Ballot }

pub data Delivery {
  place: Text,
  arrives: Int,
  intake: Intake,
  ballots: List<Ballot>,
  challenges: List<Challenge>,
}

// The seed decides which box each vote is in.
pub fn deal(
  election: Plan,
  seed: Int,
  sealed_in: fn(BoxPlan) -> List<Challenge>,
) -> List<Delivery> {
  var rng = random.new(seed)
  var piles = election.offices().map(office => shuffled_pile(election, office, edit rng))
  election.boxes.map(box => {
    offices = election.offices_in(box.district)
    ballots = List.filled_by(box.ballots, _ => Ballot {
      district: box.district,
      choices: offices.map(office => piles[office.number].pop() else panic("a pile ran out")),
    })

    challenges = sealed_in(box)
    intake = Intake {
      district: box.district,
      kind: if box.kind is :local { :local } else { :absentee },
      ballots: ballots.size + challenges.size,
    }

    Delivery { place: box.place, arrives: box.arrives, intake, ballots, challenges }
  })
}

// What each of a race's voters chose, with the first to be dealt last.
fn shuffled_pile(election: Plan, office: Office, edit rng: random.Rng) -> List<Choice> {
  voters = election.boxes.filter(it => office.electorate.has(it.district)).sum(it => it.ballots)
  votes = election.races[office.number].votes else drawn_votes(office, voters, edit rng)

  // The votes go round the voters in turn. Nobody has enough to reach a voter twice, and together
  // they go round at most once for each seat.
  var marked = List.filled(voters, List<Size>()), given = 0
  for place, count in votes {
    for turn in given..given + count { marked[turn % voters].push(place) }
    given += count
  }

  var pile = marked.map(places => Choice(office, places))
  rng.shuffle(edit pile)
  pile.reversed()
}

fn drawn_votes(office: Office, voters: Int, edit rng: random.Rng) -> List<Size> {
  support = office.candidates().map(_ => rng.between(50, 100))
  support.map(share => voters * share / support.sum())
}
