import ../count/sheet { Sheet }
import ./helpers { any_election, largest, spring }

test "the votes that were given are dealt, and every ballot has just its district's races" (
  seed: Int,
) {
  election = any_election(seed)
  deliveries = deal(election, seed)
  sheet = Sheet(deliveries.flat_map(it => it.ballots))
  for office in election.offices() {
    dealt = office.candidates().map(it => sheet.votes(it))
    if election.races[office.number].votes is some(given) {
      expect dealt == given
    } else {
      expect dealt.sum() > 0
    }
  }

  for at, box in election.boxes {
    Delivery { ballots, challenges, intake, .. } = deliveries[at]
    expect ballots.size == box.ballots and intake.ballots == ballots.size + challenges.size
    expect box.kind == if intake.kind is :local { :local } else { :absentee(challenges.size) }
    races = places(election.races.size).filter(
      it => election.races[it].electorate is :nation
        or election.races[it].electorate == :district(box.district)
    )
    for ballot in ballots + challenges.map(it => it.ballot) {
      expect ballot.district == box.district and ballot.choices.map(it => it.office.number) == races
      expect ballot.choices.all(
        it => it.ovals.count(is_marked => is_marked) <= election.races[it.office.number].seats
      )
    }
  }
}

test "the seed alone decides which box each vote is in" {
  expect deal(spring(), 1) == deal(spring(), 1) and deal(spring(), 1) != deal(spring(), 2)
}

test "the envelopes have every ground, and from one mark to as many as there are seats" {
  envelopes = deal(largest(), 1).flat_map(it => it.challenges)
  expect Set.of(envelopes.map(it => if it.ground is :late(_) {
    Ground.late(0)
  } else {
    it.ground
  })).size == 7

  expect Set.of(envelopes.map(it => it.ballot.choices[0].ovals.count(is_marked => is_marked))).size
    == 5
}
