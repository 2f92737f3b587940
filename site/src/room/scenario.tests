import ../count/sheet { Sheet }

test "every box holds what intake says, marked for its own district" (
  scenario: Scenario,
  seed: Int,
) {
  deliveries = scenario.deliveries(seed)
  expect deliveries.sum(it => it.intake.ballots) == 610
  for delivery in deliveries {
    expect delivery.ballots.size + delivery.challenges.size == delivery.intake.ballots
    expect Sheet(delivery.ballots).is_possible_in(delivery.intake.district)
  }
}

test "a scripted evening has the same votes however they're shuffled" (seed: Int) {
  sheet = Sheet(Scenario.close.deliveries(seed).flat_map(it => it.ballots))
  expect Candidate.all.map(it => sheet.votes(it)) == [291, 196, 104, 78, 157, 99, 98, 41, 86, 30]
}

// A sheet can't show this of a ballot if there's a blank one to make up for it.
test "every ballot, even a sealed one, has at most one vote for each of its own two seats" (
  scenario: Scenario,
  seed: Int,
) {
  for delivery in scenario.deliveries(seed) {
    for ballot in delivery.ballots + delivery.challenges.map(it => it.ballot) {
      if ballot.chair is some(name) { expect name.seat == :chair }
      if ballot.councilor is some(name) {
        expect name.seat.electorate == :district(delivery.intake.district)
      }
    }
  }
}
