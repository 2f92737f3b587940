import codec
import sha256
import ../count/sheet { Sheet }
import ./helpers { spring_with_south }
import ./script { Setup }

test "every box holds what intake says, marked for its own district" (
  scenario: Scenario,
  seed: Int,
) {
  deliveries = Setup { scenario, seed }.deliveries()
  expect deliveries.sum(it => it.intake.ballots) == 610
  for delivery in deliveries {
    expect delivery.ballots.size + delivery.challenges.size == delivery.intake.ballots
    expect Sheet(delivery.ballots).is_possible_in(delivery.intake.district)
  }
}

test "a scripted evening has the same votes however they're shuffled" (seed: Int) {
  offices = Setup {}.election().offices()
  sheet = Sheet(Setup { seed }.deliveries().flat_map(it => it.ballots))
  expect offices.flat_map(it => it.candidates()).map(it => sheet.votes(it))
    == [291, 196, 104, 78, 157, 99, 98, 41, 86, 30]
}

// A sheet can't show this of a ballot if there's a blank one to make up for it.
test "every ballot, even a sealed one, has at most one vote for each of its own two seats" (
  scenario: Scenario,
  seed: Int,
) {
  deliveries = Setup { scenario, seed }.deliveries()
  for delivery in deliveries {
    for ballot in delivery.ballots + delivery.challenges.map(it => it.ballot) {
      district = delivery.intake.district
      expect ballot.choices.map(it => it.office.electorate) == [:nation, :district(district)]
      expect ballot.choices.all(choice => choice.ovals.count(it => it) <= 1)
    }
  }
}

// A saved count has only its seed. These returns are from before races had several seats.
test "a seed deals the ballots that it always has" {
  setup = Setup { scenario: :unseen, seed: 7 }
  offices = setup.election().offices()
  sheets = setup.deliveries().map(it => Sheet(it.ballots))
  returns = [0, 1, 9].map(
    at => offices.flat_map(it => it.candidates()).map(it => "{sheets[at].votes(it)}").join(" ")
  )
  expect returns
    == ["24 22 38 51 32 0 0 0 0 0", "24 25 29 0 0 47 30 0 0 0", "17 11 26 0 0 0 0 13 20 20"]
}

// It covers every mark on every ballot, in the order that they lie, and each envelope's ground. If
// one changes, a saved count would open with other ballots.
fn fingerprint(scenario: Scenario, own: Plan?) -> Text {
  var paper = ""
  for seed in [1, 7, 999_999] {
    for box in Setup { scenario, seed, own }.opening().boxes {
      for ballot in box.ballots.value + box.challenges.map(it => it.ballot) {
        for choice in ballot.choices { paper.add("{choice.office.number}{choice.ovals}") }
      }

      paper.add("{box.code} {box.challenges.map(it => it.ground)}")
    }
  }

  codec.hex(sha256.sha256(paper)[..6])
}

test fingerprint {
  :close, none                 => "aae3cf7be1d9"
  :clear, none                 => "db979dd4a13d"
  :dead_heat, none             => "d2775ea889fc"
  :unseen, none                => "faaa1f1ce966"
  :own, none                   => "f178fff88294"
  :own, spring_with_south(5)   => "a3d009b6f85e"
  :close, spring_with_south(5) => "aae3cf7be1d9"
}
