import ./helpers { review, tally, tally_twice }

fn two_batches() -> Ledger {
  Ledger([
    Intake { district: :river, kind: :absentee, ballots: 10 },
    Intake { district: :uplands, kind: :local, ballots: 4 },
  ])
}

test "a ballot is outstanding only for the seats that are on it" {
  ledger = two_batches()
  expect Seat.all.map(seat => ledger.outstanding(seat)) == [14, 0, 10, 4]
}

test "challenged envelopes stay outstanding after their batch is counted" {
  var ledger = two_batches()
  review(edit ledger, 0, challenges: 3)
  tally_twice(edit ledger, 0, 5, 2)
  expect (ledger.votes(:frost), ledger.uncounted(:river), ledger.challenged(:river)) == (5, 0, 3)
  expect ledger.record(0, tally(:cedar, 5, 2)) fails Refusal.out_of_order
  expect ledger.challenge(0) fails Refusal.out_of_order
}

test "accepted envelopes make a batch, which counts only after its own two tallies" {
  var ledger = two_batches()
  review(edit ledger, 0, challenges: 3)
  tally_twice(edit ledger, 0, 5, 2)
  ledger.rule(0, :accept)
  ledger.rule(1, :reject)
  ledger.rule(2, :accept)
  expect ledger.rule(1, :accept) fails Refusal.already_ruled
  expect (ledger.votes(:garneau), ledger.uncounted(:river), ledger.challenged(:river)) == (2, 2, 0)
  review(edit ledger, 2)
  tally_twice(edit ledger, 2, 0, 2)
  expect (ledger.votes(:garneau), ledger.outstanding(:river)) == (4, 0)
}

test "an envelope isn't added to a tray that has already left" {
  var ledger = two_batches()
  review(edit ledger, 0, challenges: 2)
  ledger.rule(0, :accept)
  ledger.record(2, :arrive)
  ledger.rule(1, :accept)
  expect ledger.batches.map(batch => batch.intake) == [10, 4, 1, 1]
}

test "the ledger refuses any step but the next, and doesn't take another in its place" {
  var ledger = two_batches()
  steps: List<Step> = [:arrive, :check_in, :review, tally(:alder, 6, 4), :recount]
  for next in steps[..4] {
    for other in steps.filter(step => step != next) {
      expect ledger.record(0, other) fails Refusal.out_of_order
    }

    ledger.record(0, next)
  }

  ledger.record(0, tally(:birch, 4, 6))
  expect ledger.batches[0].is_halted()
  expect ledger.record(0, :review) fails Refusal.out_of_order
}

test "an envelope names the batch that it came from, which can't give up more than it has" {
  var ledger = two_batches()
  ledger.record(1, :arrive)
  ledger.record(1, :check_in)
  for _ in 0..4 { ledger.challenge(1) }
  expect ledger.challenge(1) fails Refusal.out_of_order
  expect ledger.envelopes == List.filled(4, Envelope { batch: 1, district: :uplands })
  expect Seat.all.map(seat => ledger.challenged(seat)) == [4, 0, 0, 4]
}

test "an envelope that has been accepted can't be challenged again" {
  var ledger = two_batches()
  review(edit ledger, 0, challenges: 1)
  ledger.rule(0, :accept)
  ledger.record(2, :arrive)
  ledger.record(2, :check_in)
  expect ledger.challenge(2) fails Refusal.already_ruled
}
