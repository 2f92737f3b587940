import ./helpers { frost, garneau, review, river, tally, tally_twice, uplands }

const electorates: List<Electorate> = [:nation, :district(0), :district(river), :district(uplands)]

fn two_batches() -> Ledger {
  Ledger([
    Intake { district: river, kind: :absentee, ballots: 10 },
    Intake { district: uplands, kind: :local, ballots: 4 },
  ])
}

test "a ballot is outstanding only for the seats that are on it" {
  ledger = two_batches()
  expect electorates.map(it => ledger.outstanding(it)) == [14, 0, 10, 4]
}

test "challenged envelopes stay outstanding after their batch is counted" {
  var ledger = two_batches()
  review(edit ledger, 0, challenges: 3)
  tally_twice(edit ledger, 0, 5, 2)
  expect (
    ledger.votes(frost),
    ledger.uncounted(:district(river)),
    ledger.challenged(:district(river)),
  ) == (5, 0, 3)
  expect ledger.record(0, tally(:cedar, 5, 2)) fails Refusal.out_of_order
  expect ledger.challenge(0) fails Refusal.out_of_order
}

// Of 20 River ballots, 3 are challenged, 10 are held back in batch 1, and 7 go on.
fn after_review() -> Ledger {
  var ledger = Ledger([Intake { district: river, kind: :absentee, ballots: 20 }])
  review(edit ledger, 0, challenges: 3, holds_back: true)
  ledger
}

test "an absentee batch reconciles only without the ballots that were held back" {
  var ledger = after_review()
  for_frost = each(5, 15)
  tally_twice(edit ledger, 0, for_frost, 2)
  expect ledger.batches[0].is_counted() == (for_frost == 5)
  expect ledger.uncounted(:district(river)) == if for_frost == 5 { 10 } else { 17 }
}

test "accepted envelopes join the tray, which counts only after its own two tallies" {
  var ledger = after_review()
  tally_twice(edit ledger, 0, 5, 2)
  ledger.rule(0, :accept)
  ledger.rule(1, :reject)
  ledger.rule(2, :accept)
  expect ledger.rule(1, :accept) fails Refusal.already_ruled
  expect (
    ledger.votes(garneau),
    ledger.uncounted(:district(river)),
    ledger.challenged(:district(river)),
  ) == (2, 12, 0)
  review(edit ledger, 1)
  tally_twice(edit ledger, 1, 0, 12)
  expect (ledger.votes(garneau), ledger.outstanding(:district(river))) == (14, 0)
}

test "an envelope isn't added to a tray that has already left, or given a batch of its own" {
  var ledger = after_review()
  ledger.rule(0, :accept)
  ledger.record(1, :arrive)
  expect ledger.rule(1, :accept) fails Refusal.no_tray
  expect ledger.batches.map(batch => batch.intake) == [20, 11]
}

test "a batch that can't spare ten ballots makes no tray, so its envelope can't be accepted" {
  var ledger = two_batches()
  expect review(edit ledger, 0, challenges: 1, holds_back: true) fails Refusal.out_of_order
  expect ledger.rule(0, :accept) fails Refusal.no_tray
}

test "the ledger refuses any step but the next, and doesn't take another in its place" {
  var ledger = two_batches()
  steps: List<Step> = [:arrive, :check_in, :review, tally(:alder, 6, 4), :recount]
  for next in steps[..4] {
    for other in steps.filter(step => step != next) {
      expect ledger.record(0, other) fails Refusal.out_of_order
    }

    ledger.record(0, next)
  }

  ledger.record(0, tally(:birch, 4, 6))
  expect ledger.batches[0].is_halted()
  expect ledger.record(0, :review) fails Refusal.out_of_order
}

test "an envelope names the batch that it came from, which can't give up more than it has" {
  var ledger = two_batches()
  ledger.record(1, :arrive)
  ledger.record(1, :check_in)
  for _ in 0..4 { ledger.challenge(1) }
  expect ledger.challenge(1) fails Refusal.out_of_order
  expect ledger.envelopes == List.filled(4, Envelope { batch: 1, district: uplands })
  expect electorates.map(it => ledger.challenged(it)) == [4, 0, 0, 4]
}

test "an envelope that has been accepted can't be challenged again" {
  var ledger = after_review()
  ledger.rule(0, :accept)
  ledger.record(1, :arrive)
  ledger.record(1, :check_in)
  expect ledger.challenge(1) fails Refusal.already_ruled
}
