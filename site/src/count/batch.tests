import ./helpers { chair, frost, river, tally, uplands }
import ./sheet { written }

fn reviewed(district: District = river) -> Batch {
  Batch(district, :local, 5).after(:arrive).after(:check_in).after(:review)
}

test "two tallies that agree with each other and with intake are counted, once" {
  half_done = reviewed().after(tally(:alder, 3, 2))
  expect half_done.votes(frost) == 0 and half_done.uncounted(:district(river)) == 5
  batch = half_done.after(tally(:birch, 3, 2))
  expect batch.votes(frost) == 3 and batch.uncounted(:district(river)) == 0
  expect batch.after(tally(:cedar, 3, 2)) fails Refusal.out_of_order
  expect batch.after(:recount) fails Refusal.out_of_order
}

test "tallies that differ halt the batch until two new ones agree" {
  batch = reviewed().after(tally(:alder, 3, 2)).after(tally(:birch, 2, 3))
  expect batch.is_halted() and batch.votes(frost) == 0 and batch.uncounted(:nation) == 5
  expect batch.after(tally(:cedar, 3, 2)) fails Refusal.out_of_order
  expect batch.after(:recount).after(tally(:alder, 3, 2)).after(tally(:birch, 3, 2)).is_counted()
}

test "tallies that agree are still halted if they're over or under intake" {
  for_frost = each(2, 4)
  expect reviewed()
    .after(tally(:alder, for_frost, 2))
    .after(tally(:birch, for_frost, 2))
    .is_halted()
}

test "a team can't confirm its own tally" {
  expect reviewed().after(tally(:alder, 3, 2)).after(tally(:alder, 3, 2)) fails Refusal.same_team
}

test "a batch can't skip a table, or have votes for another district's seat" {
  expect Batch(river, :local, 5).after(:arrive).after(:review) fails Refusal.out_of_order
  expect reviewed(district: uplands).after(tally(:alder, 3, 2)) fails Refusal.impossible_sheet
}

test "a sheet with more votes for the chair than ballots is refused at either tally" {
  sheet = written(5, chair, [5, 5, 0])
  impossible = Step.tally(Tally { team: :birch, sheet })
  expect reviewed().after(impossible) fails Refusal.impossible_sheet
  expect reviewed().after(tally(:alder, 3, 2)).after(impossible) fails Refusal.impossible_sheet
}
