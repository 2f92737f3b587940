// A sheet that no stack could give, on which each of these rivals has every ballot's vote.
pub fn overvoted(ballots: Size, rivals: [Candidate]) -> Sheet {
  Sheet { ballots, lines: Candidate.all.map(it => if rivals.has(it) { ballots } else { 0 }) }
}

test "a sheet can't have more votes for a seat than it has ballots" {
  expect not overvoted(1, [:arden, :belcourt]).is_possible_in(:river)
  expect not overvoted(1, [:frost, :garneau]).is_possible_in(:river)
}

test "a sheet may have a vote for both seats from every ballot, or no ballots at all" {
  full = Sheet([
    Ballot { chair: :arden, councilor: :frost },
    Ballot { chair: :belcourt, councilor: :garneau },
  ])
  expect full.is_possible_in(:river) and Sheet([]).is_possible_in(:river)
}

test "a ballot with two votes for a seat can't hide behind a blank one" (ballot: Ballot) {
  sheet = Sheet([ballot, Ballot { chair: none, councilor: none }])
  if not District.all.any(district => sheet.is_possible_in(district)) { return }
  for seat in Seat.all { expect seat.candidates().sum(it => sheet.votes(it)) <= 1 }
}

test "neither half of a ballot takes a candidate from the other" {
  expect ForCouncilor.of(:belcourt) is none and ForChair.of(:jourdain) is none
}
