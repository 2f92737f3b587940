test "a sheet can't have more votes for a seat than it has ballots" {
  expect not Sheet([Ballot { chair: :arden, councilor: :belcourt }]).is_possible_in(:river)
  expect not Sheet([Ballot { chair: :frost, councilor: :garneau }]).is_possible_in(:river)
}

test "a sheet may have a vote for both seats from every ballot, or no ballots at all" {
  full = Sheet([
    Ballot { chair: :arden, councilor: :frost },
    Ballot { chair: :belcourt, councilor: :garneau },
  ])
  expect full.is_possible_in(:river) and Sheet([]).is_possible_in(:river)
}

test "a ballot with two votes for a seat can't hide behind a blank one" (ballot: Ballot) {
  sheet = Sheet([ballot, Ballot { chair: none, councilor: none }])
  if not District.all.any(district => sheet.is_possible_in(district)) { return }
  for seat in Seat.all { expect seat.candidates().sum(it => sheet.votes(it)) <= 1 }
}
