import ./helpers {
  arden, belcourt, chair, council, frost, garneau, offices, river, river_ballot, river_seat,
  uplands,
}

// A sheet with any figures at all for one race, even ones that no stack could give.
pub fn written(ballots: Size, office: Office, lines: List<Size>) -> Sheet {
  Sheet { ballots, columns: [Column { office, lines }] }
}

test "a sheet counts each mark, and counts a blank ballot as a ballot" {
  sheet = Sheet([river_ballot([arden, frost]), river_ballot([arden]), river_ballot([])])
  expect (sheet.ballots, sheet.votes(arden), sheet.votes(frost), sheet.votes(belcourt))
    == (3, 2, 1, 0)
  expect sheet.is_possible_in(river) and not sheet.is_possible_in(uplands)
}

test "a sheet can't have more votes for a seat than it has ballots" {
  expect not written(1, chair, [1, 1, 0]).is_possible_in(river)
  expect not written(1, river_seat, [1, 1]).is_possible_in(river)
}

test "in a race for two seats, a ballot has two votes, but not for the same candidate" {
  expect written(3, council, [3, 2, 1, 0]).is_possible_in(river)
  expect not written(3, council, [3, 2, 1, 1]).is_possible_in(river)
  expect not written(3, council, [4, 0, 0, 0]).is_possible_in(river)
}

test "a sheet may have a vote for both seats from every ballot, or no ballots at all" {
  full = Sheet([river_ballot([arden, frost]), river_ballot([belcourt, garneau])])
  expect full.is_possible_in(river) and Sheet([]).is_possible_in(river)
}

test "a ballot with too many votes in a race can't hide behind a blank one" (ballot: Ballot) {
  races = ballot.choices.map(choice => choice.office)
  sheet = Sheet([ballot, Ballot { ..ballot, choices: [] }])
  for office in races {
    expect office.candidates().sum(it => sheet.votes(it)) <= office.seats
  }
}
