// The counting arguments that a race's claims rest on.
part of race

// How many could end with as many votes as this candidate has now, who is one of them.
spec fn in_reach(ledger: Ledger, one: Candidate) -> Int {
  outstanding = still_out(ledger, one.office.electorate)
  on_the_ballot(one.office)
    .count(it => is_running(ledger, it) and total(ledger, it) + outstanding >= total(ledger, one))
}

proof fn within_own_reach(ledger: Ledger, one: Candidate) {
  require is_running(ledger, one)
  claim is_beyond_reach(ledger, one) == (in_reach(ledger, one) <= one.office.seats)

  outstanding = still_out(ledger, one.office.electorate)
  count_differs_at(
    on_the_ballot(one.office),
    one.place,
    it => is_running(ledger, it) and total(ledger, it) + outstanding >= total(ledger, one),
    it => is_running(ledger, it)
      and it != one
      and total(ledger, it) + outstanding >= total(ledger, one),
  )
}

// What `fate_of` counts is what the claims mean.
proof fn fates_are_right(
  ledger: Ledger,
  one: Candidate,
  totals: [Int],
  outstanding: Int,
  votes: Int,
) {
  require is_running(ledger, one)
  require totals
    == on_the_ballot(one.office).filter(it => is_running(ledger, it)).map(it => total(ledger, it))
  require outstanding == still_out(ledger, one.office.electorate) and votes == total(ledger, one)
  claim is_beyond_reach(ledger, one)
    == (totals.count(other => other + outstanding >= votes) <= one.office.seats)
  claim is_out(ledger, one)
    == (totals.count(other => other > votes + outstanding) >= one.office.seats)
  claim not (is_beyond_reach(ledger, one) and is_out(ledger, one))
  claim is_level(ledger, one)
    == (outstanding == 0 and not is_beyond_reach(ledger, one) and not is_out(ledger, one))

  within_own_reach(ledger, one)
}

pub proof fn no_more_winners_than_seats(ledger: Ledger, office: Office) {
  claim seats_filled(ledger, office) <= office.seats

  // Every winner is within reach of the one with the fewest votes.
  winners = on_the_ballot(office).filter(it => is_beyond_reach(ledger, it))
  if winners.size > 0 {
    last = farthest(ledger, winners, :lowest)
    prove last.office == office and is_beyond_reach(ledger, last)
    prove every it in on_the_ballot(office) {
      if is_beyond_reach(ledger, it) { total(ledger, it) >= total(ledger, last) }
    }

    within_own_reach(ledger, last)
  }
}

// At the end, a seat is empty just when candidates are level across the last one.
proof fn full_or_level(ledger: Ledger, office: Office) {
  require still_out(ledger, office.electorate) == 0
  claim (seats_filled(ledger, office) == office.seats)
    == not any it in on_the_ballot(office) { is_level(ledger, it) }

  field = on_the_ballot(office)
  no_more_winners_than_seats(ledger, office)
  prove every it in field {
    is_beyond_reach(ledger, it) == (is_running(ledger, it) and in_reach(ledger, it) <= office.seats)
  } by {
    if is_running(ledger, it) { within_own_reach(ledger, it) }
  }

  // Every winner is above anyone who is level.
  if field.first_where(it => is_level(ledger, it)) is some(level) {
    prove every it in field {
      if is_beyond_reach(ledger, it) { total(ledger, it) > total(ledger, level) }
    } by {
      prove if total(ledger, it) <= total(ledger, level) {
        in_reach(ledger, it) >= in_reach(ledger, level)
      }
    }

    prove seats_filled(ledger, office)
      <= field.count(it => is_running(ledger, it) and total(ledger, it) > total(ledger, level))
  }

  // Only winners are above the best of the rest.
  rest = field.filter(it => is_running(ledger, it) and not is_beyond_reach(ledger, it))
  if rest.size > 0 {
    best = farthest(ledger, rest, :highest)
    within_own_reach(ledger, best)
    prove in_reach(ledger, best)
      == field.count(it => is_running(ledger, it) and total(ledger, it) >= total(ledger, best))
    prove best.office == office and not is_beyond_reach(ledger, best)
    prove every it in field {
      if is_running(ledger, it) and total(ledger, it) > total(ledger, best) {
        is_beyond_reach(ledger, it)
      }
    }

    prove field.count(it => is_running(ledger, it) and total(ledger, it) > total(ledger, best))
      <= seats_filled(ledger, office)
    prove if seats_filled(ledger, office) < office.seats { is_level(ledger, best) }
  }
}

type End = lowest | highest

spec fn farthest(ledger: Ledger, names: [Candidate], end: End) -> Candidate {
  require names.size > 0
  claim names.has(result)
  claim every it in names {
    if end is :lowest {
      total(ledger, result) <= total(ledger, it)
    } else {
      total(ledger, result) >= total(ledger, it)
    }
  }

  last = names[names.size - 1]
  if names.size == 1 { return last }
  other = farthest(ledger, names[..names.size - 1], end)
  if (total(ledger, last) < total(ledger, other)) == (end is :lowest) { last } else { other }
}
