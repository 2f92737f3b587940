import ./ballot { Ballot, Choice }
import ./batch { Step, Tally }
import ./election { Candidate, District, Office, Team }
import ./ledger { Intake, Ledger }
import ./race { Fate, Race }
import ./sheet { Sheet, written }

pub const river: District = 1
pub const uplands: District = 2

pub const chair = Office { number: 0, electorate: :nation, seats: 1, candidate_count: 3 }

pub const river_seat = Office {
  number: 1,
  electorate: :district(river),
  seats: 1,
  candidate_count: 2,
}

pub const council = Office { number: 2, electorate: :nation, seats: 2, candidate_count: 4 }
pub const offices: List<Office> = [chair, river_seat, council]

pub const arden = Candidate { office: chair, place: 0 }
pub const belcourt = Candidate { office: chair, place: 1 }
pub const frost = Candidate { office: river_seat, place: 0 }
pub const garneau = Candidate { office: river_seat, place: 1 }

pub fn river_ballot(marks: [Candidate]) -> Ballot {
  choices = offices.map(office => {
    Choice(office, marks.filter(it => it.office == office).map(it => it.place))
  })

  Ballot { district: river, choices }
}

// A tally of River ballots, which all leave the other races blank.
pub fn tally(team: Team, for_frost: Size, for_garneau: Size) -> Step {
  stack = List.filled(for_frost, river_ballot([frost]))
    + List.filled(for_garneau, river_ballot([garneau]))
  :tally(Tally { team, sheet: Sheet(stack) })
}

pub fn review(edit ledger: Ledger, at: Size, challenges: Size = 0, holds_back: Bool = false) {
  ledger.record(at, :arrive)
  ledger.record(at, :check_in)
  for _ in 0..challenges { ledger.challenge(at) }
  if holds_back { ledger.hold_back(at) }
  ledger.record(at, :review)
}

pub fn tally_twice(edit ledger: Ledger, at: Size, for_frost: Size, for_garneau: Size) {
  ledger.record(at, tally(:alder, for_frost, for_garneau))
  ledger.record(at, tally(:birch, for_frost, for_garneau))
}

pub fn ledger_with(office: Office, votes: List<Size>, uncounted: Size) -> Ledger {
  var ledger =
    Ledger([1000, uncounted].map(ballots => Intake { district: river, kind: :local, ballots }))
  review(edit ledger, 0)
  sheet = written(1000, office, votes)
  ledger.record(0, :tally(Tally { team: :alder, sheet }))
  ledger.record(0, :tally(Tally { team: :birch, sheet }))
  ledger
}

// A race's standing, and then each candidate's fate.
pub fn fates_in(contest: Race) -> Text {
  "{contest.standing.name}: {contest.runners.map(it => it.fate.name).join(" ")}"
}

pub type Few = u8 where it <= 6
pub type Field = List<Few> where 2 <= it.size <= 7

// Sorting the totals shows who has a seat outright, and who doesn't even tie for one.
pub fn outcome(totals: [Int], seats: Int, place: Size) -> Fate {
  ranked = totals.sorted().reversed()
  if ranked.size == seats or totals[place] > ranked[seats] { return :elected }
  if totals[place] < ranked[seats - 1] { :out } else { :tied }
}
