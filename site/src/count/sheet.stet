// The sheet that a team fills in when it tallies a stack of ballots.
import ./ballot { Ballot }
import ./election { Candidate, District, Office, on_the_ballot }

data Column { office: Office, lines: List<Size> } where lines.size == office.candidate_count

pub type Sheet { pub readonly ballots: Size, columns: List<Column> }

pub fn Sheet.new(stack: [Ballot]) -> Sheet {
  claim result.ballots == stack.size
  claim every candidate: Candidate {
    result.votes(candidate) == stack.count(it => it.marks(candidate))
  }

  Sheet { ballots: stack.size, columns: offices_on(stack).map(office => column_for(office, stack)) }
}

fn offices_on(stack: [Ballot]) -> List<Office> {
  claim every ballot in stack {
    every choice in ballot.choices { result.has(choice.office) }
  }

  var offices = List<Office>()
  for ballot in stack {
    for choice in ballot.choices {
      if not offices.has(choice.office) { offices.push(choice.office) }
    }
  }

  offices
}

fn column_for(office: Office, stack: [Ballot]) -> Column {
  Column { office, lines: office.candidates().map(candidate => marks_for(candidate, stack)) }
}

fn marks_for(candidate: Candidate, stack: [Ballot]) -> Size {
  stack.count(ballot => ballot.marks(candidate))
}

pub fn Sheet.votes(self, candidate: Candidate) -> Size {
  column = @columns.first_where(it => it.office == candidate.office) else return 0
  column.lines[candidate.place]
}

// Each ballot that has a race on it can give a candidate one vote, and the race one for each seat.
pub fn Sheet.is_possible_in(self, district: District) -> Bool {
  claim result == is_possible(self, district)
  claim if result {
    every candidate: Candidate {
      @votes(candidate) <= voting(self, district, candidate.office)
    }
  }

  prove every candidate: Candidate {
    on_the_ballot(candidate.office)[candidate.place] == candidate
  }

  @columns.all(column => @is_possible_for(column.office, district))
}

fn Sheet.is_possible_for(self, office: Office, district: District) -> Bool {
  claim result == race_is_possible(self, district, office)

  voters = if office.electorate.has(district) { @ballots } else { 0 }
  field = office.candidates()
  field.all(it => @votes(it) <= voters) and field.sum(it => @votes(it)) <= office.seats * voters
}

pub spec fn is_possible(sheet: Sheet, district: District) -> Bool {
  every office: Office { race_is_possible(sheet, district, office) }
}

spec fn race_is_possible(sheet: Sheet, district: District, office: Office) -> Bool {
  voters = voting(sheet, district, office)
  (every candidate in on_the_ballot(office) { sheet.votes(candidate) <= voters })
    and votes_in_race(sheet, office) <= office.seats * voters
}

// How many of the sheet's ballots have this race on them.
spec fn voting(sheet: Sheet, district: District, office: Office) -> Int {
  if office.electorate.has(district) { sheet.ballots } else { 0 }
}

pub spec fn votes_in_race(sheet: Sheet, office: Office) -> Int {
  on_the_ballot(office).sum(candidate => sheet.votes(candidate))
}

// Nobody gives a candidate two votes, or a race more votes than it has seats, or votes in another
// district's race, whatever the other ballots in the stack have on them.
pub proof fn one_ballot_one_vote(ballot: Ballot) {
  claim is_possible(Sheet([ballot]), ballot.district)
}
