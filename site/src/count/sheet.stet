// Ballots, and the sheet that a team fills in when it tallies a stack of them.
import ./election { Candidate, District, Seat }

pub type ForChair = Candidate where it.seat == :chair
pub type ForCouncilor = Candidate where it.seat != :chair

// A voter may leave either seat blank.
pub data Ballot { chair: ForChair?, councilor: ForCouncilor? }

pub type Sheet { pub readonly ballots: Size, lines: List<Size> }
  where lines.size == Candidate.all.size

pub fn Sheet.new(stack: [Ballot]) -> Sheet {
  claim result.ballots == stack.size
  claim every candidate: Candidate {
    result.votes(candidate) == stack.count(it => it.chair == candidate or it.councilor == candidate)
  }

  lines = Candidate.all.map(candidate => marks_for(candidate, stack))
  Sheet { ballots: stack.size, lines }
}

fn marks_for(candidate: Candidate, stack: [Ballot]) -> Size {
  stack.count(ballot => ballot.chair == candidate or ballot.councilor == candidate)
}

pub fn Sheet.votes(self, candidate: Candidate) -> Size { @lines[Int(candidate)] }

// A seat's candidates can't have more votes between them than there were ballots with it on them.
pub fn Sheet.is_possible_in(self, district: District) -> Bool {
  claim result == is_possible(self, district)
  claim if result {
    every candidate: Candidate {
      @votes(candidate) <= if candidate.seat.electorate.has(district) { @ballots } else { 0 }
    }
  }

  Seat.all.all(seat => {
    marks = seat.candidates().sum(candidate => @votes(candidate))
    marks <= if seat.electorate.has(district) { @ballots } else { 0 }
  })
}

pub spec fn is_possible(sheet: Sheet, district: District) -> Bool {
  every seat: Seat {
    votes_for_seat(sheet, seat) <= if seat.electorate.has(district) { sheet.ballots } else { 0 }
  }
}

// The names are spelled out, so that the claims don't lean on the code that lists a seat's runners.
pub spec fn votes_for_seat(sheet: Sheet, seat: Seat) -> Int {
  match seat {
    :chair => sheet.votes(:arden) + sheet.votes(:belcourt) + sheet.votes(:corbin)
    :lakeshore => sheet.votes(:dumont) + sheet.votes(:ellery)
    :river => sheet.votes(:frost) + sheet.votes(:garneau)
    :uplands => sheet.votes(:hale) + sheet.votes(:ives) + sheet.votes(:jourdain)
  }
}

// Nobody votes twice for a seat, whatever the other ballots in the stack have on them.
pub proof fn one_ballot_one_vote(ballot: Ballot, seat: Seat) {
  claim votes_for_seat(Sheet([ballot]), seat) <= 1
}

test "a sheet counts each mark, and counts a blank ballot as a ballot" {
  sheet = Sheet([
    Ballot { chair: :arden, councilor: :frost },
    Ballot { chair: :arden, councilor: none },
    Ballot { chair: none, councilor: none },
  ])
  expect (sheet.ballots, sheet.votes(:arden), sheet.votes(:frost), sheet.votes(:corbin))
    == (3, 2, 1, 0)
  expect sheet.is_possible_in(:river) and not sheet.is_possible_in(:uplands)
}
