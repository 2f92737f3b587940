// The tables in the counting room, and the teams at work on them.
import ../count/batch { Batch, Stage }
import ../count/election { Team }

pub table Station | label: Str     | phrase: Str {
  check_in        | "Check-in"     | "check-in"
  review          | "Review"       | "review"
  first_tally     | "First tally"  | "the first tally"
  second_tally    | "Second tally" | "the second tally"
}

pub table station_of(stage: Stage) -> Station? {
  :check_in                                    => Station.check_in
  :review                                      => Station.review
  :first_tally                                 => Station.first_tally
  :second_tally(_)                             => Station.second_tally
  :expected or :halted(_, _) or :counted(_, _) => none
}

// Its times are in minutes after the polls close.
pub data Job { batch: Size, station: Station, began: Int, ends: Int }

// A team that has no station is on a break.
pub data Crew { team: Team, station: Station?, job: Job? = none }

// The evening begins with one team at each table, and one to spare.
pub fn opening_crews() -> List<Crew> {
  Team.all.map(team => Crew { team, station: Station.all.get(Int(team)) })
}

pub fn Station.minutes_for(self, batch: Batch) -> Int {
  match self {
    :check_in => 3
    :review => if batch.kind is :absentee { 8 } else { 4 }
    :first_tally | :second_tally => 3 + batch.due() / 6
  }
}
