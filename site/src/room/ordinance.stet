// The rules that the board sets for itself, and what they say about a challenged envelope.
import ../count/ledger { Ruling }

// Times of day are in minutes after midnight.
pub table Deadline | label: Str | time: Int {
  noon             | "noon"     | 12 * 60
  five             | "5:00 pm"  | 17 * 60
  eight            | "8:00 pm"  | 20 * 60
}

pub table Tiebreak | label: Str {
  runoff           | "a runoff election"
  lot              | "a drawing of lots"
}

pub data Ordinance {
  deadline: Deadline = :five,
  needs_witness: Bool = true,
  allows_cure: Bool = true,
  needs_fresh_teams: Bool = false,
  tiebreak: Tiebreak = :runoff,
}

// Why an envelope was challenged, with what the clerk has found out about it.
pub type Ground =
  | late(stamped: Int)
  | unsigned(is_cured: Bool)
  | unwitnessed
  | off_roll(is_enrolled: Bool)
  | voted_in_person

pub fn Ordinance.calls_for(self, ground: Ground) -> Ruling {
  counts = match ground {
    :late(stamped) => stamped <= @deadline.time
    :unsigned(is_cured) => is_cured and @allows_cure
    :unwitnessed => not @needs_witness
    :off_roll(is_enrolled) => is_enrolled
    :voted_in_person => false
  }

  if counts { :accept } else { :reject }
}
