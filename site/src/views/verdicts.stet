// How a race stands, in words.
import ../count/election { Candidate }
import ../count/race { Race }
import ../room/evening { Evening }
import ./wording { ballots }

pub fn verdict(room: Evening, contest: Race) -> Text {
  winners = contest.who_is(:elected)
  if contest.is_unopposed() { return "{are_elected(room, winners)}, unopposed." }
  if contest.office.seats == 1 and contest.standing is not :tied { return lead_in(room, contest) }
  (so_far, rest) = (are_elected(room, winners), still_to_count(contest))
  match contest.standing {
    :tied if winners.is_empty() => tie_in(room, contest)
    :tied => "{so_far}. {tie_in(room, contest)}"
    :settled if contest.outstanding() == 0 => "{so_far}."
    :settled => "{so_far}, and {rest} can't change or tie that."
    :open if winners.is_empty() => "Nobody is elected yet, with {rest}."
    :open => "{so_far}, and {seats_left(contest)} still open, with {rest}."
  }
}

// The log's line for a race's new winners, or its tie.
pub fn describe_call(room: Evening, contest: Race, winners: [Candidate]) -> Text {
  name = room.election.race_name(contest.office)
  margin: Text = if contest.is_unopposed() {
    "unopposed"
  } else {
    "with {ballots(contest.outstanding())} outstanding"
  }

  match (contest.office.seats, contest.standing) {
    (1, :tied) => "{name}: tied."
    (1, _) => "{name}: settled for {names(room, winners)}, {margin}."
    (_, :tied) if winners.is_empty() => "{name}: {tie_in(room, contest)}"
    (_, :tied) => "{name}: {are_elected(room, winners)}. {tie_in(room, contest)}"
    (_, :settled) => "{name}: {are_elected(room, winners)}, {margin}. That settles it."
    (_, :open) => "{name}: {are_elected(room, winners)}, {margin}."
  }
}

pub fn tie_in(room: Evening, contest: Race) -> Text {
  left = contest.office.seats - contest.who_is(:elected).size
  prize = if left == 1 { "one seat, which goes" } else { "{left} seats, which go" }
  "{names(room, contest.who_is(:tied))} are tied at {contest.last_seat_votes().with_commas()} for {prize} to {room.rules.tiebreak.label}."
}

// For a race with one seat, and at least two running.
fn lead_in(room: Evening, contest: Race) -> Text {
  (leader, rival) = contest.top_two()
  (name, lead) = (room.election.name_of(leader.candidate), leader.votes - rival.votes)
  rest = still_to_count(contest)
  if contest.outstanding() == 0 { return "{name} wins by {lead.with_noun("vote", "votes")}." }
  if contest.standing is :settled {
    return "{name} leads by {lead.with_commas()}, and {rest} can't change or tie that."
  }

  if lead == 0 { return "Nobody leads, with {rest}." }
  "{name} leads by {lead.with_commas()}, but {rest} could {if lead == contest.outstanding() { "tie it" } else { "change that" }}."
}

fn still_to_count(contest: Race) -> Text {
  match (contest.uncounted, contest.challenged) {
    (uncounted, 0) => uncounted.with_noun("uncounted ballot", "uncounted ballots")
    (0, challenged) => challenged.with_noun("challenged ballot", "challenged ballots")
    (uncounted, challenged) =>
      "{uncounted.with_commas()} uncounted and {challenged} challenged ballots"
  }
}

fn seats_left(contest: Race) -> Text {
  left = contest.office.seats - contest.who_is(:elected).size
  if left == 1 { "one seat is" } else { "{left} seats are" }
}

fn are_elected(room: Evening, winners: [Candidate]) -> Text {
  "{names(room, winners)} {if winners.size == 1 { "is" } else { "are" }} elected"
}

// As in "A, B and C".
fn names(room: Evening, candidates: [Candidate]) -> Text {
  var all = candidates.map(candidate => room.election.name_of(candidate))
  last = all.pop() else return "nobody"
  if all.is_empty() { last } else { "{all.join(", ")} and {last}" }
}
