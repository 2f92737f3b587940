// Words that several views share: the time, and a batch's name, who has it and why it halted.
import ../count/batch { Tally }
import ../room/evening { Evening }
import ../room/plan { Plan }

const polls_close = 20 * 60

pub fn time_of_day(minutes: Int) -> Text {
  hour = minutes / 60 % 24
  "{(hour + 11) % 12 + 1}:{(minutes % 60).zero_pad(2)} {if hour < 12 { "am" } else { "pm" }}"
}

pub fn clock_time(minute: Int) -> Text { time_of_day(polls_close + minute) }

expect [0, 239, 240, 960].map(clock_time) == ["8:00 pm", "11:59 pm", "12:00 am", "12:00 pm"]

// Who has a batch now, in a few words.
pub fn custody(room: Evening, at: Size) -> Text {
  box = room.boxes[at]
  if room.holder_of(at) is some(holder) { return "With {holder.team.label}" }
  if box.search_ends is some(end) { return "Search ends {clock_time(end)}" }
  match room.ledger.batches[at].stage {
    :expected => if box.arrives is some(due) {
      "Due {clock_time(due)}"
    } else {
      "In the clerk's tray"
    }
    :halted(_, _) => "With the clerk"
    :counted(_, _) => "Sealed {clock_time(box.last_moved)}"
    :check_in | :review | :first_tally | :second_tally(_) => if box.is_rushed {
      "In line, rushed"
    } else {
      "In line"
    }
  }
}

pub fn batch_name(room: Evening, at: Size) -> Text {
  "{room.boxes[at].code} {room.boxes[at].place}"
}

pub fn ballots(count: Int) -> Text { count.with_noun("ballot", "ballots") }

pub fn why_halted(election: Plan, first: Tally, second: Tally, due: Size) -> Text {
  (one, other) = (first.sheet, second.sheet)
  if one.ballots != other.ballots {
    counts = "{first.team.label} counted {ballots(one.ballots)} and {second.team.label} counted {other.ballots}"
    return "{counts}. By the intake count there should be {due}."
  }

  if one.ballots != due {
    return "Both tallies found {ballots(one.ballots)}, but by the intake count there should be {due}."
  }

  differences = election.offices()
    .flat_map(office => office.candidates())
    .filter(it => one.votes(it) != other.votes(it))
    .map(it => "{election.name_of(it)} ({one.votes(it)} and {other.votes(it)})")
  "{first.team.label} and {second.team.label} disagree on {differences.join(", ")}."
}
