// The log's events and the clerk's orders, in words.
import ../count/batch { ballots_held_back }
import ../room/evening { Evening, Order }
import ../room/log { Event, Handling }
import ./grounds { ruling_word }
import ./verdicts { describe_call }
import ./wording { ballots, why_halted }

pub fn describe(room: Evening, event: Event) -> Text {
  match event {
    :custody(at, :arrived) if room.ledger.batches[at].kind is :held_back => {
      accepted = room.boxes[at].accepted.size.with_noun("accepted envelope", "accepted envelopes")
      "The clerk sealed the tray, with {ballots_held_back} held-back ballots and {accepted}."
    }
    :custody(_, handling) => describe_handling(room, handling)
    :assigned(team, some(station)) => "{team.label} went to {station.phrase}."
    :assigned(team, none) => "{team.label} went on a break."
    :ruled(at, ruling) => "The clerk {ruling_word(ruling)} envelope {at + 1}."
    :withdrew(leaving) =>
      "{room.election.race_name(leaving.office)}: {room.election.name_of(leaving)} withdrew."
    :called(contest, winners) => describe_call(room, contest, winners)
  }
}

// The same, with the code of the batch that it's about.
pub fn headline(room: Evening, event: Event) -> Text {
  at = room.batch_in(event) else return describe(room, event)
  "{room.boxes[at].code}: {describe(room, event)}"
}

fn describe_handling(room: Evening, handling: Handling) -> Text {
  match handling {
    :arrived => "It arrived under seal."
    :taken(team, station) => "{team.label} signed for it at {station.phrase}."
    :put_back(team) => "{team.label} left it at the table, unfinished."
    :checked_in(team, intake) => "{team.label} logged an intake count of {intake}."
    :reviewed(team, 0) => "{team.label} reviewed it, and nothing was challenged."
    :reviewed(team, count) =>
      "{team.label} set aside {count.with_noun("challenged envelope", "challenged envelopes")}."
    :held_back(team, tray) => "{team.label} held back {ballots(ballots_held_back)} in {room.boxes[tray].code}, to go with any accepted envelopes."
    :filled(team, source) => "{team.label} put {ballots(ballots_held_back)} from {room.boxes[source].code} in the clerk's tray."
    :tallied(team) => "{team.label} handed in a tally sheet."
    :halted(first, second, due) => "Halted. {why_halted(room.election, first, second, due)}"
    :rushed(true) => "The clerk rushed it to the front of each line."
    :rushed(false) => "The clerk took the rush off."
    :planted(miscount) => "The clerk injected a {miscount.label.lower_ascii()}."
    :search_begun => "The clerk began a search."
    :searched(some(found)) => "The search found the {found.label.lower_ascii()}."
    :searched(none) => "The search found nothing out of place."
    :sent_back => "The clerk sent it back for two new tallies."
    :counted(count) => "It reconciled, and its {ballots(count)} joined the totals."
  }
}

pub fn name_of(room: Evening, order: Order) -> Text {
  match order {
    :assign(team, some(station)) => "{team.label}'s move to {station.phrase}"
    :assign(team, none) => "{team.label}'s break"
    :rush(at, true) => "the rush on {code_of(room, at)}"
    :rush(at, false) => "taking the rush off {code_of(room, at)}"
    :inject(at, miscount) => "the {miscount.label.lower_ascii()} in {code_of(room, at)}"
    :recount(at) => "the recount of {code_of(room, at)}"
    :search(at) => "the search of {code_of(room, at)}"
    :rule(at, :accept) => "the acceptance of envelope {at + 1}"
    :rule(at, :reject) => "the rejection of envelope {at + 1}"
    :withdraw(race, place) => "the withdrawal of {candidate_name(room, race, place)}"
  }
}

// An order from saved text can name any batch at all.
fn code_of(room: Evening, at: Size) -> Text {
  room.boxes.get(at)?.code else "a batch that isn't here"
}

fn candidate_name(room: Evening, race: Size, place: Size) -> Text {
  leaving = room.election.candidate_at(race, place) else return "a candidate who isn't here"
  room.election.name_of(leaving)
}
