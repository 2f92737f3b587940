// What the room's tests do as the clerk, and what they read off an evening. They open one as the
// page does, with `Setup.opening`.
import ../count/election { Candidate, Team }
import ../count/helpers { fates_in }
import ../count/race { Race }
import ./crew { Station }
import ./evening { Evening }

pub fn run(edit room: Evening, minutes: Int = 1000) {
  for _ in 0..minutes { room.tick() }
}

pub fn run_to(edit room: Evening, minute: Int) { run(edit room, minutes: minute - room.minute) }

pub fn rule_by_the_book(edit room: Evening) {
  for at in room.undecided() {
    room.obey(:rule(at, room.rules.calls_for(room.challenges[at].ground)))
  }
}

// Puts a team at each table. Any five shifts in a row give every team a turn at every table.
pub fn rotate_teams(edit room: Evening, shift: Int) {
  for team in Team.all {
    room.obey(:assign(team, Station.all.get((Int(team) + shift) % 5)))
  }
}

pub fn candidates(room: Evening) -> List<Candidate> {
  room.election.offices().flat_map(it => it.candidates())
}

pub fn totals(room: Evening) -> List<Int> { candidates(room).map(it => room.ledger.votes(it)) }

pub fn fates(room: Evening, number: Size = 0) -> Text {
  fates_in(Race(room.ledger, room.election.offices()[number]))
}

pub fn times_elected(room: Evening) -> List<Int?> {
  candidates(room).map(it => room.elected_at(it))
}
