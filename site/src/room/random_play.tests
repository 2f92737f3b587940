// Evenings in which the clerk does anything at all, each of which is then audited.
import ../count/election { Team }
import ../count/ledger { Ruling }
import ../count/race { Race }
import ./audits {
  audit_calls, audit_custody, audit_paper, audit_secrecy, valid_paper, with_only_envelopes_marked,
}
import ./ballot_box { Miscount }
import ./clerk { candidates, rotate_teams, rule_by_the_book, run, totals }
import ./crew { Station, opening_crews }
import ./dealing { Delivery }
import ./evening { Evening }
import ./helpers { any_election, own }
import ./log { Entry }
import ./ordinance { Ordinance }
import ./scenario { Scenario }
import ./script { Setup }

type Place = u8 where it < 14

type Move =
  | wait(Place)
  | assign(Team, Station?)
  | rush(Place, Bool)
  | inject(Place, Miscount)
  | recount(Place)
  | search(Place)
  | rule(Place, Ruling)
  | withdraw(Place)
  // Single orders seldom get a batch to its second halt, so these give several at once.
  | rotate_teams(Place)
  | recount_all

fn withdraw_one(edit room: Evening, pick: Size) {
  leaving = candidates(room)[pick % candidates(room).size]
  room.obey(:withdraw(leaving.office.number, leaving.place))
}

fn play(edit room: Evening, move: Move) {
  match move {
    :wait(turns) => run(edit room, minutes: Int(turns) * 10)
    :assign(team, station) => room.obey(:assign(team, station))
    :rush(at, is_rushed) => room.obey(:rush(at, is_rushed))
    :inject(at, miscount) => room.obey(:inject(at, miscount))
    :recount(at) => room.obey(:recount(at))
    :search(at) => room.obey(:search(at))
    :rule(at, ruling) => room.obey(:rule(at, ruling))
    :withdraw(pick) => withdraw_one(edit room, pick)
    :rotate_teams(shift) => rotate_teams(edit room, shift)
    :recount_all => {
      for shift in 0..5 {
        rotate_teams(edit room, shift)
        run(edit room)
        for at in room.halted() { room.obey(:recount(at)) }
      }
    }
  }
}

fn wind_up(edit room: Evening) {
  for each_crew in opening_crews() { room.obey(:assign(each_crew.team, each_crew.station)) }
  for _ in 0..3 {
    room.obey(:assign(:willow, Station.second_tally))
    run(edit room)
    rule_by_the_book(edit room)
    for at in room.halted() { room.obey(:search(at)) }
  }

  // The teams at the tally tables may be barred. At worst, a batch has four tallies to go.
  if not room.rules.needs_fresh_teams { return }
  for shift in 0..20 {
    rotate_teams(edit room, shift)
    run(edit room)
    for at in room.halted() { room.obey(:search(at)) }
  }
}

// A test may pass other paper than the setup's own.
fn rehearse(setup: Setup, deliveries: [Delivery], moves: [Move]) -> Evening {
  (rules, election) = (setup.rules, setup.election())
  var room = Evening(rules, election, deliveries)
  for move in moves {
    play(edit room, move)
    audit_paper(room)
  }

  wind_up(edit room)
  expect room.is_over()

  paper = valid_paper(room, deliveries)
  expect totals(room) == candidates(room).map(name => Int(paper.count(it => it.marks(name))))
  for at in room.batch_ids() { audit_custody(room, at, rules) }
  for office in election.offices() { audit_calls(room, office) }

  room
}

fn log_of_the_tables(room: Evening) -> List<Entry> {
  room.entries.filter(it => it.event is not :withdrew(_) | :called(_, _))
}

test "whatever the clerk does, the count can finish, is true, and bears out each call" (
  rules: Ordinance,
  scenario: Scenario,
  seed: u8,
  moves: List<Move>,
) {
  setup = Setup { scenario, seed, rules }
  _ = rehearse(setup, setup.deliveries(), moves)
}

test "any election that Set up accepts can be counted to its end, whatever the clerk does" (
  rules: Ordinance,
  seed: Int,
  moves: List<Move>,
) {
  setup = Setup { ..own(any_election(seed), seed), rules }
  _ = rehearse(setup, setup.deliveries(), moves)
}

test "the count can finish when every batch halts again and again, and needs fresh teams" {
  var moves = List.filled_by(10, at => Move.inject(Place(at), :mislaid))
  moves.grow_by(3, :recount_all)
  setup = Setup { rules: Ordinance { needs_fresh_teams: true } }
  room = rehearse(setup, setup.deliveries(), moves)
  for at in 0..10 {
    expect room.entries.count(it => it.event is :custody(about, :halted(_, _, _)) and about == at)
      > 2
  }
}

test "no sheet singles out an envelope's vote, whatever is ruled or miscounted" (
  before: List<Move>,
  accepted: List<Place>,
  miscounts: List<Miscount>,
  after: List<Move>,
) {
  var moves = before + [Move.wait(13)] + accepted.map(at => Move.rule(at, :accept))
  for at, miscount in miscounts { moves.push(:inject(Place(10 + at % 3), miscount)) }
  deliveries = with_only_envelopes_marked(Setup {}.deliveries())
  room = rehearse(Setup {}, deliveries, moves + after)
  for entry in room.entries {
    :custody(at, :halted(first, second, _)) = entry.event else continue
    for tally in [first, second] { audit_secrecy(room, at, tally.sheet) }
  }

  for at, batch in room.ledger.batches {
    if batch.stage is :counted(tally, _) { audit_secrecy(room, at, tally.sheet) }
  }
}

test "withdrawals change nothing at the tables, and whoever they elect is logged at once" (
  seed: Int,
  turns: List<(Move, Place)>,
  after_the_close: List<Place>,
) {
  election = any_election(seed)
  var room = own(election, seed).opening(), plain = own(election, seed).opening()
  for (move, pick) in turns {
    withdraw_one(edit room, pick)
    for winner in election.offices().flat_map(it => Race(room.ledger, it).who_is(:elected)) {
      expect room.elected_at(winner) is not none
    }

    play(edit room, move)
    if move is not :withdraw(_) { play(edit plain, move) }
  }

  wind_up(edit room)
  wind_up(edit plain)
  for pick in after_the_close { withdraw_one(edit room, pick) }
  expect log_of_the_tables(room) == log_of_the_tables(plain) and room.minute == plain.minute
  expect room.ledger.batches == plain.ledger.batches and room.boxes == plain.boxes
  for office in election.offices() { audit_calls(room, office) }
}
