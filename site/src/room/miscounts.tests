// Miscounts, the halts that they cause, and the recounts and searches that mend them.
import ../count/election { Team }
import ../count/sheet { Sheet }
import ./ballot_box { Miscount }
import ./clerk { candidates, fates, run, run_to, totals }
import ./crew { Station }
import ./evening { Evening, Order, search_minutes }
import ./helpers { any_election, before_any_ruling, own, spring }
import ./ordinance { Ordinance }
import ./script { Setup }

fn recount_by(edit room: Evening, at: Size, first: Team, second: Team) {
  for team in Team.all { room.obey(:assign(team, none)) }
  room.obey(:recount(at))
  room.obey(:assign(first, Station.first_tally))
  room.obey(:assign(second, Station.second_tally))
  run(edit room)
}

test "every miscount halts its batch, whichever table it has reached" {
  var room = Setup {}.opening()
  run(edit room, minutes: each(0, 2, 6, 24, 25, 41))
  room.obey(:inject(0, Miscount.all[each(0..4)]))
  run(edit room)
  expect room.halted() == [0] and room.ledger.uncounted(:nation) == 84 + 30
}

test "each miscount halts Spring's first batch, even if every ballot is blank" (
  seed: Int,
  miscount: Miscount,
  is_blank: Bool,
) {
  votes: List<Size> = if is_blank { [0, 0, 0, 0] } else { [100, 50, 50, 0] }
  var room = own(spring(votes: votes), seed).opening()
  room.obey(:inject(0, miscount))
  run_to(edit room, 39)
  expect room.halted() == []
  run_to(edit room, 40)
  expect room.halted() == [0] and fates(room) == "open: open open open open"
  room.obey(:search(0))
  run(edit room)
  expect room.is_over() and room.minute == 82 and totals(room) == votes.map(it => Int(it))
}

test "in any election, each miscount halts each batch, and spares the envelopes" (
  seed: Int,
  miscount: Miscount,
) {
  election = any_election(seed)
  var room = own(election, seed).opening()
  while not room.is_idle() {
    room.tick()
    for at in room.open_to_miscount() { room.obey(:inject(at, miscount)) }
    for at in room.undecided() { room.obey(:rule(at, :accept)) }
  }

  expect room.halted() == room.batch_ids()
  expect room.boxes.size == election.boxes.size + election.boxes.count(it => it.kind is not :local)
  for at, batch in room.ledger.batches {
    :halted(first, second) = batch.stage else continue
    sealed = Sheet(room.boxes[at].accepted)
    for sheet in [first.sheet, second.sheet] {
      expect sheet.ballots - sealed.ballots >= 9
      expect candidates(room).all(it => sheet.votes(it) >= sealed.votes(it))
    }
  }
}

test "a recount mends a slip, and only a search mends the stack" {
  miscount = Miscount.all[each(0..4)]
  var room = Setup {}.opening()
  room.obey(:inject(0, miscount))
  run(edit room)
  room.obey(:recount(0))
  run(edit room)
  expect room.halted().is_empty() == (miscount is :misread | :doubled)
  room.obey(:search(0))
  expect not room.allows(:recount(0)) and not room.allows(:search(0))
  run(edit room)
  expect totals(room) == before_any_ruling
}

test "a batch takes one miscount at a time, and is rushed after a recount or a search" {
  var room = Setup {}.opening()
  room.obey(:inject(0, :misread))
  run(edit room, minutes: 30)
  expect not room.allows(:inject(0, :misread))
  run(edit room)
  room.obey(each(Order.recount(0), Order.search(0)))
  run(edit room, minutes: search_minutes)
  expect room.boxes[0].is_rushed and room.allows(:inject(0, :misread))
}

test "the board can keep a recount from the teams that made the halted tallies" {
  var room = Setup { rules: Ordinance { needs_fresh_teams: true } }.opening()
  room.obey(:inject(0, :misread))
  run(edit room)
  room.obey(:recount(0))
  room.obey(:assign(:maple, Station.first_tally))
  expect room.is_idle()
  room.obey(:assign(:alder, Station.first_tally))
  expect room.holder_of(0)?.team == :alder
}

test "after a second halt, only the two teams that made the latest tallies are barred" {
  var room = Setup { rules: Ordinance { needs_fresh_teams: true } }.opening()
  room.obey(:inject(0, :stray))
  run(edit room)
  recount_by(edit room, 0, :alder, :birch)
  expect room.halted() == [0]
  room.obey(each(Order.recount(0), Order.search(0)))
  run(edit room)
  expect room.line_at(:first_tally) == [0]
  expect Team.all.filter(team => room.may_take(team, 0)) == [:cedar, :maple, :willow]
}

test "any two teams can finish a recount, unless the board's rule bars one of them" {
  needs_fresh_teams = each(false, true)
  (first, second) = (Team.all[each(0..5)], Team.all[each(0..5)])
  var room = Setup { rules: Ordinance { needs_fresh_teams } }.opening()
  room.obey(:inject(0, :misread))
  run(edit room)
  recount_by(edit room, 0, first, second)
  are_fresh = first is not :cedar | :maple and second is not :cedar | :maple
  expect room.ledger.batches[0].is_counted()
    == (first != second and (are_fresh or not needs_fresh_teams))
}
