// Teams, and the lines at their tables.
import ../count/piles { Pile }
import ./audits { audit_calls }
import ./clerk { run, totals }
import ./crew { Job, Station }
import ./helpers { before_any_ruling, largest, own, tamarack }
import ./script { Setup }

test "left alone, the room counts all but the trays, and then waits for the clerk" {
  var room = Setup {}.opening()
  run(edit room)
  expect totals(room) == before_any_ruling
  expect room.is_idle() and not room.is_over() and room.minute < 200
  expect tamarack().offices().map(it => room.called_at(it) is not none) == [true, true, false, true]
}

test "a team that's moved puts its batch back, and the next team starts over" {
  var room = Setup {}.opening()
  run(edit room, minutes: 10)
  expect room.holder_of(0)?.team == :cedar
  room.obey(:assign(:cedar, none))
  expect room.line_at(:first_tally) == [0]
  room.obey(:assign(:willow, Station.first_tally))
  expect room.holder_of(0)?.job == Job { batch: 0, station: :first_tally, began: 10, ends: 27 }
}

test "a team never takes the second tally of a batch that it tallied first" {
  var room = Setup {}.opening()
  room.obey(:assign(:maple, none))
  run(edit room, minutes: 25)
  room.obey(:assign(:cedar, Station.second_tally))
  expect room.line_at(:second_tally) == [0]
  room.obey(:assign(:willow, Station.second_tally))
  expect room.holder_of(0)?.team == :willow
}

test "a rushed batch goes to the front of the line" {
  var room = Setup {}.opening()
  room.obey(:assign(:alder, none))
  run(edit room, minutes: 8)
  room.obey(:rush(2, true))
  expect room.line_at(:check_in) == [2, 0, 1]
}

test "the log has each change that the clerk makes to a rush, and not a recount's own" {
  var room = Setup {}.opening()
  for is_rushed in [false, true, true, false] { room.obey(:rush(0, is_rushed)) }
  room.obey(:inject(0, :misread))
  run(edit room)
  room.obey(:recount(0))
  expect room.entries.map(it => it.event).filter(it => it is :custody(_, :rushed(_)))
    == [:custody(0, :rushed(true)), :custody(0, :rushed(false))]
}

test "the largest election can be counted" {
  var room = own(largest(), 1).opening()
  expect room.ledger.outstanding(:nation) == 6120
  run(edit room, minutes: 2000)
  for at in room.undecided() { room.obey(:rule(at, :reject)) }
  run(edit room)
  expect room.is_over()
  expect [Pile.counted, :rejected].map(it => it.size_in(room.ledger)) == [6000, 120]
  for office in room.election.offices() { audit_calls(room, office) }
}
