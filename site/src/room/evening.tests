import ../count/election { Candidate }
import ./scenario { Scenario }

fn opening(rules: Ordinance = Ordinance {}) -> Evening {
  Evening(rules, Scenario.close.deliveries(1))
}

fn Evening.run(edit self, minutes: Int = 1000) {
  for _ in 0..minutes { @tick() }
}

fn Evening.totals(self) -> List<Int> { Candidate.all.map(it => @ledger.votes(it)) }

test "left alone, the room counts every batch and then waits for the clerk" {
  var room = opening()
  room.run()
  expect room.totals() == [291, 196, 104, 78, 157, 99, 98, 41, 86, 30]
  expect room.is_idle() and not room.is_over() and room.minute < 200
  expect Seat.all.map(seat => room.called_at(seat) is not none) == [true, true, false, true]
}

test "a team that's moved puts its batch back, and the next team starts over" {
  var room = opening()
  room.run(minutes: 10)
  expect room.holder_of(0)?.team == :cedar
  room.obey(:assign(:cedar, none))
  expect room.line_at(:first_tally) == [0]
  room.obey(:assign(:willow, Station.first_tally))
  expect room.holder_of(0)?.job == Job { batch: 0, station: :first_tally, began: 10, ends: 27 }
}

test "a team never takes the second tally of a batch that it tallied first" {
  var room = opening()
  room.obey(:assign(:maple, none))
  room.run(minutes: 25)
  room.obey(:assign(:cedar, Station.second_tally))
  expect room.line_at(:second_tally) == [0]
  room.obey(:assign(:willow, Station.second_tally))
  expect room.holder_of(0)?.team == :willow
}

test "a rushed batch goes to the front of the line" {
  var room = opening()
  room.obey(:assign(:alder, none))
  room.run(minutes: 8)
  room.obey(:rush(2, true))
  expect room.line_at(:check_in) == [2, 0, 1]
}

test "every miscount halts its batch, whichever table it has reached" {
  var room = opening()
  room.run(minutes: each(0, 2, 6, 24, 25, 41))
  room.obey(:inject(0, Miscount.all[each(0..4)]))
  room.run()
  expect room.halted() == [0] and room.ledger.uncounted(:chair) == 84
}

test "a recount mends a slip, and only a search mends the stack" {
  miscount = Miscount.all[each(0..4)]
  var room = opening()
  room.obey(:inject(0, miscount))
  room.run()
  room.obey(:recount(0))
  room.run()
  expect room.halted().is_empty() == (miscount is :misread | :doubled)
  room.obey(:search(0))
  expect not room.allows(:recount(0)) and not room.allows(:search(0))
  room.run()
  expect room.totals() == [291, 196, 104, 78, 157, 99, 98, 41, 86, 30]
}

test "the board can keep a recount from the teams that made the halted tallies" {
  var room = opening(rules: Ordinance { needs_fresh_teams: true })
  room.obey(:inject(0, :misread))
  room.run()
  room.obey(:recount(0))
  room.obey(:assign(:maple, Station.first_tally))
  expect room.is_idle()
  room.obey(:assign(:alder, Station.first_tally))
  expect room.holder_of(0)?.team == :alder
}
