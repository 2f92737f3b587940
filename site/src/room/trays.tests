// The ballots that are held back, and the tray in which they wait.
import ./clerk { run, run_to, totals }
import ./crew { Job, Station }
import ./helpers { own, spring_with_south }
import ./scenario { Scenario }
import ./script { Setup }

test "the ballots that are held back are the top ten, however they're marked" (
  scenario: Scenario,
  seed: Int,
) {
  setup = Setup { scenario, seed }
  deliveries = setup.deliveries()
  var room = setup.opening()
  run(edit room, minutes: 60)
  for (source, tray) in [(2, 10), (4, 11), (6, 12)] {
    expect room.boxes[tray].ballots.value == deliveries[source].ballots[..10]
    expect room.boxes[source].ballots.value == deliveries[source].ballots[10..]
  }
}

test "a tray waits for its district's last ruling, and for no other" {
  var room = Setup {}.opening()
  run(edit room)
  room.obey(:rule(0, :accept))
  room.obey(:rule(1, :accept))
  expect room.is_idle() and room.departures() == [1]
  room.obey(:rule(2, :reject))
  expect (room.boxes[10].code, room.ledger.batches[10].intake) == ("L5", 12)
  expect room.holder_of(10)?.team == :alder and room.departures() == [1, 2]
}

test "a tray with no envelope to wait for goes straight to check-in" (seed: Int) {
  var room = own(spring_with_south(0), seed).opening()
  run_to(edit room, 71)
  expect (room.boxes[3].code, room.ledger.batches[3].intake) == ("S2", 10)
  expect room.holder_of(3)?.job == Job { batch: 3, station: :check_in, began: 71, ends: 74 }
  run(edit room)
  expect room.is_over() and room.minute == 86 and totals(room)[4] == 25
}

test "a tray passes every table with its ten ballots, even if no envelope is accepted" {
  var room = Setup {}.opening()
  run(edit room)
  for at in 0..10 { room.obey(:rule(at, :reject)) }
  run(edit room)
  expect room.is_over() and room.minute == 172
  expect totals(room) == [291, 196, 104, 78, 157, 99, 98, 41, 86, 30]
  for tray in 10..13 {
    handlings = room.entries.filter_map(it => {
      if it.event is :custody(at, handling) and at == tray { some(handling) } else { none }
    })

    expect handlings.filter_map(it => if it is :taken(_, station) { some(station) } else { none })
      == Station.all
    expect handlings.has(:checked_in(:alder, 10)) and handlings.last() == :counted(10)
  }
}
