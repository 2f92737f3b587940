// What a withdrawal does to an evening.
import ./audits { audit_calls }
import ./clerk { fates, rule_by_the_book, run, run_to, times_elected, totals }
import ./helpers { own, spring, tamarack }
import ./script { Setup }

test "Arden withdraws at 8:00 pm, and is tallied, but the chair goes to Belcourt" (seed: Int) {
  var room = Setup { seed }.opening()
  room.obey(:withdraw(0, 0))
  run_to(edit room, 149)
  rule_by_the_book(edit room)
  run(edit room)
  expect room.is_over() and room.minute == 175
  expect totals(room) == [292, 199, 105, 79, 158, 99, 100, 41, 86, 31]
  expect fates(room) == "settled: withdrawn elected out"
  expect fates(room, number: 2) == "settled: out elected"
}

test "Dumont withdraws at 8:10 pm, and Ellery is elected with no ballot counted" (seed: Int) {
  var room = Setup { seed }.opening()
  run_to(edit room, 10)
  room.obey(:withdraw(1, 0))
  expect fates(room, number: 1) == "settled: withdrawn elected" and totals(room).sum() == 0
  run_to(edit room, 149)
  rule_by_the_book(edit room)
  run(edit room)
  expect totals(room)[3..5] == [79, 158] and times_elected(room)[3..5] == [none, 10]
  audit_calls(room, tamarack().offices()[1])
}

test "in Spring without A, B and C are elected with 20 ballots uncounted" (seed: Int) {
  var room = own(spring(), seed).opening()
  room.obey(:withdraw(0, 0))
  run_to(edit room, 39)
  expect fates(room) == "open: withdrawn open open open"
  run_to(edit room, 40)
  expect fates(room) == "settled: withdrawn elected elected out" and totals(room)[0] == 80
  expect room.ledger.uncounted(:nation) == 20
  run(edit room)
  expect room.is_over() and room.minute == 49 and totals(room) == [100, 50, 50, 0]
}

test "after the count has closed, a withdrawal ends a tie or narrows it" (seed: Int) {
  var ended = own(spring(), seed).opening()
  run(edit ended)
  ended.obey(:withdraw(0, 1))
  expect fates(ended) == "settled: elected withdrawn elected out"
  expect times_elected(ended) == [40, none, 49, none] and ended.minute == 49

  var narrowed = own(spring(votes: [100, 30, 30, 30]), seed).opening()
  run(edit narrowed)
  expect fates(narrowed) == "tied: elected tied tied tied" and narrowed.minute == 49
  narrowed.obey(:withdraw(0, 3))
  expect fates(narrowed) == "tied: elected tied tied withdrawn"
}

test "a batch that halts is tallied again for someone who has withdrawn" (seed: Int) {
  var room = own(spring(), seed).opening()
  room.obey(:withdraw(0, 0))
  expect not room.allows(:withdraw(0, 0))
  room.obey(:inject(0, :misread))
  run_to(edit room, 40)
  expect room.halted() == [0]
  room.obey(:search(0))
  run(edit room)
  expect room.is_over() and room.minute == 82 and totals(room) == [100, 50, 50, 0]
  expect times_elected(room) == [none, 82, 82, none]
}

test "a withdrawal that's refused changes nothing" {
  var room = own(spring(), 1).opening()
  run(edit room)
  room.obey(:withdraw(0, 3))
  before = copy room
  for (race, place) in [(0, 0), (0, 3), (0, 4), (1, 0)] { room.obey(:withdraw(race, place)) }
  expect room == before
}
