// When the room calls a race, and for whom.
import ../count/election { Office }
import ../count/piles { Pile }
import ../count/race { Race }
import ./clerk { candidates, fates, rule_by_the_book, run, run_to, times_elected, totals }
import ./evening { Evening }
import ./helpers { chair, own, spring, spring_with_south }
import ./ordinance { Ordinance }
import ./script { Setup }

const river = Office { number: 2, electorate: :district(1), seats: 1, candidate_count: 2 }

fn finished(setup: Setup) -> Evening {
  var room = setup.opening()
  run(edit room)
  rule_by_the_book(edit room)
  run(edit room)
  room
}

test "the board's rules decide the close race, and the dead heat is a tie" {
  expect Race(finished(Setup {}).ledger, river).who_is(:elected) == [river.candidates()[1]]
  late = Ordinance { deadline: :eight }
  expect Race(finished(Setup { rules: late }).ledger, river).standing == :tied
  lenient = Ordinance { deadline: :eight, needs_witness: false }
  expect Race(finished(Setup { rules: lenient }).ledger, river).who_is(:elected)
    == [river.candidates()[0]]
  expect Race(finished(Setup { scenario: :dead_heat }).ledger, chair).standing == :tied
}

test "in Spring, one candidate is elected early, and two tie for the other seat" (seed: Int) {
  var room = own(spring(), seed).opening()
  run_to(edit room, 39)
  expect fates(room) == "open: open open open open"
  run_to(edit room, 40)
  expect fates(room) == "open: elected open open out" and totals(room)[0] == 80
  run(edit room)
  expect room.is_over() and room.minute == 49 and totals(room) == [100, 50, 50, 0]
  expect fates(room) == "tied: elected tied tied out"
  expect times_elected(room) == [40, none, none, none]

  var closer = own(spring(votes: [100, 51, 49, 0]), seed).opening()
  run(edit closer)
  expect fates(closer) == "settled: elected elected out out"
}

test "two seats stay open while a rival could tie, and one more ballot settles both" (seed: Int) {
  var level = own(spring(votes: [60, 60, 0], hall: 30, school: 30), seed).opening()
  var ahead = own(spring(votes: [61, 61, 0], hall: 31, school: 30), seed).opening()
  run_to(edit level, 24)
  run_to(edit ahead, 24)
  expect totals(level) == [30, 30, 0] and level.ledger.outstanding(:nation) == 30
  expect fates(level) == "open: open open open"
  expect fates(ahead) == "settled: elected elected out" and ahead.ledger.uncounted(:nation) == 30
  run(edit level)
  run(edit ahead)
  expect (level.minute, ahead.minute) == (53, 53) and level.is_over() and ahead.is_over()
  expect times_elected(ahead) == [24, 24, none]
}

test "with no race for the whole nation, a rejected envelope elects a candidate at once" (
  seed: Int,
) {
  var room = own(spring_with_south(5), seed).opening()
  run(edit room)
  expect room.minute == 81 and not room.is_over() and totals(room) == [100, 50, 50, 0, 15, 0]
  expect fates(room) == "tied: elected tied tied out" and room.elected_at(candidates(room)[0]) == 40
  expect (room.ledger.uncounted(:district(1)), room.ledger.challenged(:district(1))) == (10, 5)
  room.obey(:rule(0, :accept))
  expect fates(room, number: 1) == "open: open open"
  room.obey(:rule(1, :reject))
  expect fates(room, number: 1) == "settled: elected out"
    and room.elected_at(candidates(room)[4]) == 81
  for at in 2..5 { room.obey(:rule(at, :reject)) }
  expect (room.boxes[3].code, room.ledger.batches[3].intake) == ("S2", 11)
  run(edit room)
  expect room.is_over() and room.minute == 96
  expect [Pile.counted, :rejected].map(it => it.size_in(room.ledger)) == [126, 4]
}
