import ../count/piles { Pile }
import ../count/sheet { Sheet }
import ./audits { audit_calls }
import ./clerk { candidates, fates, rule_by_the_book, run, run_to, times_elected, totals }
import ./helpers {
  any_election, before_any_ruling, chair, largest, own, spring, spring_with_south, tamarack,
}
import ./scenario { Scenario }
import ./script { Setup }

const river = Office { number: 2, electorate: :district(1), seats: 1, candidate_count: 2 }

test "left alone, the room counts all but the trays, and then waits for the clerk" {
  var room = Setup {}.opening()
  run(edit room)
  expect totals(room) == before_any_ruling
  expect room.is_idle() and not room.is_over() and room.minute < 200
  expect tamarack().offices().map(it => room.called_at(it) is not none) == [true, true, false, true]
}

test "a team that's moved puts its batch back, and the next team starts over" {
  var room = Setup {}.opening()
  run(edit room, minutes: 10)
  expect room.holder_of(0)?.team == :cedar
  room.obey(:assign(:cedar, none))
  expect room.line_at(:first_tally) == [0]
  room.obey(:assign(:willow, Station.first_tally))
  expect room.holder_of(0)?.job == Job { batch: 0, station: :first_tally, began: 10, ends: 27 }
}

test "a team never takes the second tally of a batch that it tallied first" {
  var room = Setup {}.opening()
  room.obey(:assign(:maple, none))
  run(edit room, minutes: 25)
  room.obey(:assign(:cedar, Station.second_tally))
  expect room.line_at(:second_tally) == [0]
  room.obey(:assign(:willow, Station.second_tally))
  expect room.holder_of(0)?.team == :willow
}

test "a rushed batch goes to the front of the line" {
  var room = Setup {}.opening()
  room.obey(:assign(:alder, none))
  run(edit room, minutes: 8)
  room.obey(:rush(2, true))
  expect room.line_at(:check_in) == [2, 0, 1]
}

test "the log has each change that the clerk makes to a rush, and not a recount's own" {
  var room = Setup {}.opening()
  for is_rushed in [false, true, true, false] { room.obey(:rush(0, is_rushed)) }
  room.obey(:inject(0, :misread))
  run(edit room)
  room.obey(:recount(0))
  expect room.entries.map(it => it.event).filter(it => it is :custody(_, :rushed(_)))
    == [:custody(0, :rushed(true)), :custody(0, :rushed(false))]
}

test "every miscount halts its batch, whichever table it has reached" {
  var room = Setup {}.opening()
  run(edit room, minutes: each(0, 2, 6, 24, 25, 41))
  room.obey(:inject(0, Miscount.all[each(0..4)]))
  run(edit room)
  expect room.halted() == [0] and room.ledger.uncounted(:nation) == 84 + 30
}

test "a recount mends a slip, and only a search mends the stack" {
  miscount = Miscount.all[each(0..4)]
  var room = Setup {}.opening()
  room.obey(:inject(0, miscount))
  run(edit room)
  room.obey(:recount(0))
  run(edit room)
  expect room.halted().is_empty() == (miscount is :misread | :doubled)
  room.obey(:search(0))
  expect not room.allows(:recount(0)) and not room.allows(:search(0))
  run(edit room)
  expect totals(room) == before_any_ruling
}

test "a batch takes one miscount at a time, and is rushed after a recount or a search" {
  var room = Setup {}.opening()
  room.obey(:inject(0, :misread))
  run(edit room, minutes: 30)
  expect not room.allows(:inject(0, :misread))
  run(edit room)
  room.obey(each(Order.recount(0), Order.search(0)))
  run(edit room, minutes: search_minutes)
  expect room.boxes[0].is_rushed and room.allows(:inject(0, :misread))
}

test "the board can keep a recount from the teams that made the halted tallies" {
  var room = Setup { rules: Ordinance { needs_fresh_teams: true } }.opening()
  room.obey(:inject(0, :misread))
  run(edit room)
  room.obey(:recount(0))
  room.obey(:assign(:maple, Station.first_tally))
  expect room.is_idle()
  room.obey(:assign(:alder, Station.first_tally))
  expect room.holder_of(0)?.team == :alder
}

fn recount_by(edit room: Evening, at: Size, first: Team, second: Team) {
  for team in Team.all { room.obey(:assign(team, none)) }
  room.obey(:recount(at))
  room.obey(:assign(first, Station.first_tally))
  room.obey(:assign(second, Station.second_tally))
  run(edit room)
}

test "after a second halt, only the two teams that made the latest tallies are barred" {
  var room = Setup { rules: Ordinance { needs_fresh_teams: true } }.opening()
  room.obey(:inject(0, :stray))
  run(edit room)
  recount_by(edit room, 0, :alder, :birch)
  expect room.halted() == [0]
  room.obey(each(Order.recount(0), Order.search(0)))
  run(edit room)
  expect room.line_at(:first_tally) == [0]
  expect Team.all.filter(team => room.may_take(team, 0)) == [:cedar, :maple, :willow]
}

test "any two teams can finish a recount, unless the board's rule bars one of them" {
  needs_fresh_teams = each(false, true)
  (first, second) = (Team.all[each(0..5)], Team.all[each(0..5)])
  var room = Setup { rules: Ordinance { needs_fresh_teams } }.opening()
  room.obey(:inject(0, :misread))
  run(edit room)
  recount_by(edit room, 0, first, second)
  are_fresh = first is not :cedar | :maple and second is not :cedar | :maple
  expect room.ledger.batches[0].is_counted()
    == (first != second and (are_fresh or not needs_fresh_teams))
}

fn finished(setup: Setup) -> Evening {
  var room = setup.opening()
  run(edit room)
  rule_by_the_book(edit room)
  run(edit room)
  room
}

test "the board's rules decide the close race, and the dead heat is a tie" {
  expect Race(finished(Setup {}).ledger, river).who_is(:elected) == [river.candidates()[1]]
  late = Ordinance { deadline: :eight }
  expect Race(finished(Setup { rules: late }).ledger, river).standing == :tied
  lenient = Ordinance { deadline: :eight, needs_witness: false }
  expect Race(finished(Setup { rules: lenient }).ledger, river).who_is(:elected)
    == [river.candidates()[0]]
  expect Race(finished(Setup { scenario: :dead_heat }).ledger, chair).standing == :tied
}

test "a tray waits for its district's last ruling, and for no other" {
  var room = Setup {}.opening()
  run(edit room)
  room.obey(:rule(0, :accept))
  room.obey(:rule(1, :accept))
  expect room.is_idle() and room.departures() == [1]
  room.obey(:rule(2, :reject))
  expect (room.boxes[10].code, room.ledger.batches[10].intake) == ("L5", 12)
  expect room.holder_of(10)?.team == :alder and room.departures() == [1, 2]
}

test "a tray passes every table with its ten ballots, even if no envelope is accepted" {
  var room = Setup {}.opening()
  run(edit room)
  for at in 0..10 { room.obey(:rule(at, :reject)) }
  run(edit room)
  expect room.is_over() and room.minute == 172
  expect totals(room) == [291, 196, 104, 78, 157, 99, 98, 41, 86, 30]
  for tray in 10..13 {
    handlings = room.entries.filter_map(it => {
      if it.event is :custody(at, handling) and at == tray { some(handling) } else { none }
    })

    expect handlings.filter_map(it => if it is :taken(_, station) { some(station) } else { none })
      == Station.all
    expect handlings.has(:checked_in(:alder, 10)) and handlings.last() == :counted(10)
  }
}

test "the ballots that are held back are the top ten, however they're marked" (
  scenario: Scenario,
  seed: Int,
) {
  deliveries = scenario.deliveries(seed)
  var room = Evening(Ordinance {}, scenario.plan(), deliveries)
  run(edit room, minutes: 60)
  for (source, tray) in [(2, 10), (4, 11), (6, 12)] {
    expect room.boxes[tray].ballots.value == deliveries[source].ballots[..10]
    expect room.boxes[source].ballots.value == deliveries[source].ballots[10..]
  }
}

test "in any election, each miscount halts each batch, and spares the envelopes" (
  seed: Int,
  miscount: Miscount,
) {
  election = any_election(seed)
  var room = own(election, seed).opening()
  while not room.is_idle() {
    room.tick()
    for at in room.open_to_miscount() { room.obey(:inject(at, miscount)) }
    for at in room.undecided() { room.obey(:rule(at, :accept)) }
  }

  expect room.halted() == room.batch_ids()
  expect room.boxes.size == election.boxes.size + election.boxes.count(it => it.kind is not :local)
  for at, batch in room.ledger.batches {
    :halted(first, second) = batch.stage else continue
    sealed = Sheet(room.boxes[at].accepted)
    for sheet in [first.sheet, second.sheet] {
      expect sheet.ballots - sealed.ballots >= 9
      expect candidates(room).all(it => sheet.votes(it) >= sealed.votes(it))
    }
  }
}

test "in Spring, one candidate is elected early, and two tie for the other seat" (seed: Int) {
  var room = own(spring(), seed).opening()
  run_to(edit room, 39)
  expect fates(room) == "open: open open open open"
  run_to(edit room, 40)
  expect fates(room) == "open: elected open open out" and totals(room)[0] == 80
  run(edit room)
  expect room.is_over() and room.minute == 49 and totals(room) == [100, 50, 50, 0]
  expect fates(room) == "tied: elected tied tied out"
  expect times_elected(room) == [40, none, none, none]

  var closer = own(spring(votes: [100, 51, 49, 0]), seed).opening()
  run(edit closer)
  expect fates(closer) == "settled: elected elected out out"
}

test "two seats stay open while a rival could tie, and one more ballot settles both" (seed: Int) {
  var level = own(spring(votes: [60, 60, 0], hall: 30, school: 30), seed).opening()
  var ahead = own(spring(votes: [61, 61, 0], hall: 31, school: 30), seed).opening()
  run_to(edit level, 24)
  run_to(edit ahead, 24)
  expect totals(level) == [30, 30, 0] and level.ledger.outstanding(:nation) == 30
  expect fates(level) == "open: open open open"
  expect fates(ahead) == "settled: elected elected out" and ahead.ledger.uncounted(:nation) == 30
  run(edit level)
  run(edit ahead)
  expect (level.minute, ahead.minute) == (53, 53) and level.is_over() and ahead.is_over()
  expect times_elected(ahead) == [24, 24, none]
}

test "with no race for the whole nation, a rejected envelope elects a candidate at once" (
  seed: Int,
) {
  var room = own(spring_with_south(5), seed).opening()
  run(edit room)
  expect room.minute == 81 and not room.is_over() and totals(room) == [100, 50, 50, 0, 15, 0]
  expect fates(room) == "tied: elected tied tied out" and room.elected_at(candidates(room)[0]) == 40
  expect (room.ledger.uncounted(:district(1)), room.ledger.challenged(:district(1))) == (10, 5)
  room.obey(:rule(0, :accept))
  expect fates(room, number: 1) == "open: open open"
  room.obey(:rule(1, :reject))
  expect fates(room, number: 1) == "settled: elected out"
    and room.elected_at(candidates(room)[4]) == 81
  for at in 2..5 { room.obey(:rule(at, :reject)) }
  expect (room.boxes[3].code, room.ledger.batches[3].intake) == ("S2", 11)
  run(edit room)
  expect room.is_over() and room.minute == 96
  expect [Pile.counted, :rejected].map(it => it.size_in(room.ledger)) == [126, 4]
}

test "a tray with no envelope to wait for goes straight to check-in" (seed: Int) {
  var room = own(spring_with_south(0), seed).opening()
  run_to(edit room, 71)
  expect (room.boxes[3].code, room.ledger.batches[3].intake) == ("S2", 10)
  expect room.holder_of(3)?.job == Job { batch: 3, station: :check_in, began: 71, ends: 74 }
  run(edit room)
  expect room.is_over() and room.minute == 86 and totals(room)[4] == 25
}

test "each miscount halts Spring's first batch, even if every ballot is blank" (
  seed: Int,
  miscount: Miscount,
  is_blank: Bool,
) {
  votes: List<Size> = if is_blank { [0, 0, 0, 0] } else { [100, 50, 50, 0] }
  var room = own(spring(votes: votes), seed).opening()
  room.obey(:inject(0, miscount))
  run_to(edit room, 39)
  expect room.halted() == []
  run_to(edit room, 40)
  expect room.halted() == [0] and fates(room) == "open: open open open open"
  room.obey(:search(0))
  run(edit room)
  expect room.is_over() and room.minute == 82 and totals(room) == votes.map(it => Int(it))
}

test "the largest election can be counted" {
  var room = own(largest(), 1).opening()
  expect room.ledger.outstanding(:nation) == 6120
  run(edit room, minutes: 2000)
  for at in room.undecided() { room.obey(:rule(at, :reject)) }
  run(edit room)
  expect room.is_over()
  expect [Pile.counted, :rejected].map(it => it.size_in(room.ledger)) == [6000, 120]
  for office in room.election.offices() { audit_calls(room, office) }
}

test "Arden withdraws at 8:00 pm, and is tallied, but the chair goes to Belcourt" (seed: Int) {
  var room = Setup { seed }.opening()
  room.obey(:withdraw(0, 0))
  run_to(edit room, 149)
  rule_by_the_book(edit room)
  run(edit room)
  expect room.is_over() and room.minute == 175
  expect totals(room) == [292, 199, 105, 79, 158, 99, 100, 41, 86, 31]
  expect fates(room) == "settled: withdrawn elected out"
  expect fates(room, number: 2) == "settled: out elected"
}

test "Dumont withdraws at 8:10 pm, and Ellery is elected with no ballot counted" (seed: Int) {
  var room = Setup { seed }.opening()
  run_to(edit room, 10)
  room.obey(:withdraw(1, 0))
  expect fates(room, number: 1) == "settled: withdrawn elected" and totals(room).sum() == 0
  run_to(edit room, 149)
  rule_by_the_book(edit room)
  run(edit room)
  expect totals(room)[3..5] == [79, 158] and times_elected(room)[3..5] == [none, 10]
  audit_calls(room, tamarack().offices()[1])
}

test "in Spring without A, B and C are elected with 20 ballots uncounted" (seed: Int) {
  var room = own(spring(), seed).opening()
  room.obey(:withdraw(0, 0))
  run_to(edit room, 39)
  expect fates(room) == "open: withdrawn open open open"
  run_to(edit room, 40)
  expect fates(room) == "settled: withdrawn elected elected out" and totals(room)[0] == 80
  expect room.ledger.uncounted(:nation) == 20
  run(edit room)
  expect room.is_over() and room.minute == 49 and totals(room) == [100, 50, 50, 0]
}

test "after the count has closed, a withdrawal ends a tie or narrows it" (seed: Int) {
  var ended = own(spring(), seed).opening()
  run(edit ended)
  ended.obey(:withdraw(0, 1))
  expect fates(ended) == "settled: elected withdrawn elected out"
  expect times_elected(ended) == [40, none, 49, none] and ended.minute == 49

  var narrowed = own(spring(votes: [100, 30, 30, 30]), seed).opening()
  run(edit narrowed)
  expect fates(narrowed) == "tied: elected tied tied tied" and narrowed.minute == 49
  narrowed.obey(:withdraw(0, 3))
  expect fates(narrowed) == "tied: elected tied tied withdrawn"
}

test "a batch that halts is tallied again for someone who has withdrawn" (seed: Int) {
  var room = own(spring(), seed).opening()
  room.obey(:withdraw(0, 0))
  expect not room.allows(:withdraw(0, 0))
  room.obey(:inject(0, :misread))
  run_to(edit room, 40)
  expect room.halted() == [0]
  room.obey(:search(0))
  run(edit room)
  expect room.is_over() and room.minute == 82 and totals(room) == [100, 50, 50, 0]
  expect times_elected(room) == [none, 82, 82, none]
}

test "a withdrawal that's refused changes nothing" {
  var room = own(spring(), 1).opening()
  run(edit room)
  room.obey(:withdraw(0, 3))
  before = copy room
  for (race, place) in [(0, 0), (0, 3), (0, 4), (1, 0)] { room.obey(:withdraw(race, place)) }
  expect room == before
}
