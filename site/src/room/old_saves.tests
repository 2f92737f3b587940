import ./clerk { rotate_teams }
import ./helpers { any_election, spring }
import ./plan { Plan }
import ./script { Setup }

fn opened(text: Str) -> Evening { (read_save(text) else panic("it can't be read")).replay() }

test "an old save with no decisions is at its own minute, or where the room now waits" {
  for minute in 0..=160 {
    expect read_save("\{\"minute\": {minute}}") == Script { minute: min(minute, 149) }
  }

  expect read_save("\{}") == Script {}
}

// Lakeshore's envelopes were all rejected, so it had no tray, and R2's review ended at minute 35.
// Batch 10 was R4.
const early_rulings = `
  {"minute": 40, "decisions": [
  {"minute": 20, "order": {"rule": [0, "reject"]}},
  {"minute": 20, "order": {"rule": [1, "reject"]}},
  {"minute": 20, "order": {"rule": [2, "reject"]}},
  {"minute": 35, "order": {"rule": [4, "accept"]}},
  {"minute": 37, "order": {"inject": [10, "stray"]}}]}
  `

test "an old ruling waits for an envelope that now comes later" {
  room = opened(early_rulings)
  expect room.entries.last_where(it => it.event is :ruled(4, :accept))?.minute == 36
  expect room.minute == 40
}

test "an old order goes to the tray that it meant" {
  expect opened(early_rulings).boxes.filter(it => it.planted is not none).map(it => it.code)
    == ["R4"]
}

test "an old miscount is injected sooner, if its batch would now be in the totals" {
  room =
    opened(`{"minute": 153, "decisions": [{"minute": 152, "order": {"inject": [9, "stray"]}}]}`)
  expect room.halted() == [9] and room.minute == 149
}

test "any old save opens and can be finished" (saved: Script) {
  text = json.encode(Script { ..saved, edition: 2 }).replace(`,"edition":2`, "")
  expect not text.contains(`"edition":`)
  var room = opened(text)
  for shift in 0..20 {
    rotate_teams(edit room, shift)
    for at in room.undecided() { room.obey(:rule(at, :accept)) }
    for at in room.halted() { room.obey(:search(at)) }
    run_until(edit room, Int.max_value())
  }

  expect room.is_over()
}

test "a new save is read just as it was written" (saved: Script) {
  expect read_save(json.encode(saved)) == saved
}

test "an own election is read just as it was written" (seed: Int) {
  saved = Script { setup: Setup { scenario: :own, seed, own: any_election(seed) } }
  expect read_save(json.encode(saved)) == saved
}

test "an election's title is never taken for the save's edition" {
  own = Plan { ..spring(), title: each("edition", `","edition":null`) }
  saved = Script { setup: Setup { scenario: :own, own }, minute: 5 }
  expect read_save(json.encode(saved)) == saved
}
