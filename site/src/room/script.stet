// All that's needed to play an evening again. The page saves this and never a total, so whatever is
// saved has to pass the ledger's rules each time it's loaded.
import json { Json }
import ./dealing { Delivery, deal }
import ./evening { Evening, Order }
import ./ordinance { Ordinance }
import ./plan { Plan }
import ./scenario { Scenario }

// `own` is the last own election that was begun, which is kept through the other evenings.
pub data Setup {
  scenario: Scenario = :close,
  seed: Int = 1,
  rules: Ordinance = Ordinance {},
  own: Plan? = none,
}

pub data Decision { minute: Int, order: Order }

// `edition` tells it from a script that was saved before any ballots were held back.
pub data Script {
  setup: Setup = Setup {},
  decisions: List<Decision> = [],
  minute: Int = 0,
  edition: Int = 2,
}

pub Script is Json

pub fn Setup.election(self) -> Plan { @scenario.election(@own) }

// What the own election's form opens with, whichever evening this is.
pub fn Setup.own_election(self) -> Plan { Scenario.own.election(@own) }

pub fn Setup.deliveries(self) -> List<Delivery> {
  deal(@election(), @seed, envelopes: @scenario.envelopes())
}

// The evening as it is when the polls close.
pub fn Setup.opening(self) -> Evening { Evening(@rules, @election(), @deliveries()) }

pub fn Script.replay(self) -> Evening { @played_on(@setup.opening(), @decisions) }

// A script that has been replayed, and the evening that it gave.
pub data Bookmark { script: Script, room: Evening }

// Gives what `replay` does. If this script only adds to the bookmark's, it goes on from there,
// since a large election takes longer to replay than a minute does at 3×.
pub fn Script.replay_from(self, bookmark: Bookmark) -> Evening {
  done = bookmark.script.decisions.size
  only_adds = @setup == bookmark.script.setup
    and done <= @decisions.size
    and @decisions[..done] == bookmark.script.decisions
    and (@decisions.get(done)?.minute else @minute) >= bookmark.script.minute
  if only_adds { @played_on(bookmark.room, @decisions[done..]) } else { @replay() }
}

fn Script.played_on(self, take start: Evening, decisions: [Decision]) -> Evening {
  var room = start
  for decision in decisions {
    run_until(edit room, decision.minute)
    room.obey(decision.order)
  }

  run_until(edit room, @minute)
  room
}

pub fn run_until(edit room: Evening, minute: Int) {
  while room.minute < minute and not room.is_idle() { room.tick() }
}

// Goes back to the moment before the clerk's last decision.
pub fn Script.rewind(edit self) {
  if @decisions.pop() is some(last) { @minute = last.minute }
}

test "rewinding takes back a decision and all that followed it" {
  var script = Script { decisions: [Decision { minute: 5, order: :inject(0, :stray) }], minute: 60 }
  expect script.replay().halted() == [0]
  script.rewind()
  expect script == Script { minute: 5 }
}

test "any script can be played, even one that was written by hand" (script: Script) {
  boxes = if script.setup.scenario is :own { script.setup.own?.boxes } else { none }
  listed = boxes?.sum(it => it.ballots + if it.kind is :absentee(count) { count } else { 0 })
  expect script.replay().ledger.cast == (listed else 610)
}
