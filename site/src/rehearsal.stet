// The page's state: the saved script, the evening that it plays out to, and the clock that runs it.
import storage
import ./room/evening { Order }
import ./room/old_saves { read_save }
import ./room/ordinance { Ordinance }
import ./room/plan { Plan }
import ./room/scenario { Scenario }
import ./room/script { Bookmark, Decision, Script, Setup }

pub table Speed | label: Str | minute_takes: Duration {
  slow          | "1×"       | 1s
  brisk         | "3×"       | 333ms
  fast          | "10×"      | 100ms
}

pub var is_playing = false
pub var speed = Speed.brisk

// The evening as it was before each Rewind that can still be undone, with the latest last.
var rewound: List<Script> = []

// How many of the clerk's presses have only brought this tab up to date, since one took effect.
pub var dropped_presses = 0

// Tabs share the evening. So this one pauses when another changes it, or pauses the clock.
live saved =
  storage.slot("rehearsal", Script {}, from_text: read_save, on.outside_change: catch_up())

// Pauses are counted only so that the other tabs hear of each. Starting the clock is one of them,
// since it pauses any other tab that was running it.
live pauses =
  storage.slot("clock-starts", 0, shows_notice: false, on.outside_change: @is_playing = false)

var bookmark = Bookmark { script: @saved.value, room: @saved.value.replay() }

pub live setup = @saved.value.setup
pub live room = @saved.value.replay_from(@bookmark)
pub live election = @room.election
pub live is_save_unreadable = @saved.is_unreadable
pub live last_order = @saved.value.decisions.last()?.order
pub live can_undo_rewind = not @rewound.is_empty()

fn catch_up() {
  @is_playing = false
  @rewound = []
}

task move_bookmark {
  restart on @saved.value

  @bookmark = Bookmark { script: @saved.value, room: @room }
}

task run_clock {
  run while @is_playing and not @room.is_idle()
  restart on @speed

  loop {
    await sleep(@speed.minute_takes)

    // A tab that slept may have missed a pause.
    @pauses.read_again()
    if not @is_playing { return }
    go_to(@room.minute + 1)
  }
}

// Brings the tab up to date, and says whether it had missed a change.
fn was_behind() -> Bool {
  // A damaged save reads as a fresh evening, so comparing the two evenings could miss it.
  (shown, has_warned) = (copy @saved.value, copy @saved.is_unreadable)
  @saved.read_again()
  @saved.value != shown or (@saved.is_unreadable and not has_warned)
}

// Every change is worked out from the evening that's shown, and a tab that slept may be showing an
// old one. In that case this saves nothing and returns false, and the tab catches up. After a
// change, only the Rewinds in `undoable` can be undone.
fn save(next: Script, undoable: List<Script> = []) -> Bool {
  shown = copy @saved.value
  if was_behind() { return false }
  is_saved = @saved.change(newest => {
    if newest != shown { return false }
    newest = copy next
    true
  })

  if is_saved { @rewound = undoable }
  is_saved
}

// The clock's own moves are no decisions, so nobody is told of one that's dropped.
fn go_to(minute: Int) { _ = save(Script { ..@saved.value, minute }) }

// Saves what the clerk has pressed for, or has them told that it wasn't.
fn record(next: Script, undoable: List<Script> = []) -> ignorable Bool {
  is_saved = save(next, undoable: undoable)
  @dropped_presses = if is_saved { 0 } else { @dropped_presses + 1 }
  is_saved
}

pub fn play_or_pause() {
  was_playing = copy @is_playing
  pause()
  @is_playing = not was_playing
}

// Pauses the clock in every tab.
pub fn pause() {
  @is_playing = false
  @pauses.change(it => it = it +% 1)
}

pub fn set_speed(choice: Speed) { @speed = choice }

// Moves the clock on to the next minute in which something is logged.
pub fn step() {
  var ahead = copy @room
  while ahead.entries.size == @room.entries.size and not ahead.is_idle() { ahead.tick() }
  go_to(ahead.minute)
}

pub fn give(order: Order) {
  // The evening that's shown may be refusing what the newest one would allow.
  if not @room.allows(order) {
    if was_behind() { @dropped_presses += 1 }
    return
  }

  var next = copy @saved.value
  next.decisions.push(Decision { minute: @room.minute, order })
  record(next)
}

pub fn rewind() {
  @is_playing = false
  var next = copy @saved.value
  next.rewind()
  record(next, undoable: @rewound + [@saved.value])
}

pub fn undo_rewind() {
  @is_playing = false
  var undoable = copy @rewound
  before = undoable.pop() else return
  record(before, undoable: undoable)
}

// Whether there's nothing to the evening yet but its setup.
pub fn is_untouched() -> Bool { @saved.value == Script { setup: @setup } }

// Returns false if the count that it would replace isn't the one that was shown. With no new
// election of the board's own, the last is kept.
pub fn begin(choice: Scenario, rules: Ordinance, entered: Plan?) -> Bool {
  own = entered else @setup.own
  record(Script { setup: Setup { scenario: choice, seed: Random.below(1_000_000), rules, own } })
}
