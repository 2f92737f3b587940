// The page's state: the saved script, the evening that it plays out to, and the clock that runs it.
import storage
import ./room/evening { Order }
import ./room/old_saves { read_save }
import ./room/ordinance { Ordinance }
import ./room/plan { Plan }
import ./room/scenario { Scenario }
import ./room/script { Bookmark, Decision, Script, Setup }

pub table Speed | label: Str | minute_takes: Duration {
  slow          | "1×"       | 1s
  brisk         | "3×"       | 333ms
  fast          | "10×"      | 100ms
}

pub var is_playing = false
pub var speed = Speed.brisk

// The evening as it was before each Rewind that can still be undone, with the latest last.
var rewound: List<Script> = []

// How many of the clerk's presses have only brought this tab up to date, since one took effect.
pub var dropped_presses = 0

// Tabs share the evening, and this one gives way whenever another changes it.
live saved =
  storage.slot("rehearsal", Script {}, from_text: read_save, on.outside_change: give_way())

// Nothing reads this count. A tab adds to it so that the others hear a change, and pause. The key
// dates from when only starting the clock did that, and stays so that a tab which still has an
// older build of the page hears it too.
live pauses =
  storage.slot("clock-starts", 0, shows_notice: false, on.outside_change: pause_this_tab())

var bookmark = Bookmark { script: @saved.value, room: @saved.value.replay() }

pub live setup = @saved.value.setup
pub live room = @saved.value.replay_from(@bookmark)
pub live election = @room.election
pub live is_save_unreadable = @saved.is_unreadable
pub live last_order = @saved.value.decisions.last()?.order
pub live can_undo_rewind = not @rewound.is_empty()

task move_bookmark {
  restart on @saved.value

  @bookmark = Bookmark { script: @saved.value, room: @room }
}

// What becomes of a press that would change the evening.
type Outcome =
  // It's saved, and every other tab gives way to it.
  | recorded
  // The evening doesn't allow it. Nothing changes.
  | refused
  // It was worked out from an old evening, as in a tab that slept. Nothing is saved, and this tab
  // catches up and gives way.
  | dropped

// Every decision, Rewind, Undo rewind and new count ends here.
fn record(next: Script?, undoable: List<Script> = []) -> ignorable Outcome {
  outcome = save(next, undoable: undoable)
  match outcome {
    :recorded => @dropped_presses = 0
    :refused => {}
    :dropped => @dropped_presses += 1
  }

  outcome
}

// Moving the clock is no decision, so it neither brings the notice of a dropped press nor ends it.
fn go_to(minute: Int) { _ = save(Script { ..@saved.value, minute }) }

// `next` is what the evening that's shown would become, or none if that evening refuses the change.
// Once it's saved, only the Rewinds in `undoable` can be undone.
fn save(next: Script?, undoable: List<Script> = []) -> Outcome {
  (shown, was_unreadable) = (copy @saved.value, copy @saved.is_unreadable)
  @saved.read_again()

  // A damaged save reads as a fresh evening, so comparing the two evenings could miss it.
  if @saved.value != shown or (@saved.is_unreadable and not was_unreadable) { return :dropped }

  // A refusal counts only now, since a newer evening might have allowed the change.
  wanted = next else return :refused

  // Storage has no lock, so another tab may have saved even since it was read above. `change` then
  // gives its closure that newer evening, which mustn't be overwritten either.
  is_saved = @saved.change(newest => {
    if newest != shown { return false }
    newest = copy wanted
    true
  })

  if not is_saved { return :dropped }
  @rewound = undoable
  :recorded
}

// Another tab has changed the evening, and undoing a Rewind here would erase that.
fn give_way() {
  pause_this_tab()
  @rewound = []
}

pub fn give(order: Order) {
  var next = copy @saved.value
  next.decisions.push(Decision { minute: @room.minute, order })
  record(if @room.allows(order) { next } else { none })
}

// The other tabs pause when they hear of the change.
pub fn rewind() {
  pause_this_tab()
  var next = copy @saved.value
  next.rewind()
  record(next, undoable: @rewound + [@saved.value])
}

pub fn undo_rewind() {
  pause_this_tab()
  var undoable = copy @rewound
  before = undoable.pop() else return
  record(before, undoable: undoable)
}

// Whether there's nothing to the evening yet but its setup.
pub fn is_untouched() -> Bool { @saved.value == Script { setup: @setup } }

// Returns false if the count that it would replace isn't the one that was shown. With no new
// election of the board's own, the last is kept.
pub fn begin(choice: Scenario, rules: Ordinance, entered: Plan?) -> Bool {
  own = entered else @setup.own
  seed = Random.below(1_000_000)
  record(Script { setup: Setup { scenario: choice, seed, rules, own } }) is :recorded
}

task run_clock {
  run while @is_playing and not @room.is_idle()
  restart on @speed

  loop {
    await sleep(@speed.minute_takes)

    // A tab that slept may have missed a pause.
    @pauses.read_again()
    if not @is_playing { return }
    go_to(@room.minute + 1)
  }
}

pub fn play_or_pause() {
  if @is_playing { pause_every_tab() } else { play_in_this_tab() }
}

// Only one tab runs the clock. Telling the others comes first, since that may turn up a pause that
// this tab had missed, which would stop it again.
fn play_in_this_tab() {
  pause_other_tabs()
  @is_playing = true
}

pub fn pause_every_tab() {
  pause_this_tab()
  pause_other_tabs()
}

fn pause_this_tab() { @is_playing = false }

fn pause_other_tabs() { @pauses.change(it => it = it +% 1) }

pub fn set_speed(choice: Speed) { @speed = choice }

// Moves the clock on to the next minute in which something is logged.
pub fn step() {
  var ahead = copy @room
  while ahead.entries.size == @room.entries.size and not ahead.is_idle() { ahead.tick() }
  go_to(ahead.minute)
}
