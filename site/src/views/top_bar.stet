// The page's name, the evening's clock, and the controls that run it.
import icons { Icon }
import ../rehearsal { Speed }
import ./events { name_of }
import ./setup { open_setup }
import ./wording { clock_time }

pub view TopBar() {
  <header class="dark">
    <div class="title">
      <Icon name={icons.vote}/>
      <hgroup>
        if rehearsal.setup.scenario is :own {
          <h1>{rehearsal.election.title}</h1>
          <p>"Ballot Count Rehearsal · {rehearsal.setup.scenario.label}"</p>
        } else {
          <h1>"Ballot Count Rehearsal"</h1>
          <p>"Tamarack Narrows Nation Election Board · {rehearsal.setup.scenario.label}"</p>
        }
      </hgroup>
    </div>
    <ClockControls/>
    <div class="controls commands">
      <button
        class="ghost"
        class.unoffered={not rehearsal.can_undo_rewind}
        data-tip="Put the evening back as it was before your last Rewind"
        on.click={rehearsal.undo_rewind()}
      >
        <Icon name={icons.redo_2}/>
        "Undo rewind"
      </button>
      <button
        class="ghost"
        data-tip={rewind_tip()}
        disabled={rehearsal.last_order is none}
        on.click={rehearsal.rewind()}
      >
        <Icon name={icons.undo_2}/>
        "Rewind"
      </button>
      <button on.click={open_setup()}><Icon name={icons.scroll_text}/>"Set up"</button>
    </div>
  </header>
}

fn rewind_tip() -> Text {
  order = rehearsal.last_order else return "Go back to just before your last decision"
  "Go back to just before {name_of(rehearsal.room, order)}"
}

fn clock_status() -> Str {
  if rehearsal.room.is_over() { return "Count complete" }
  if rehearsal.room.is_idle() { return "Waiting for you" }
  if rehearsal.is_playing { return "Counting" }
  if rehearsal.room.minute == 0 { "Polls closed" } else { "Paused" }
}

view ClockControls() {
  <div class="controls transport">
    <p class="clock">
      <time>{clock_time(rehearsal.room.minute)}</time>
      <small role="status">{clock_status()}</small>
    </p>
    <button
      class="primary play"
      class.unoffered={rehearsal.room.is_over()}
      on.click={rehearsal.play_or_pause()}
    >
      if rehearsal.is_playing {
        <Icon name={icons.pause}/>
        "Pause"
      } else {
        <Icon name={icons.play}/>
        if rehearsal.room.minute == 0 { "Start" } else { "Resume" }
      }
    </button>
    <button
      class="icon"
      aria-label="Next event"
      data-tip="Skip to the next event"
      disabled={rehearsal.room.is_idle()}
      on.click={rehearsal.step()}
    >
      <Icon name={icons.skip_forward}/>
    </button>
    <div class="segmented" role="group" aria-label="Speed">
      for speed in Speed.all {
        <button aria-pressed={speed == rehearsal.speed} on.click={rehearsal.set_speed(speed)}>
          {speed.label}
        </button>
      }
    </div>
  </div>
}
