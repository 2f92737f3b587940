// Injecting a miscount, and dealing with the batch that it halts.
import icons { Icon }
import ../rehearsal
import ../room/ballot_box { Miscount }
import ../room/evening { search_minutes }
import ./wording { batch_name, clock_time, why_halted }

pub view MiscountForm() {
  var miscount = Miscount.misread
  var chosen: Size? = none
  live open = rehearsal.room.open_to_miscount()

  // A rewind can take away the batch that was chosen.
  live target: Size = if @chosen is some(at) and at < rehearsal.room.boxes.size {
    at
  } else {
    @open.first() else 0
  }

  task forget_lost_choice {
    run while @chosen is some(at) and at != @target

    @chosen = none
  }

  // The target stays put, so that a double click can't spoil a second batch.
  fn inject() {
    @chosen = @target
    rehearsal.give(:inject(@target, @miscount))
  }

  <section class="panel" id="inject">
    <h3><Icon name={icons.flask_conical}/>"Inject a miscount"</h3>
    <div class="pair" role="group" aria-label="Kind of miscount">
      for choice in Miscount.all {
        <button class="small kind" aria-pressed={choice == @miscount} on.click={@miscount = choice}>
          {choice.label}
        </button>
      }
    </div>
    <p class="muted">{@miscount.summary}</p>
    <div class="target">
      <select aria-label="Batch to miscount" value={@target} on.change={@chosen = value}>
        for at in rehearsal.room.batch_ids() {
          <option value={at} disabled={not @open.has(at)}>{batch_name(rehearsal.room, at)}</option>
        }
      </select>
      <button disabled={not @open.has(@target)} on.click={inject()}>"Inject"</button>
    </div>
    if not @open.has(@target) {
      box = rehearsal.room.boxes[@target]
      <p role="status">
        if box.planted is none {
          "{box.code} is already in the totals."
        } else {
          "{box.code} has a miscount in it."
        }
        if not @open.is_empty() { " You can pick another batch." }
      </p>
    }
  </section>
}

pub view HaltedBatches() {
  for at in rehearsal.room.halted() { <HaltedBatch at={at}/> }
}

view HaltedBatch(at: Size) {
  live batch = rehearsal.room.ledger.batches[at]
  live box = rehearsal.room.boxes[at]

  <section class="panel halt" id="halt-{at}">
    <h3><Icon name={icons.octagon_alert}/>"{batch_name(rehearsal.room, at)} is halted"</h3>
    if @batch.stage is :halted(first, second) {
      <p role="alert">{why_halted(rehearsal.election, first, second, @batch.due())}</p>
    }
    if @box.search_ends is some(end) {
      <p class="muted">"You're searching until {clock_time(end)}. Then it will be recounted."</p>
    } else {
      <div class="remedies">
        <button aria-label="Recount {@box.code}" on.click={rehearsal.give(:recount(at))}>
          "Recount"
        </button>
        <button aria-label="Search {@box.code}" on.click={rehearsal.give(:search(at))}>
          "Search first ({search_minutes} min)"
        </button>
      </div>
    }
  </section>
}
