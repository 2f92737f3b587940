// The challenged envelopes, one at a time, each beside the rule that applies to it.
import icons { Icon }
import ../count/election { District }
import ../count/ledger { Ruling }
import ../rehearsal
import ../room/plan { places }
import ./grounds { facts, rule_for, ruling_word }

pub view Challenges() {
  <section class="panel" id="challenges" tabindex="-1">
    <h3>
      <Icon name={icons.mail}/>
      "Challenged envelopes"
      waiting = rehearsal.room.undecided().size
      if waiting > 0 { <span class="badge end">"{waiting} left"</span> }
    </h3>
    if not rehearsal.election.boxes.any(it => it.kind is :absentee(count) and count > 0) {
      <p class="muted">"This election has none."</p>
    } else if rehearsal.room.challenges.is_empty() {
      <p class="muted">"None yet. They come to you when an absentee batch has been reviewed."</p>
    } else {
      <EnvelopePile/>
    }
    for note in places(rehearsal.election.districts.size).filter_map(waiting_in) {
      <p class="muted waiting">{note}</p>
    }
  </section>
}

fn district_name(district: District) -> Text { rehearsal.election.districts[district].name }

// Says what's in a district's tray, until its last ruling.
fn waiting_in(district: District) -> Text? {
  tray = rehearsal.room.boxes[try rehearsal.room.ledger.tray_for(district)]
  var contents = "{tray.ballots.size} held-back ballots"
  if not tray.accepted.is_empty() { contents.add(" and {tray.accepted.size} accepted") }
  "{contents} wait on the {district_name(district)} rulings."
}

view EnvelopePile() {
  var chosen: Size = rehearsal.room.undecided().first() else 0

  // A rewind can take away the envelope that was chosen.
  live shown: Size = if @chosen < rehearsal.room.challenges.size { @chosen } else { 0 }
  live next = rehearsal.room.undecided().first_where(at => at > @shown)
    else rehearsal.room.undecided().first_where(at => at < @shown)

  // Otherwise that envelope would come back later, in place of one that the clerk is reading.
  task forget_lost_choice {
    run while @chosen != @shown

    @chosen = @shown
  }

  <div class="picker" role="group" aria-label="Envelopes">
    for at, envelope in rehearsal.room.ledger.envelopes key at {
      <button
        class="plain"
        aria-label="Envelope {at + 1}, {ruling_word(envelope.ruling)}"
        aria-pressed={at == @shown}
        data-ruling={envelope.ruling}
        on.click={@chosen = at}
      >
        "{at + 1}"
      </button>
    }
  </div>
  <EnvelopeFace at={@shown} key={@shown}/>
  if @next is some(at) {
    <button class="link next" id="next-envelope" on.click={@chosen = at}>"Next envelope"</button>
  }
}

// An envelope stays on the desk after its ruling, so that a double click can't decide the next one.
view EnvelopeFace(at: Size) {
  live envelope = rehearsal.room.ledger.envelopes[at]
  live ground = rehearsal.room.challenges[at].ground

  fn decide(ruling: Ruling) {
    rehearsal.give(:rule(at, ruling))
    Window.focus(if rehearsal.room.undecided().is_empty() { "challenges" } else { "next-envelope" })
  }

  <div class="envelope">
    <small>
      "No. {at + 1} · {district_name(@envelope.district)} · from {rehearsal.room.boxes[@envelope.batch].code}"
    </small>
    <p>{facts(@ground)}</p>
  </div>
  <p class="rule"><b>"The board's rule: "</b>{rule_for(rehearsal.room.rules, @ground)}</p>
  if @envelope.ruling is some(ruling) {
    <p class="outcome" role="status">
      <span class="stamp" data-ruling={ruling}>{ruling_word(ruling)}</span>
      if rehearsal.room.departures().has(at) {
        <span class="danger">"That goes against the rule."</span>
      } else {
        <span>"That follows the rule."</span>
      }
    </p>
  } else {
    <div class="pair">
      <button on.click={decide(:accept)}><Icon name={icons.check}/>"Accept"</button>
      <button on.click={decide(:reject)}><Icon name={icons.x}/>"Reject"</button>
    </div>
  }
}
