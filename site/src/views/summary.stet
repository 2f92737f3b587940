// How the evening went, once it's over.
import browser
import icons { Icon }
import ../count/election { Candidate, Office }
import ../count/race { Race }
import ../rehearsal
import ../room/evening { Evening }
import ./events { headline }
import ./grounds { rule_for, ruling_word }
import ./setup { open_setup }
import ./verdicts { tie_in, verdict }
import ./wording { clock_time }

pub view Summary() {
  live room = rehearsal.room

  <section class="panel" id="summary">
    <h3><Icon name={icons.stamp}/>"The count closed at {clock_time(@room.minute)}"</h3>
    <ul class="results">
      for office in rehearsal.election.offices() key office.number { <RaceResult office={office}/> }
    </ul>
    <dl class="figures">
      <div>
        <dt>"Miscounts"</dt>
        <dd>"{@room.entries.count(it => it.event is :custody(_, :planted(_)))}"</dd>
      </div>
      <div>
        <dt>"Halts"</dt>
        <dd>"{@room.entries.count(it => it.event is :custody(_, :halted(_, _, _)))}"</dd>
      </div>
      <div>
        <dt>"Rulings by the book"</dt>
        <dd>"{@room.challenges.size - @room.departures().size} of {@room.challenges.size}"</dd>
      </div>
    </dl>
    for at in @room.departures() { <p class="danger">{departure(@room, at)}</p> }
    <button class="primary" on.click={open_setup()}>"Rehearse another evening"</button>
    <button on.click={Files.download(File([report(@room)], "rehearsal-report.txt"))}>
      <Icon name={icons.download}/>
      "Download the report"
    </button>
  </section>
}

view RaceResult(office: Office) {
  live room = rehearsal.room
  live contest = Race(@room.ledger, office)
  live title = @room.election.race_name(office)

  for winner in @contest.who_is(:elected) key winner.place {
    <li>
      <b>{@room.election.name_of(winner)}</b>
      <small>
        "{@title}, {if office.seats == 1 { "settled" } else { "elected" }} at {time_elected(@room, winner)}"
      </small>
    </li>
  }
  if @contest.standing is :tied {
    <li><b>"A tie"</b><small>"{@title}: {tie_in(@room, @contest)}"</small></li>
  }
}

fn time_elected(room: Evening, winner: Candidate) -> Text {
  clock_time(room.elected_at(winner) else panic("a winner isn't in the log"))
}

fn departure(room: Evening, at: Size) -> Text {
  ruling = ruling_word(room.ledger.envelopes[at].ruling)
  "Envelope {at + 1} was {ruling} against the rule: {rule_for(room.rules, room.challenges[at].ground)}"
}

fn report(room: Evening) -> Text {
  var text = "{room.election.title}: a practice count, and not a real result\n"
  for office in room.election.offices() {
    contest = Race(room.ledger, office)
    text.add("\n{room.election.race_name(office)}: {verdict(room, contest)}\n")
    for runner in contest.runners {
      text.add("  {room.election.name_of(runner.candidate)}: {runner.votes}")
      if runner.fate is :elected {
        text.add(", elected at {time_elected(room, runner.candidate)}")
      }

      if room.withdrew_at(runner.candidate) is some(minute) {
        text.add(", Withdrawn at {clock_time(minute)}")
      }

      text.add("\n")
    }
  }

  for at in room.departures() { text.add("\n{departure(room, at)}\n") }
  text.add("\nLog\n")
  for entry in room.entries {
    text.add("  {clock_time(entry.minute)}  {headline(room, entry.event)}\n")
  }

  text
}
