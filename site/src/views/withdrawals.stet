// Recording that a candidate has withdrawn, or saying why they can't.
import icons { Icon }
import widgets/dialog
import ../count/election { Candidate }
import ../count/withdrawal { obstacle_to }
import ../rehearsal
import ../room/evening { Evening }
import ./wording { clock_time }

pub live is_asking = ask_to_withdraw.running

action ask_to_withdraw(leaving: Candidate) {
  skip if running

  rehearsal.pause_every_tab()
  is_confirmed = await dialog.confirm(
    "Has {rehearsal.election.name_of(leaving)} withdrawn?",
    detail: "{rehearsal.election.race_name(leaving.office)}: their votes will still be tallied, but they can't win or tie.",
    accept: "Confirm the withdrawal",
  )
  if not is_confirmed { return }
  rehearsal.give(:withdraw(leaving.office.number, leaving.place))
  Window.focus("leaving")
}

// Another tab may begin a new count, and the answer mustn't land in that.
task drop_question {
  restart on rehearsal.setup

  ask_to_withdraw.stop()
}

pub view WithdrawalForm() {
  var chosen: Size? = none
  live candidates = rehearsal.election.offices().flat_map(office => office.candidates())
  live leaving: Candidate? = if @chosen is some(at) { @candidates.get(at) } else { none }
  live refusal: Text? = if @leaving is some(it) { why_not(rehearsal.room, it) } else { none }

  <section class="panel" id="withdrawal">
    <h3><Icon name={icons.user_minus}/>"Record a withdrawal"</h3>
    <div class="target">
      <select id="leaving" aria-label="Candidate who has withdrawn" value={edit @chosen}>
        <option value="">"Pick a candidate"</option>
        for office in rehearsal.election.offices() key office.number {
          <optgroup label={rehearsal.election.race_name(office)}>
            for at, candidate in @candidates key at {
              if candidate.office == office {
                <option value={at}>{rehearsal.election.name_of(candidate)}</option>
              }
            }
          </optgroup>
        }
      </select>
      <button
        disabled={@leaving is none or @refusal is not none}
        on.click={if @leaving is some(it) { ask_to_withdraw(it) }}
      >
        "Record"
      </button>
    </div>
    if @refusal is some(refusal) { <p role="status">{refusal}</p> }
  </section>
}

fn why_not(room: Evening, leaving: Candidate) -> Text? {
  name = room.election.name_of(leaving)
  match try obstacle_to(room.ledger, leaving) {
    :already_withdrawn => {
      minute = room.withdrew_at(leaving) else panic("a withdrawal isn't in the log")
      "{name} withdrew at {clock_time(minute)}, and can't withdraw again."
    }
    :too_few_left => "{name} can't withdraw, since {room.election.race_name(leaving.office)} would have fewer running than it has seats."
    :already_elected => "{name} is already elected, and can't withdraw. A call is never taken back."
    :brings_back(loser) => "{name} can't withdraw, since {room.election.name_of(loser)} is out, and would be back in reach of a seat. A call is never taken back."
  }
}
