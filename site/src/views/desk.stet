// The clerk's desk, which has whatever is waiting on a decision.
import icons { Icon }
import ../count/election { Team }
import ../rehearsal
import ../room/crew { Station }
import ./challenges { Challenges }
import ./miscounts { HaltedBatches, MiscountForm }
import ./summary { Summary }
import ./withdrawals { WithdrawalForm }

pub view Desk() {
  <aside aria-label="The clerk's desk" tabindex="-1">
    <header class="section-head"><h2>"The clerk's desk"</h2></header>
    if rehearsal.is_save_unreadable {
      <p class="unreadable panel" id="unreadable" role="alert">
        <Icon name={icons.triangle_alert}/>
        "The saved count couldn't be read. Going on will replace it."
      </p>
    }
    if rehearsal.room.minute == 0 { <Welcome/> }
    if rehearsal.room.is_over() { <Summary/> }
    <HaltedBatches/>
    for holdup in Station.all.filter_map(holdup_at) {
      <p class="holdup panel" role="status"><Icon name={icons.users}/>{holdup}</p>
    }
    <Challenges/>
    if not rehearsal.room.is_over() { <MiscountForm key={rehearsal.setup.seed}/> }
    <WithdrawalForm key={rehearsal.setup}/>
    <StandingRules/>
  </aside>
}

view Welcome() {
  <section class="panel welcome">
    <h3>"The polls have closed, and you're the clerk."</h3>
    <p>
      "Press Start, and the boxes will come in. Keep the tables staffed, rule on the challenged envelopes, and try to slip a miscount past the board."
    </p>
  </section>
}

view StandingRules() {
  <section class="standing muted">
    <h3>"Two rules never bend"</h3>
    <p>
      "A batch joins the totals once, and only after its two tallies agree and its ballots match the intake count."
    </p>
    <p>
      "A seat is settled only if the uncounted and challenged ballots together couldn't change or tie it."
    </p>
  </section>
}

// Says why a table can't get through its line, if it can't.
fn holdup_at(station: Station) -> Text? {
  room = rehearsal.room
  staff = room.crews.filter(it => it.station == station)
  stuck =
    try room.line_at(station).first_where(at => not staff.any(it => room.may_take(it.team, at)))
  waiting = "{room.boxes[stuck].code} is waiting at {station.phrase}"
  if staff.is_empty() { return "{waiting}, which has no team." }
  if room.boxes[stuck].barred.is_empty() {
    return "{waiting} for a team that hasn't already tallied it."
  }

  // After a second halt, a team that has tallied the batch can be fresh again, so they're named.
  var fresh = Team.all.filter(team => room.may_take(team, stuck)).map(team => team.label)
  last = fresh.pop() else panic("every team is barred from a recount")
  "{waiting} for a fresh team: {fresh.join(", ")} or {last}."
}
