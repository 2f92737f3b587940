// A card for each race, which shows who leads, who is elected or out, and how far each rival could
// still get.
import icons { Icon }
import ../count/election { Office }
import ../count/race { Fate, Race, Runner }
import ../rehearsal
import ./verdicts { verdict }

pub view Seats() {
  <section aria-label="Council seats">
    <header class="section-head">
      <h2>"Council seats"</h2>
      <ul class="key" aria-hidden="true">
        <li><i class="won"></i>"Counted votes"</li>
        <li><i class="reach"></i>"If every outstanding ballot were theirs"</li>
        <li>
          <i class="goal"></i>
          if rehearsal.election.races.all(it => it.seats == 1) {
            "Leader's total"
          } else {
            "Total that holds the last seat"
          }
        </li>
      </ul>
    </header>
    <div class="seats">
      for office in rehearsal.election.offices() key office.number {
        <SeatCard contest={Race(rehearsal.room.ledger, office)}/>
      }
    </div>
  </section>
}

view SeatCard(contest: Race) {
  <article
    class="seat panel"
    class.settled={contest.standing is :settled}
    id="race-{contest.office.number}"
  >
    <header>
      <h3>{rehearsal.election.race_name(contest.office)}</h3>
      match contest.standing {
        :open => <span class="badge">"Open"</span>
        :tied => <span class="badge warning">"Tied"</span>
        :settled => <span class="badge success"><Icon name={icons.lock}/>"Settled"</span>
      }
    </header>
    <p class="filled">
      "{contest.who_is(:elected).size} of {contest.office.seats.with_noun("seat", "seats")} filled"
    </p>
    <ul class="runners">
      for runner in contest.runners key runner.candidate {
        <RunnerRow runner={runner} contest={contest}/>
      }
    </ul>
    <p class="verdict">{verdict(rehearsal.room, contest)}</p>
  </article>
}

// A full bar is every ballot that was cast with this race on it, so the scale never shifts.
fn bar_percent(votes: Int, office: Office) -> F64 {
  cast = rehearsal.room.ledger.batches
    .filter(it => it.kind is not :held_back and office.electorate.has(it.district))
    .sum(it => it.intake)
  F64(votes * 1000 / cast) / 10.0
}

table fate_label(fate: Fate) -> Str {
  :open      => ""
  :elected   => "Elected"
  :out       => "Out"
  :tied      => "Tied"
  :withdrawn => "Withdrawn"
}

view RunnerRow(runner: Runner, contest: Race) {
  live to_catch = contest.last_seat_votes()
  live has_withdrawn = runner.fate is :withdrawn

  <li
    class.beaten={runner.fate is :out}
    class.winner={runner.fate is :elected}
    class.withdrawn={@has_withdrawn}
  >
    <span class="name">{rehearsal.election.name_of(runner.candidate)}</span>
    <small class="fate">{fate_label(runner.fate)}</small>
    <b class="votes">{runner.votes.with_commas()}</b>
    <div class="bar" aria-hidden="true">
      if not @has_withdrawn {
        <i class="reach" style.width="{bar_percent(runner.ceiling, contest.office)}%"></i>
      }
      <i class="won" style.width="{bar_percent(runner.votes, contest.office)}%"></i>
      <i class="goal" style.left="{bar_percent(@to_catch, contest.office)}%"></i>
    </div>
    <small class="ceiling">
      if contest.outstanding() == 0 {
        "final"
      } else if not @has_withdrawn {
        "at most {runner.ceiling.with_commas()}"
      }
    </small>
  </li>
}
