// The counting room, a minute at a time. It can change the ledger only by the ledger's own methods,
// so a mistake here can't get a batch into the totals without its two tallies.
import ../count/batch { Step, Tally, ballots_held_back, took_step }
import ../count/election { Candidate, District, Office, Team }
import ../count/ledger { Ledger, Ruling, narrows }
import ../count/race { Race, calls_stand, is_beyond_reach, is_rightly_called }
import ../count/withdrawal { may_withdraw, obstacle_to }
import ./ballot_box { BallotBox, Miscount, Planted }
import ./crew { Crew, Job, Station, opening_crews, station_of }
import ./dealing { Challenge, Delivery }
import ./log { Entry, Event, Handling }
import ./ordinance { Ordinance }
import ./plan { Plan }

part work
part orders
part envelopes

pub type Evening {
  pub readonly rules: Ordinance,
  pub readonly election: Plan,
  pub readonly ledger: Ledger,
  // There's a box for each of the ledger's batches, and a challenge for each of its envelopes.
  pub readonly boxes: List<BallotBox>,
  pub readonly challenges: List<Challenge> = [],
  pub readonly crews: List<Crew>,
  pub readonly minute: Int = 0,
  pub readonly entries: List<Entry> = [],
}

pub fn Evening.new(rules: Ordinance, election: Plan, deliveries: [Delivery]) -> Evening {
  ledger = Ledger(deliveries.map(delivery => delivery.intake))
  var boxes = List<BallotBox>()
  for at, delivery in deliveries {
    Delivery { place, ballots, challenges, arrives, .. } = delivery
    boxes.push(BallotBox {
      code: code_for(election, ledger, at),
      place,
      ballots: Frozen.of(ballots),
      challenges,
      arrives,
    })
  }

  Evening { rules, election, ledger, boxes, crews: opening_crews() }
}

// Every minute and every order claims this, so neither can lower a total, raise an "at most" or
// change the board's rules.
pub spec fn goes_forward(earlier: Evening, later: Evening) -> Bool {
  narrows(earlier.ledger, later.ledger)
    and later.ledger.cast == earlier.ledger.cast
    and later.rules == earlier.rules
}

// This is none for an envelope that's undecided, or that hasn't been challenged yet.
pub spec fn ruling_on(room: Evening, envelope: Size) -> Ruling? {
  room.ledger.envelopes.get(envelope)?.ruling
}

// Each district's batches are numbered from 1, as in "R2".
fn code_for(election: Plan, ledger: Ledger, at: Size) -> Text {
  district = ledger.batches[at].district
  letter = election.districts[district].letter
  "{letter}{ledger.batches[..=at].count(batch => batch.district == district)}"
}

pub fn Evening.batch_ids(self) -> List<Size> { List.filled_by(@boxes.size, at => at) }

pub fn Evening.holder_of(self, at: Size) -> Crew? { @crews.first_where(it => it.job?.batch == at) }

// The batches that are waiting at a table, in the order that they'll be taken.
pub fn Evening.line_at(self, station: Station) -> List<Size> {
  @batch_ids()
    .filter(at => station_of(@ledger.batches[at].stage) == station and @holder_of(at) is none)
    .sorted_by(at => (not @boxes[at].is_rushed, @boxes[at].last_moved))
}

pub fn Evening.may_take(self, team: Team, at: Size) -> Bool {
  tallied_it_first = @ledger.batches[at].stage is :second_tally(first) and first.team == team
  not tallied_it_first and not @boxes[at].barred.has(team)
}

pub fn Evening.elected_at(self, candidate: Candidate) -> Int? {
  @entries.first_where(
    entry => entry.event is :called(_, winners) and winners.has(candidate)
  )?.minute
}

pub fn Evening.withdrew_at(self, candidate: Candidate) -> Int? {
  @entries.first_where(entry => entry.event is :withdrew(it) and it == candidate)?.minute
}

// The minute at which a race was first settled, or found to be tied.
pub fn Evening.called_at(self, office: Office) -> Int? {
  @entries.first_where(entry => {
    entry.event is :called(it, _) and it.office == office and it.standing is not :open
  })?.minute
}

// The batch that an event is about.
pub fn Evening.batch_in(self, event: Event) -> Size? {
  match event {
    :custody(at, _) => at
    :ruled(at, _) => @ledger.envelopes[at].batch
    :assigned(_, _) | :withdrew(_) | :called(_, _) => none
  }
}

pub fn Evening.is_over(self) -> Bool { @ledger.outstanding(:nation) == 0 }

// When the room is idle, nothing more can happen until the clerk does something.
pub fn Evening.is_idle(self) -> Bool {
  @crews.all(it => it.job is none)
    and not @boxes.any(it => it.arrives is some(due) and due > @minute)
    and @boxes.all(it => it.search_ends is none)
}

fn Evening.note(edit self, event: Event) {
  // The toasts and the report repeat the log, so it's held to the same rule as a seat's card.
  proved require if event is :called(contest, winners) {
    is_rightly_called(@ledger, contest)
      and every winner in winners { is_beyond_reach(@ledger, winner) }
  }

  @entries.push(Entry { minute: @minute, event })
}

fn Evening.record(edit self, at: Size, step: Step) {
  claim goes_forward(old self, self)
  claim took_step((old @ledger).batches[at], step, @ledger.batches[at])

  @ledger.record(at, step) catch refusal { panic("the ledger refused a step: {refusal.name}") }
  @boxes[at].last_moved = @minute
}
