// What the clerk can do.
part of evening

pub const search_minutes = 10

pub type Order =
  | assign(team: Team, station: Station?)
  | rush(batch: Size, is_rushed: Bool)
  | inject(batch: Size, miscount: Miscount)
  | recount(batch: Size)
  | search(batch: Size)
  | rule(envelope: Size, ruling: Ruling)
  // These are the race's place on the ballot, and the candidate's in the race.
  | withdraw(race: Size, place: Size)

// An order may come from a stale screen or from saved text, so it can name anything at all.
pub fn Evening.allows(self, order: Order) -> Bool {
  match order {
    :assign(team, station) => @crews[Int(team)].station != station and not @is_over()
    :rush(at, is_rushed) => at < @boxes.size
      and not @ledger.batches[at].is_counted()
      and @boxes[at].is_rushed != is_rushed
    :inject(at, _) => @open_to_miscount().has(at)
    :recount(at) | :search(at) => @halted().has(at) and @boxes[at].search_ends is none
    :rule(at, _) => @undecided().has(at)
    :withdraw(race, place) =>
      @election.candidate_at(race, place) is some(leaving) and obstacle_to(@ledger, leaving) is none
  }
}

pub fn Evening.halted(self) -> List<Size> {
  @batch_ids().filter(at => @ledger.batches[at].is_halted())
}

// A batch takes one miscount at a time, since the same slip in both tallies would get past any
// board.
pub fn Evening.open_to_miscount(self) -> List<Size> {
  @batch_ids().filter(at => {
    batch = @ledger.batches[at]
    not batch.is_counted() and not batch.is_halted() and @boxes[at].planted is none
  })
}

// Does nothing if the order isn't allowed.
pub fn Evening.obey(edit self, order: Order) {
  claim goes_forward(old self, self)
  claim calls_stand(old @ledger, @ledger)

  // An undecided envelope gets the ruling that the clerk gave, even one against the board's rule.
  claim if order is :rule(at, ruling) and at < old @challenges.size {
    ruling_on(self, at) == (ruling_on(old self, at) else ruling)
  }

  // No other envelope is decided along with it, and no other kind of order decides any.
  claim every at: Size {
    (order is :rule(named, _) and named == at) or ruling_on(self, at) == ruling_on(old self, at)
  }

  // Only the candidate whom the clerk names withdraws, whenever they may. It takes no time, and
  // changes no ballot, sheet or total.
  claim if order is :withdraw(race, place)
      and (old @election).candidate_at(race, place) is some(leaving)
      and may_withdraw(old @ledger, leaving) {
    @ledger.withdrawn == (old @ledger).withdrawn + [leaving]
  } else {
    @ledger.withdrawn == (old @ledger).withdrawn
  }

  claim if order is :withdraw(_, _) {
    identical(self, Evening { ..old self, ledger: @ledger, entries: @entries })
      and identical(@ledger.batches, (old @ledger).batches)
      and identical(@ledger.envelopes, (old @ledger).envelopes)
  }

  // Every order that's carried out leaves a line in the log.
  claim if old @allows(order) { @entries.size > old @entries.size }

  if not @allows(order) { return }
  outstanding = @ledger.outstanding(:nation)
  match order {
    :assign(team, station) => @assign(team, station)
    :rush(at, is_rushed) => @rush(at, is_rushed)
    :inject(at, miscount) => @inject(at, miscount)
    :recount(at) => @send_back(at)
    :search(at) => @begin_search(at)
    :rule(at, ruling) => @rule(at, ruling)
    :withdraw(race, place) => return @withdraw(@election.offices()[race].candidates()[place])
  }

  @follow_up(outstanding)
}

// A team that's moved leaves its batch at the table, and the next team starts it again.
fn Evening.assign(edit self, team: Team, station: Station?) {
  before = replace(edit @crews[Int(team)], Crew { team, station })
  if before.job is some(job) { @note(:custody(job.batch, :put_back(team))) }
  @note(:assigned(team, station))
}

// No ballot moves, so all there is to follow up is the race, even one that has ended in a tie.
fn Evening.withdraw(edit self, leaving: Candidate) {
  @ledger.withdraw(leaving) catch _ { panic("the ledger refused a withdrawal") }
  @note(:withdrew(leaving))
  @call(leaving.office)
}

fn Evening.rush(edit self, at: Size, is_rushed: Bool) {
  @boxes[at].is_rushed = is_rushed
  @note(:custody(at, :rushed(is_rushed)))
}

fn Evening.inject(edit self, at: Size, miscount: Miscount) {
  has_one_tally = @ledger.batches[at].stage is :second_tally(_)
  station: Station = if has_one_tally { :second_tally } else { :first_tally }
  @boxes[at].planted = Planted { miscount, station }
  @note(:custody(at, :planted(miscount)))
}

fn Evening.send_back(edit self, at: Size) {
  if @rules.needs_fresh_teams and @ledger.batches[at].stage is :halted(first, second) {
    @boxes[at].barred = [first.team, second.team]
  }

  if @boxes[at].planted is some(planted) and planted.miscount.is_slip { @boxes[at].planted = none }
  @record(at, :recount)
  @boxes[at].is_rushed = true
  @note(:custody(at, :sent_back))
}

fn Evening.begin_search(edit self, at: Size) {
  @boxes[at].search_ends = @minute + search_minutes
  @note(:custody(at, :search_begun))
}

fn Evening.end_search(edit self, at: Size) {
  planted = @boxes[at].planted.take()
  found = if planted is some(it) and not it.miscount.is_slip { some(it.miscount) } else { none }
  @boxes[at].search_ends = none
  @note(:custody(at, :searched(found)))
  @send_back(at)
}
