// What happens in the room without the clerk.
part of evening

// Lets a minute pass. The clock stands still while the room is idle.
pub fn Evening.tick(edit self) {
  claim goes_forward(old self, self)
  claim calls_stand(old @ledger, @ledger)

  // Only the clerk records a withdrawal, or decides an envelope.
  claim @ledger.withdrawn == (old @ledger).withdrawn
  claim every at: Size { ruling_on(self, at) == ruling_on(old self, at) }

  if @is_idle() { return }
  outstanding = @ledger.outstanding(:nation)
  @minute += 1
  for at in @batch_ids().filter(at => @boxes[at].arrives == @minute) { @receive(at) }

  for at in @batch_ids().filter(at => @boxes[at].search_ends == @minute) { @end_search(at) }

  for team in Team.all {
    job = @crews[Int(team)].job else continue
    if job.ends == @minute { @finish(team, job) }
  }

  @follow_up(outstanding)
}

// Does whatever the latest change has made possible.
fn Evening.follow_up(edit self, were_outstanding: Int) {
  claim goes_forward(old self, self)
  claim @ledger.envelopes == (old @ledger).envelopes

  @seal_trays()
  for team in Team.all { @take_next(team) }

  // But for a withdrawal, a race moves only when ballots are counted or rejected.
  if @ledger.outstanding(:nation) == were_outstanding { return }
  for office in @election.offices().filter(office => @called_at(office) is none) { @call(office) }
}

// Logs a race's new winners, or a tie that's new or has narrowed.
fn Evening.call(edit self, office: Office) {
  latest = Race(@ledger, office)
  winners = latest.who_is(:elected).filter(winner => @elected_at(winner) is none)
  is_new_tie = latest.standing is :tied
    and not @entries.any(
      entry => entry.event is :called(it, _) and it.who_is(:tied) == latest.who_is(:tied)
    )
  if not winners.is_empty() or is_new_tie { @note(:called(latest, winners)) }
}

fn Evening.receive(edit self, at: Size) {
  @record(at, :arrive)
  @note(:custody(at, :arrived))
}

fn Evening.take_next(edit self, team: Team) {
  Crew { station: some(station), job: none, .. } = @crews[Int(team)] else return
  at = @line_at(station).first_where(at => @may_take(team, at)) else return
  ends = @minute + station.minutes_for(@ledger.batches[at])
  @crews[Int(team)].job = Job { batch: at, station, began: @minute, ends }
  @note(:custody(at, :taken(team, station)))
}

fn Evening.finish(edit self, team: Team, job: Job) {
  claim goes_forward(old self, self)
  claim every at: Size { ruling_on(self, at) == ruling_on(old self, at) }

  @crews[Int(team)].job = none
  match job.station {
    :check_in => @check_in(team, job.batch)
    :review => @review(team, job.batch)
    :first_tally | :second_tally => @tally(team, job.batch, job.station)
  }
}

fn Evening.check_in(edit self, team: Team, at: Size) {
  @record(at, :check_in)
  @note(:custody(at, :checked_in(team, @ledger.batches[at].intake)))
}

fn Evening.review(edit self, team: Team, at: Size) {
  claim if @ledger.batches[at].kind is :absentee { @ledger.batches[at].held_back == 10 }

  for challenge in replace(edit @boxes[at].challenges, []) {
    @ledger.challenge(at) catch refusal { panic("the ledger refused a challenge: {refusal.name}") }
    @challenges.push(challenge)
  }

  @note(:custody(at, :reviewed(team, @ledger.batches[at].set_aside)))
  if @ledger.batches[at].kind is :absentee { @hold_back(team, at) }
  @record(at, :review)
}

fn Evening.tally(edit self, team: Team, at: Size, station: Station) {
  @record(at, :tally(Tally { team, sheet: @boxes[at].tallied_at(station) }))
  @note(:custody(at, :tallied(team)))
  due = @ledger.batches[at].due()
  if @ledger.batches[at].is_counted() { @note(:custody(at, :counted(due))) }
  if @ledger.batches[at].stage is :halted(first, second) {
    @note(:custody(at, :halted(first, second, due)))
  }
}
