// What the clerk can do.
part of evening

pub type Order = assign(team: Team, station: Station?) | rush(batch: Size, is_rushed: Bool)

// An order may come from a stale screen or from saved text, so it can name anything at all.
pub fn Evening.allows(self, order: Order) -> Bool {
  match order {
    :assign(team, station) => @crews[Int(team)].station != station and not @is_over()
    :rush(at, _) => at < @boxes.size and not @ledger.batches[at].is_counted()
  }
}

// Does nothing if the order isn't allowed.
pub fn Evening.obey(edit self, order: Order) {
  if not @allows(order) { return }
  match order {
    :assign(team, station) => @assign(team, station)
    :rush(at, is_rushed) => @boxes[at].is_rushed = is_rushed
  }

  @follow_up()
}

// A team that's moved leaves its batch at the table, and the next team starts it again.
fn Evening.assign(edit self, team: Team, station: Station?) {
  before = replace(edit @crews[Int(team)], Crew { team, station })
  if before.job is some(job) { @note(:custody(job.batch, :put_back(team))) }
  @note(:assigned(team, station))
}
