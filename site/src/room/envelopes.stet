// Challenged envelopes, from the clerk's ruling to the batch that's made of the accepted ones.
part of evening

pub fn Evening.envelope_ids(self) -> List<Size> { List.filled_by(@challenges.size, at => at) }

pub fn Evening.undecided(self) -> List<Size> {
  claim every at in 0..@challenges.size {
    result.has(at) == (@ledger.envelopes.get(at)?.ruling is none)
  }

  @envelope_ids().filter(at => @ledger.envelopes[at].ruling is none)
}

// The envelopes on which the clerk went against the board's rules.
pub fn Evening.departures(self) -> List<Size> {
  @envelope_ids().filter(at => {
    @ledger.envelopes[at].ruling is some(ruling)
      and ruling != @rules.calls_for(@challenges[at].ground)
  })
}

fn Evening.rule(edit self, at: Size, ruling: Ruling) {
  @ledger.rule(at, ruling) catch refusal { panic("the ledger refused a ruling: {refusal.name}") }
  @note(:ruled(at, ruling))
  if ruling is :reject { return }

  district = @ledger.envelopes[at].district
  tray = @ledger.batches.find_where(it => it.is_tray() and it.district == district)
    else panic("an accepted envelope has no tray")
  if tray == @boxes.size {
    @boxes.push(BallotBox { code: code_for(@ledger, tray), place: "Accepted", ballots: [] })
  }

  @boxes[tray].ballots.push(@challenges[at].ballot)
}

// A district's accepted envelopes are opened together, which makes it harder to tell whose ballot
// is whose.
fn Evening.seal_trays(edit self) {
  for at in @batch_ids().filter(at => @ledger.batches[at].is_tray()) {
    if not @may_accept_more(@ledger.batches[at].district) { @receive(at) }
  }
}

fn Evening.may_accept_more(self, district: District) -> Bool {
  @ledger.envelopes.any(it => it.district == district and it.ruling is none)
}
