// Challenged envelopes, and the tray in which the accepted ones join the ballots that are held
// back.
part of evening

pub fn Evening.envelope_ids(self) -> List<Size> { List.filled_by(@challenges.size, at => at) }

pub fn Evening.undecided(self) -> List<Size> {
  claim every at in 0..@challenges.size {
    result.has(at) == (@ledger.envelopes.get(at)?.ruling is none)
  }

  @envelope_ids().filter(at => @ledger.envelopes[at].ruling is none)
}

// The envelopes on which the clerk went against the board's rules.
pub fn Evening.departures(self) -> List<Size> {
  @envelope_ids().filter(at => {
    @ledger.envelopes[at].ruling is some(ruling)
      and ruling != @rules.calls_for(@challenges[at].ground)
  })
}

// The ballots come off the top of the stack, unread.
fn Evening.hold_back(edit self, team: Team, at: Size) {
  @ledger.hold_back(at) catch refusal { panic("the ledger refused a tray: {refusal.name}") }
  ballots = Frozen.of(@boxes[at].ballots.value[..ballots_held_back].list())
  @boxes[at].ballots = Frozen.of(@boxes[at].ballots.value[ballots_held_back..].list())
  tray = @boxes.size
  @boxes.push(BallotBox { code: code_for(@election, @ledger, tray), place: "Held back", ballots })
  @note(:custody(at, :held_back(team, tray)))
  @note(:custody(tray, :filled(team, at)))
}

fn Evening.rule(edit self, at: Size, ruling: Ruling) {
  @ledger.rule(at, ruling) catch refusal { panic("the ledger refused a ruling: {refusal.name}") }
  @note(:ruled(at, ruling))
  if ruling is :accept {
    @boxes[@tray_for_envelope(at)].accepted.push(@challenges[at].ballot)
  }
}

pub fn Evening.tray_for_envelope(self, at: Size) -> Size {
  @ledger.tray_for(@ledger.envelopes[at].district) else panic("an envelope has no tray")
}

// A tray goes to check-in at its district's last ruling, even if no envelope was accepted.
fn Evening.seal_trays(edit self) {
  for at in @batch_ids().filter(at => @ledger.batches[at].is_tray()) {
    if not @may_accept_more(@ledger.batches[at].district) { @receive(at) }
  }
}

fn Evening.may_accept_more(self, district: District) -> Bool {
  @ledger.envelopes.any(it => it.district == district and it.ruling is none)
}
