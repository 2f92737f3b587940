// The board's record of the count. No total is stored: each is added up from the batches, so
// there's nothing that a batch could be added to twice.
import ./batch {
  Batch, Kind, Refusal, Step, ballots_held_back, gave_up_one, gave_up_ten, is_ready_for, took_step,
}
import ./election { Candidate, District, Electorate, Office, on_the_ballot }
import ./race { calls_stand }
import ./withdrawal { a_withdrawal_keeps_the_calls, may_withdraw, obstacle_to }

pub type Ruling = accept | reject

// A challenged envelope. `batch` is the place in the ledger of the batch that it came from.
pub data Envelope { batch: Size, district: District, ruling: Ruling? = none }

pub type Ledger {
  pub readonly batches: List<Batch> = [],
  pub readonly envelopes: List<Envelope> = [],
  // How many ballots were cast, by the poll books and the mail log.
  pub readonly cast: Int = 0,
  // Their names are still on the ballots, and are tallied like any other.
  pub readonly withdrawn: List<Candidate> = [],
}
  // Every ballot that was cast is in just one batch, or is challenged, or has been rejected.
  claim @cast == @batches.sum(batch => batch.due()) + @envelopes.count(it => it.ruling != :accept)
  // An envelope has the district of the batch that it names, and each batch is short by just the
  // envelopes that name it.
  claim every envelope in @envelopes {
    envelope.batch < @batches.size and @batches[envelope.batch].district == envelope.district
  }
  claim every at, batch in @batches { batch.set_aside == @envelopes.count(it => it.batch == at) }
  // No ballot comes before the clerk a second time.
  claim every envelope in @envelopes { @batches[envelope.batch].kind is not :held_back }
  // A batch that takes accepted envelopes has ten more ballots than its district has accepted.
  claim every batch in @batches {
    if batch.kind is :held_back {
      batch.due()
        == 10 + @envelopes.count(it => it.ruling == :accept and it.district == batch.district)
    }
  }
  // A district has at most one such batch, and the ten were taken from its own absentee ballots.
  claim every at, batch in @batches {
    every other, twin in @batches {
      if batch.kind is :held_back and twin.kind is :held_back and batch.district == twin.district {
        at == other
      }
    }
  }
  claim every district: District {
    @batches.sum(it => if it.district == district { it.held_back } else { 0 })
      == 10 * @batches.count(it => it.district == district and it.kind is :held_back)
  }
  // No envelope is accepted until there are ballots for it to join.
  claim every envelope in @envelopes {
    if envelope.ruling == :accept { has_held_back(@batches, envelope.district) }
  }
  // No race has fewer running than it has seats.
  claim every office: Office {
    on_the_ballot(office).count(it => not @withdrawn.has(it)) >= office.seats
  }

fn has_held_back(batches: [Batch], district: District) -> Bool {
  batches.any(it => it.kind is :held_back and it.district == district)
}

// Only the ledger makes a batch of held-back ballots.
pub data Intake { district: District, kind: Kind, ballots: Size } where kind is not :held_back

// All the batches are listed before the count begins, so one that's still on the road is
// outstanding.
pub fn Ledger.new(manifest: [Intake]) -> Ledger {
  claim result.cast == manifest.sum(intake => intake.ballots)
  claim every batch in result.batches { batch.stage is :expected }
  claim result.batches.size == manifest.size and result.envelopes.is_empty()
  claim result.withdrawn.is_empty()
  claim every at, batch in result.batches {
    listed = manifest[at]
    (batch.district, batch.kind, batch.intake) == (listed.district, listed.kind, listed.ballots)
  }

  claim every voters: Electorate {
    still_out(result, voters)
      == manifest.sum(it => if voters.has(it.district) { it.ballots } else { 0 })
  }

  var batches = List<Batch>(), cast = 0
  for intake in manifest {
    batches.push(Batch(intake.district, intake.kind, intake.ballots))
    cast += intake.ballots
  }

  Ledger { batches, cast }
}

pub fn Ledger.votes(self, candidate: Candidate) -> Int {
  claim result == total(self, candidate)

  @batches.sum(batch => batch.votes(candidate))
}

pub fn Ledger.uncounted(self, voters: Electorate) -> Int {
  @batches.sum(batch => batch.uncounted(voters))
}

pub fn Ledger.challenged(self, voters: Electorate) -> Int {
  @envelopes.count(envelope => envelope.ruling is none and voters.has(envelope.district))
}

pub fn Ledger.outstanding(self, voters: Electorate) -> Int {
  claim result == still_out(self, voters)

  @uncounted(voters) + @challenged(voters)
}

// The claims go by these two definitions, and not by the code above.
pub spec fn total(ledger: Ledger, candidate: Candidate) -> Int {
  ledger.batches.sum(it => if it.stage is :counted(first, _) {
    first.sheet.votes(candidate)
  } else {
    0
  })
}

pub spec fn still_out(ledger: Ledger, voters: Electorate) -> Int {
  claim result >= 0

  in_batches = ledger.batches.sum(it => {
    is_out = it.stage is not :counted(_, _) and voters.has(it.district)
    if is_out { it.intake - it.set_aside - it.held_back } else { 0 }
  })

  in_batches + ledger.envelopes.count(it => it.ruling is none and voters.has(it.district))
}

// Every change to a ledger claims this: nobody's total falls, and the most that they could end with
// never rises.
pub spec fn narrows(earlier: Ledger, later: Ledger) -> Bool {
  every candidate: Candidate {
    gained = total(later, candidate) - total(earlier, candidate)
    0
      <= gained
      <= still_out(earlier, candidate.office.electorate)
        - still_out(later, candidate.office.electorate)
  }
}

pub fn Ledger.record(edit self, at: Size, step: Step) {
  require at < @batches.size
  claim narrows(old self, self)
  claim if fails { identical(self, old self) }
  claim if (old @batches)[at].is_counted() { fails }
  claim every other, batch in old @batches { other == at or @batches[other] == batch }
  claim @batches.size == old @batches.size
  claim identical(self, Ledger { ..old self, batches: @batches })

  // The batch takes the very step that's given, whenever it's ready for it and only then.
  claim succeeds == is_ready_for((old @batches)[at], step)
  claim if succeeds { took_step((old @batches)[at], step, @batches[at]) }

  // The totals grow by just this batch's sheet, and only at the step that counts it.
  claim if succeeds {
    every candidate: Candidate {
      total(self, candidate)
        == total(old self, candidate)
          + if @batches[at].stage is :counted(first, _) { first.sheet.votes(candidate) } else { 0 }
    }
  }

  @batches[at] = @batches[at].after(step)
}

// Sets aside one envelope from a batch that's at review.
pub fn Ledger.challenge(edit self, at: Size) {
  require at < @batches.size
  claim narrows(old self, self)
  claim every candidate: Candidate { total(self, candidate) == total(old self, candidate) }
  claim every voters: Electorate { still_out(self, voters) == still_out(old self, voters) }

  spec source = (old @batches)[at]
  claim succeeds
    == (source.kind is not :held_back
      and source.stage is :review
      and source.set_aside + source.held_back < source.intake)
  claim if fails { identical(self, old self) }
  claim if succeeds {
    @envelopes == old @envelopes + [Envelope { batch: at, district: source.district }]
      and gave_up_one(source, @batches[at])
  }

  claim @cast == old @cast and @withdrawn == old @withdrawn and @batches.size == old @batches.size
  claim every other, batch in old @batches { other == at or @batches[other] == batch }

  @batches[at] = @batches[at].less_one()
  @envelopes.push(Envelope { batch: at, district: @batches[at].district })
}

// Moves ten ballots from an absentee batch that's at review to a new tray for its district, which
// is the last of the batches.
pub fn Ledger.hold_back(edit self, at: Size) {
  require at < @batches.size
  claim narrows(old self, self)
  claim every candidate: Candidate { total(self, candidate) == total(old self, candidate) }
  claim every voters: Electorate { still_out(self, voters) == still_out(old self, voters) }

  spec source = (old @batches)[at]
  claim succeeds
    == (source.kind is :absentee
      and source.stage is :review
      and source.intake - source.set_aside >= 10
      and not any it in old @batches { it.kind is :held_back and it.district == source.district })
  claim if fails { identical(self, old self) }
  claim if succeeds {
    @batches.size == old @batches.size + 1
      and gave_up_ten(source, @batches[at])
      and is_tray_for(@batches[old @batches.size], source.district)
      and @batches[old @batches.size].intake == 10
  }

  claim @cast == old @cast and @withdrawn == old @withdrawn and @envelopes == old @envelopes
  claim every other, batch in old @batches { other == at or @batches[other] == batch }

  district = @batches[at].district
  if has_held_back(@batches, district) { fail Refusal.out_of_order }
  @batches[at] = @batches[at].less_held_back()
  @batches.push(Batch(district, :held_back, ballots_held_back))
}

// The place of a district's tray, from when its ballots are held back until it goes to check-in.
pub fn Ledger.tray_for(self, district: District) -> Size? {
  @batches.find_where(batch => batch.is_tray() and batch.district == district)
}

// An accepted envelope goes in its district's tray, and has to pass every table like any other
// ballot.
pub fn Ledger.rule(edit self, at: Size, ruling: Ruling) {
  require at < @envelopes.size
  claim narrows(old self, self)

  spec ruled_on = (old @envelopes)[at]
  spec has_tray = any batch in old @batches { is_tray_for(batch, ruled_on.district) }
  claim fails == (ruled_on.ruling is not none or (ruling is :accept and not has_tray))
  claim if fails { identical(self, old self) } else { @envelopes[at].ruling == ruling }
  claim every candidate: Candidate { total(self, candidate) == total(old self, candidate) }
  claim if ruling is :accept {
    every voters: Electorate { still_out(self, voters) == still_out(old self, voters) }
  }

  // A ruling decides one envelope. No batch changes but a tray, and then only to take it in.
  claim if succeeds { @envelopes[at] == Envelope { ..ruled_on, ruling } }
  claim @cast == old @cast
    and @withdrawn == old @withdrawn
    and @envelopes.size == old @envelopes.size
  claim every other, envelope in old @envelopes { other == at or @envelopes[other] == envelope }
  claim if ruling is :reject { @batches == old @batches }
  claim @batches.size == old @batches.size
  claim every place, batch in @batches {
    was = (old @batches)[place]
    batch == was or (is_tray_for(was, ruled_on.district) and is_tray_for(batch, ruled_on.district))
  }

  if @envelopes[at].ruling is not none { fail Refusal.already_ruled }
  if ruling is :accept {
    tray = @tray_for(@envelopes[at].district) else fail Refusal.no_tray
    @batches[tray] = @batches[tray].plus_one()
  }

  @envelopes[at].ruling = ruling
}

pub fn Ledger.withdraw(edit self, leaving: Candidate) {
  claim narrows(old self, self)
  claim succeeds == may_withdraw(old self, leaving)
  claim if fails { identical(self, old self) } else { @withdrawn == old @withdrawn + [leaving] }

  // It changes no ballot, sheet or total, and takes back nobody's call.
  claim identical(self, Ledger { ..old self, withdrawn: @withdrawn })
  claim calls_stand(old self, self)

  if obstacle_to(self, leaving) is some(obstacle) { fail obstacle }
  @withdrawn.push(leaving)
  proof a_withdrawal_keeps_the_calls(old self, self, leaving)
}

spec fn is_tray_for(batch: Batch, district: District) -> Bool {
  batch.kind is :held_back and batch.stage is :expected and batch.district == district
}
