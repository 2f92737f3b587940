// One batch's way from the door to the totals.
import ./election { Candidate, District, Electorate, Team }
import ./sheet { Sheet, is_possible }

// How many of an absentee batch's ballots wait to be tallied with its accepted envelopes, so that
// no sheet shows how one person voted.
pub const ballots_held_back = 10

// A batch of the kind `held_back` is made of those ballots, and the envelopes that join them.
pub type Kind = local | absentee | held_back

pub data Tally { team: Team, sheet: Sheet }

pub type Stage =
  | expected
  | check_in
  | review
  | first_tally
  | second_tally(first: Tally)
  | halted(first: Tally, second: Tally)
  | counted(first: Tally, second: Tally)

pub type Step = arrive | check_in | review | tally(Tally) | recount

pub type Refusal = out_of_order | same_team | impossible_sheet | already_ruled | no_tray

pub type Batch {
  pub readonly district: District,
  pub readonly kind: Kind,
  // How many ballots the poll book or the mail log says that it has.
  pub readonly intake: Size,
  // How many of those were challenged at review, and taken out unopened.
  pub readonly set_aside: Size = 0,
  // How many of the rest were held back at review, and are in its district's tray.
  pub readonly held_back: Size = 0,
  pub readonly stage: Stage = :expected,
}
  claim @set_aside + @held_back <= @intake
  claim if @stage is :counted(first, second) {
    first.team != second.team
      and first.sheet == second.sheet
      and first.sheet.ballots + @set_aside + @held_back == @intake
  }
  claim if @stage is :counted(_, second) { is_possible(second.sheet, @district) }

pub fn Batch.new(district: District, kind: Kind, intake: Size) -> Batch {
  Batch { district, kind, intake }
}

// How many ballots each tally has to find.
pub fn Batch.due(self) -> Size { @intake - @set_aside - @held_back }

pub fn Batch.is_counted(self) -> Bool { @stage is :counted(_, _) }

pub fn Batch.is_halted(self) -> Bool { @stage is :halted(_, _) }

// What this batch adds to a candidate's total.
pub fn Batch.votes(self, candidate: Candidate) -> Size {
  claim if not @is_counted() { result == 0 }

  if @stage is :counted(_, second) { second.sheet.votes(candidate) } else { 0 }
}

// How many of its ballots are from these voters, and aren't in the totals yet.
pub fn Batch.uncounted(self, voters: Electorate) -> Size {
  if voters.has(@district) and not @is_counted() { @due() } else { 0 }
}

// Takes out one envelope, which has been challenged.
pub fn Batch.less_one(self) -> Batch {
  claim if succeeds { result.stage is :review and @stage is :review }

  if @kind is :held_back { fail Refusal.already_ruled }
  if @stage is not :review or @due() == 0 { fail Refusal.out_of_order }
  Batch { ..self, set_aside: @set_aside + 1 }
}

pub spec fn gave_up_one(earlier: Batch, later: Batch) -> Bool {
  later.set_aside == earlier.set_aside + 1
    and (later.district, later.kind) == (earlier.district, earlier.kind)
    and (later.intake, later.held_back, later.stage)
      == (earlier.intake, earlier.held_back, earlier.stage)
}

// Takes out the unchallenged ballots that are held back.
pub fn Batch.less_held_back(self) -> Batch {
  can_spare_them = @kind is :absentee and @held_back == 0 and @due() >= ballots_held_back
  if @stage is not :review or not can_spare_them { fail Refusal.out_of_order }
  Batch { ..self, held_back: ballots_held_back }
}

pub spec fn gave_up_ten(earlier: Batch, later: Batch) -> Bool {
  (earlier.held_back, later.held_back) == (0, 10)
    and (later.district, later.kind) == (earlier.district, earlier.kind)
    and (later.intake, later.set_aside, later.stage)
      == (earlier.intake, earlier.set_aside, earlier.stage)
}

// A batch of held-back ballots is a tray until it goes to check-in, and can be added to till then.
pub fn Batch.is_tray(self) -> Bool { @kind is :held_back and @stage is :expected }

pub fn Batch.plus_one(self) -> Batch {
  require @is_tray()
  claim result.stage is :expected

  Batch { ..self, intake: @intake + 1 }
}

pub fn Batch.after(self, step: Step) -> Batch {
  // These two say all that a step does: when it's taken, and what the batch is afterwards.
  claim succeeds == is_ready_for(self, step)
  claim if succeeds { took_step(self, step, result) }

  // The harm to rule out is a batch that gives someone more votes than it had ballots outstanding.
  claim if succeeds {
    every candidate: Candidate {
      result.votes(candidate) + result.uncounted(candidate.office.electorate)
        <= @uncounted(candidate.office.electorate)
    }
  }

  if step is :tally(tally) and not tally.sheet.is_possible_in(@district) {
    fail Refusal.impossible_sheet
  }

  stage: Stage = match (@stage, step) {
    (:expected, :arrive) => :check_in
    (:check_in, :check_in) => :review
    (:review, :review) | (:halted(_, _), :recount) => :first_tally
    (:first_tally, :tally(first)) => :second_tally(first)
    (:second_tally(first), :tally(second)) => reconcile(first, second, @due())
    else => fail Refusal.out_of_order
  }

  Batch { ..self, stage }
}

fn reconcile(first: Tally, second: Tally, due: Size) -> Stage {
  if first.team == second.team { fail Refusal.same_team }
  reconciles = first.sheet == second.sheet and second.sheet.ballots == due
  if reconciles { :counted(first, second) } else { :halted(first, second) }
}

// Each step is taken at its own table, and nowhere else. A counted batch is ready for none.
pub spec fn is_ready_for(batch: Batch, step: Step) -> Bool {
  match step {
    :arrive => batch.stage is :expected
    :check_in => batch.stage is :check_in
    :review => batch.stage is :review
    :recount => batch.stage is :halted(_, _)
    :tally(tally) => {
      is_second = batch.stage is :second_tally(first) and first.team != tally.team
      (batch.stage is :first_tally or is_second) and is_possible(tally.sheet, batch.district)
    }
  }
}

// A step moves a batch on by one table, keeps each tally as it was given, and changes nothing else.
pub spec fn took_step(earlier: Batch, step: Step, later: Batch) -> Bool {
  has_its_tallies = match (earlier.stage, step) {
    (:second_tally(first), :tally(second)) => {
      accounted_for = first.sheet.ballots + earlier.set_aside + earlier.held_back
      if first.sheet == second.sheet and accounted_for == earlier.intake {
        later.stage == :counted(first, second)
      } else {
        later.stage == :halted(first, second)
      }
    }
    (_, :tally(first)) => later.stage == :second_tally(first)
    else => true
  }

  comes_next(earlier.stage, later.stage)
    and has_its_tallies
    and identical(later, Batch { ..earlier, stage: later.stage })
}

// No table is skipped, and a halted batch needs two new tallies.
spec fn comes_next(from: Stage, to: Stage) -> Bool {
  match from {
    :expected => to is :check_in
    :check_in => to is :review
    :review | :halted(_, _) => to is :first_tally
    :first_tally => to is :second_tally(_)
    :second_tally(_) => to is :counted(_, _) | :halted(_, _)
    :counted(_, _) => false
  }
}
