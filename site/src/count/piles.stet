// Where the ballots are, in round terms.
import ./batch { Stage }
import ./ledger { Ledger, still_out }

pub table Pile | label: Str {
  counted      | "counted"
  rejected     | "rejected"
  at_tables    | "at the tables"
  halted       | "halted"
  challenged   | "challenged"
  to_come      | "to come"
}

pub table pile_for(stage: Stage) -> Pile {
  :expected      => :to_come
  :check_in or :review or :first_tally or :second_tally(_) => :at_tables
  :halted(_, _)  => :halted
  :counted(_, _) => :counted
}

pub fn Pile.size_in(self, ledger: Ledger) -> Int {
  claim result == pile_size(ledger, self)

  match self {
    :rejected => ledger.envelopes.count(it => it.ruling == :reject)
    :challenged => ledger.envelopes.count(it => it.ruling is none)
    :counted | :at_tables | :halted | :to_come =>
      ledger.batches.sum(it => if pile_for(it.stage) == self { it.due() } else { 0 })
  }
}

// The claims go by this definition, and not by the code above.
pub spec fn pile_size(ledger: Ledger, pile: Pile) -> Int {
  match pile {
    :counted => ledger.batches.sum(it => if it.stage is :counted(_, _) { it.due() } else { 0 })
    :rejected => ledger.envelopes.count(it => it.ruling == :reject)
    :at_tables => ledger.batches.sum(it => {
      if it.stage is :check_in | :review | :first_tally | :second_tally(_) { it.due() } else { 0 }
    })
    :halted => ledger.batches.sum(it => if it.stage is :halted(_, _) { it.due() } else { 0 })
    :challenged => ledger.envelopes.count(it => it.ruling is none)
    :to_come => ledger.batches.sum(it => if it.stage is :expected { it.due() } else { 0 })
  }
}

// The bar has every ballot once, and agrees with the count of outstanding ballots above it.
pub proof fn the_piles_add_up(ledger: Ledger) {
  claim pile_size(ledger, :counted) + pile_size(ledger, :rejected) + still_out(ledger, :nation)
    == ledger.cast
  claim still_out(ledger, :nation)
    == pile_size(ledger, :at_tables)
      + pile_size(ledger, :halted)
      + pile_size(ledger, :challenged)
      + pile_size(ledger, :to_come)
}
