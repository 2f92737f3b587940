// Where the ballots are, in round terms.
import ./batch { Stage }
import ./ledger { Ledger }

pub table Pile | label: Str {
  counted      | "counted"
  rejected     | "rejected"
  at_tables    | "at the tables"
  halted       | "halted"
  challenged   | "challenged"
  to_come      | "to come"
}

pub table pile_for(stage: Stage) -> Pile {
  :expected      => :to_come
  :check_in or :review or :first_tally or :second_tally(_) => :at_tables
  :halted(_, _)  => :halted
  :counted(_, _) => :counted
}

pub fn Pile.size_in(self, ledger: Ledger) -> Int {
  match self {
    :rejected => ledger.envelopes.count(it => it.ruling == :reject)
    :challenged => ledger.envelopes.count(it => it.ruling is none)
    :counted | :at_tables | :halted | :to_come =>
      ledger.batches.sum(it => if pile_for(it.stage) == self { it.due() } else { 0 })
  }
}
