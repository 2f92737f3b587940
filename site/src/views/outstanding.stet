// One bar that accounts for every ballot that was cast.
import ../count/piles { Pile }
import ../rehearsal

pub view Outstanding() {
  live ledger = rehearsal.room.ledger

  <section aria-label="Outstanding ballots" id="outstanding">
    <header class="section-head">
      <h2>
        "{@ledger.outstanding(:nation).with_commas()} of {@ledger.cast.with_commas()} ballots outstanding"
      </h2>
      <ul class="key">
        for pile in Pile.all {
          <li>
            <i class="pile-{pile.name}"></i>"{pile.size_in(@ledger).with_commas()} {pile.label}"
          </li>
        }
      </ul>
    </header>
    <div class="piles" aria-hidden="true">
      for pile in Pile.all {
        <i class="pile-{pile.name}" style.flex-grow={pile.size_in(@ledger)}></i>
      }
    </div>
  </section>
}
