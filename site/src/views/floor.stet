// The counting room from above: each table with its teams, and each batch where it is now.
import icons { Icon }
import extra/sortable
import ../count/election { Team }
import ../count/piles { Pile, pile_for }
import ../rehearsal
import ../room/crew { Station }
import ./batch_card { BatchCard }

fn teams_at(station: Station?) -> List<Team> {
  rehearsal.room.crews.filter(it => it.station == station).map(it => it.team)
}

// There's a list for each station, and then one for the teams that are on a break.
live rosters = List.filled_by(Station.all.size + 1, at => teams_at(Station.all.get(at)))

live board = sortable.board(
  @rosters,
  team => team,
  team => team.label,
  flow: :across,
  on.move: rehearsal.give(:assign(value.id, Station.all.get(value.to.list))),
)

fn batches_in(pile: Pile) -> List<Size> {
  rehearsal.room.batch_ids().filter(at => pile_for(rehearsal.room.ledger.batches[at].stage) == pile)
}

// Those that are being worked on come first, and then the line.
fn batches_at(station: Station) -> List<Size> {
  in_hand = rehearsal.room.crews.filter(it => it.station == station).filter_map(it => it.job?.batch)
  in_hand + rehearsal.room.line_at(station)
}

pub view Floor() {
  <section aria-label="The counting room">
    <header class="section-head">
      <h2>"The counting room"</h2>
      <p>"Drag a team to another table to assign it. Open a batch to see its record."</p>
    </header>
    <div class="floor">
      <div class="zone" id="to-come">
        <h3><Icon name={icons.truck}/>"To come"</h3>
        <Batches ids={batches_in(:to_come)} if_empty="Every box is here."/>
      </div>
      for station in Station.all { <WorkTable station={station}/> }
      <div class="zone" id="bench">
        <h3><Icon name={icons.coffee}/>"On a break"</h3>
        <Roster index={Station.all.size} label="On a break"/>
      </div>
      <div class="zone" id="halted" class.occupied={not batches_in(:halted).is_empty()}>
        <h3><Icon name={icons.octagon_alert}/>"Halted"</h3>
        <Batches ids={batches_in(:halted)} if_empty="A batch that doesn't reconcile stops here."/>
      </div>
      <div class="zone" id="totals">
        <h3><Icon name={icons.lock}/>"In the totals"</h3>
        <Batches
          ids={batches_in(:counted)}
          if_empty="A batch gets here when its two tallies agree and match its intake count."
        />
      </div>
    </div>
  </section>
}

view WorkTable(station: Station) {
  <div class="zone work-table" id="table-{station.name}">
    <h3><span class="ordinal">"{Int(station) + 1}"</span>{station.label}</h3>
    <Roster index={Int(station)} label={station.label}/>
    <Batches ids={batches_at(station)} if_empty={purpose(station)}/>
  </div>
}

table purpose(station: Station) -> Str {
  :check_in     => "Checks each box's seal, and logs its intake count."
  :review       => "Sets aside any envelope that's challenged."
  :first_tally  => "Counts the ballots, and the votes on them."
  :second_tally => "A different team counts them again, unaided."
}

view Roster(index: Size, label: Str) {
  <sortable.Column class="roster" board={@board} index={index} label={label}>
    view row(team) { <span class="team">{team.label}</span> }
  </sortable.Column>
}

view Batches(ids: List<Size>, if_empty: Str) {
  if ids.is_empty() {
    <p class="note">{if_empty}</p>
  } else {
    <ul class="batches">
      for at in ids { <li><BatchCard at={at}/></li> }
    </ul>
  }
}
