// The board's paperwork: the evening's log, and the returns that the totals are added up from.
import fields
import extra/data_table
import widgets/tabs
import ../count/election { Candidate, Office }
import ../rehearsal
import ./events { describe }
import ./wording { batch_name, clock_time }

type Paper = log | returns(Office)

pub view Records() {
  var chosen = Paper.log
  live papers: List<Paper> =
    [Paper.log] + rehearsal.election.offices().map(office => Paper.returns(office))

  // A new count may not have the race that was chosen.
  live shown = if @papers.has(@chosen) { @chosen } else { Paper.log }

  <section aria-label="The record" id="records">
    <header class="section-head">
      <h2>"The record"</h2>
      <p>"All that has happened, and each seat's returns by batch."</p>
    </header>
    <div class="panel">
      <tabs.Tabs
        id="papers"
        aria-label="Papers"
        items={@papers}
        selected={@shown}
        on.select={@chosen = value}
      >
        view label(paper) {
          if paper is :returns(office) { {rehearsal.election.race_name(office)} } else { "Log" }
        }
      </tabs.Tabs>
      <tabs.Panel id="papers">
        match @shown {
          :log => <LogTable/>
          :returns(office) => <Returns office={office} key={office}/>
        }
      </tabs.Panel>
    </div>
  </section>
}

// The rows sort by `number`, since several can share a minute.
data LogRow { number: Int, time: Text, batch: Text, event: Text }
LogRow is fields.Fields

fn log_row(number: Size) -> LogRow {
  room = rehearsal.room
  entry = room.entries[number]
  batch: Text = if room.batch_in(entry.event) is some(at) { room.boxes[at].code } else { "" }
  LogRow {
    number: number + 1,
    time: clock_time(entry.minute),
    batch,
    event: describe(room, entry.event),
  }
}

view LogTable() {
  var query = data_table.Query { page_size: 10 }
  live rows = List.filled_by(rehearsal.room.entries.size, at => log_row(at))
  live columns = [
    data_table.column("number", "Time", width: 84, searchable: false),
    data_table.column("batch", "Batch", width: 110),
    data_table.column("event", "What happened", sortable: false, cell_class: "wrap"),
  ]
  live entries = data_table.table(
    @rows,
    row => "{row.number}",
    @columns,
    @query,
    default_sort: "-number",
    on.query: @query = value,
  )

  <div class="stack">
    <data_table.Search table={@entries}/>
    <data_table.Table table={@entries} label="Log" cards={false} empty="Nothing has happened yet.">
      view cell(row, field) {
        if field == "number" { {row.time} } else { {@entries.cell_text(row, field)} }
      }
    </data_table.Table>
    <data_table.Footer table={@entries}/>
  </div>
}

// `votes` has a number for each of the race's candidates, and `blank` is the votes that weren't
// used.
data ReturnRow { batch: Text, votes: List<Int>, blank: Int, ballots: Int }
ReturnRow is fields.Fields

fn return_row(office: Office, batch: Str, votes: List<Int>, ballots: Int) -> ReturnRow {
  ReturnRow { batch, votes, blank: ballots * office.seats - votes.sum(), ballots }
}

fn return_rows(office: Office) -> List<ReturnRow> {
  ledger = rehearsal.room.ledger
  var rows = List<ReturnRow>()
  for at, batch in ledger.batches {
    if not batch.is_counted() or not office.electorate.has(batch.district) { continue }
    votes = office.candidates().map(it => Int(batch.votes(it)))
    rows.push(return_row(office, batch_name(rehearsal.room, at), votes, batch.due()))
  }

  if rows.is_empty() { return rows }
  rows + [
    return_row(
      office,
      "Total",
      office.candidates().map(it => ledger.votes(it)),
      rows.sum(it => it.ballots),
    ),
  ]
}

fn field_for(candidate: Candidate) -> Text { "candidate-{candidate.place}" }

view Returns(office: Office) {
  live columns = [data_table.column("batch", "Batch", sortable: false)]
    + office.candidates().map(
      it => data_table.column(
        field_for(it),
        rehearsal.election.name_of(it),
        numeric: true,
        has_data: false,
      )
    )
    + [
      data_table.column(
        "blank",
        if office.seats == 1 { "Blank" } else { "Unused votes" },
        sortable: false,
      ),
      data_table.column("ballots", "Ballots", sortable: false),
    ]
  live rows = return_rows(office)
  live one_page = data_table.Query { page_size: @rows.size + 1 }
  live by_batch = data_table.table(@rows, row => row.batch, @columns, @one_page)

  <data_table.Table
    class="returns"
    table={@by_batch}
    label="Returns"
    cards={false}
    empty="No batch with this seat on it is in the totals yet."
  >
    view cell(row, field) {
      if office.candidates().find_where(it => field_for(it) == field) is some(at) {
        {row.votes[at].with_commas()}
      } else {
        {@by_batch.cell_text(row, field)}
      }
    }
  </data_table.Table>
}
