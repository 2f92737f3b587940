// A batch's own record: its two tally sheets, and everyone who has had it.
import fields
import icons { Icon }
import extra/data_table
import widgets/dialog
import ../count/batch { Batch, Tally }
import ../rehearsal
import ./events { describe }
import ./wording { batch_name, clock_time, custody }

pub var opened: Size? = none

pub fn open_record(at: Size) { @opened = at }

// Another tab may rewind the evening to before this batch was made.
task close_if_gone {
  run while @opened is some(at) and at >= rehearsal.room.boxes.size

  @opened = none
}

pub view BatchRecordDialog() {
  if @opened is some(at) and at < rehearsal.room.boxes.size {
    <dialog.Dialog class="roomy" aria-label="Batch record" on.close={@opened = none}>
      <BatchRecord at={at}/>
    </dialog.Dialog>
  }
}

view BatchRecord(at: Size) {
  live batch = rehearsal.room.ledger.batches[at]

  <header class="dialog-head">
    <hgroup>
      <h2>{batch_name(rehearsal.room, at)}</h2>
      <p>
        "{rehearsal.election.districts[@batch.district].name} district · {custody(rehearsal.room, at)}"
      </p>
    </hgroup>
    <button class="icon ghost" aria-label="Close" on.click={@opened = none}>
      <Icon name={icons.x}/>
    </button>
  </header>
  <div class="halves">
    <section class="stack">
      <dl class="figures">
        <div><dt>"Intake count"</dt><dd>"{@batch.intake}"</dd></div>
        <div><dt>"Set aside"</dt><dd>"{@batch.set_aside}"</dd></div>
        if @batch.kind is :absentee { <div><dt>"Held back"</dt><dd>"{@batch.held_back}"</dd></div> }
        <div><dt>"To be tallied"</dt><dd>"{@batch.due()}"</dd></div>
      </dl>
      if @batch.stage is :halted(first, second) | :counted(first, second) {
        <TallySheets batch={@batch} first={first} second={second}/>
      } else {
        <p class="muted">"The tally sheets stay face down until both are in."</p>
      }
      if not @batch.is_counted() {
        <label>
          <input
            type="checkbox"
            role="switch"
            checked={rehearsal.room.boxes[at].is_rushed}
            on.change={rehearsal.give(:rush(at, checked))}
          />
          "Rush it to the front of each line"
        </label>
      }
    </section>
    <ChainOfCustody at={at}/>
  </div>
}

// Two races may have candidates of the same name, so each race's first line has a `heading`.
data SheetLine { number: Int, heading: Text, name: Text, first: Int, second: Int, is_wrong: Bool }
SheetLine is fields.Fields

fn sheet_lines(batch: Batch, first: Tally, second: Tally) -> List<SheetLine> {
  (one, other) = (first.sheet, second.sheet)
  is_wrong = one.ballots != batch.due() or other.ballots != batch.due()
  var lines: List<SheetLine> = [
    SheetLine {
      number: 0,
      heading: "",
      name: "Ballots",
      first: one.ballots,
      second: other.ballots,
      is_wrong,
    },
  ]
  for candidate in rehearsal.election.offices_in(batch.district).flat_map(it => it.candidates()) {
    (votes, check) = (one.votes(candidate), other.votes(candidate))
    lines.push(SheetLine {
      number: lines.size,
      heading: if candidate.place == 0 {
        rehearsal.election.race_name(candidate.office)
      } else {
        ""
      },
      name: rehearsal.election.name_of(candidate),
      first: votes,
      second: check,
      is_wrong: votes != check,
    })
  }

  lines
}

view TallySheets(batch: Batch, first: Tally, second: Tally) {
  live columns = [
    data_table.column("name", "Tallied by", sortable: false, cell_class: "wrap"),
    data_table.column("first", first.team.label, sortable: false),
    data_table.column("second", second.team.label, sortable: false),
  ]
  live lines = sheet_lines(batch, first, second)
  live one_page = data_table.Query { page_size: @lines.size }
  live sheets = data_table.table(@lines, line => "{line.number}", @columns, @one_page)

  <data_table.Table table={@sheets} label="Tally sheets" cards={false}>
    view cell(line, field) {
      if field == "name" and not line.heading.is_empty() {
        <small class="heading">{line.heading}</small>
      }
      <span class.mismatch={line.is_wrong}>{@sheets.cell_text(line, field)}</span>
    }
  </data_table.Table>
}

view ChainOfCustody(at: Size) {
  live entries = rehearsal.room.entries.filter(it => rehearsal.room.batch_in(it.event) == at)

  <section class="stack">
    <h3>"Chain of custody"</h3>
    if @entries.is_empty() { <p class="muted">"It hasn't reached check-in yet."</p> }
    <ol class="chain">
      for place, entry in @entries key place {
        <li
          class.danger={entry.event is :custody(_, :halted(_, _, _))}
          class.success={entry.event is :custody(_, :counted(_))}
        >
          <time>{clock_time(entry.minute)}</time>
          <p>{describe(rehearsal.room, entry.event)}</p>
        </li>
      }
    </ol>
  </section>
}
