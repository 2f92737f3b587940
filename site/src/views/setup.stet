// The board picks an evening to rehearse, and sets its rules. Neither can change in mid-count.
import widgets/dialog
import ../rehearsal
import ../room/form { Form, Problems }
import ../room/ordinance { Deadline, Ordinance, Tiebreak }
import ../room/plan { Plan }
import ../room/scenario { Scenario }
import ./election_form { ElectionFields, id_of }

pub var is_open = false

pub fn open_setup() {
  rehearsal.pause_every_tab()
  @is_open = true
}

pub view SetupDialog() {
  if @is_open {
    <SetupForm/>
  }
}

fn may_start_over() -> Bool {
  if rehearsal.is_untouched() { return true }
  await dialog.confirm(
    "Abandon this count?",
    detail: "Its totals and its log will be lost.",
    accept: "Abandon it",
    decline: "Keep it",
    is_destructive: true,
  )
}

// A yes gives up the count too, so the clerk is asked only once.
fn may_replace(own: Plan) -> Bool {
  await dialog.confirm(
    "Replace the election “{own.title}”?",
    detail: "It was begun in another tab, and isn't the one that this form opened with. It will be lost, along with the current count.",
    accept: "Replace it",
    decline: "Keep it",
    is_destructive: true,
  )
}

// The saved own election, if `entered` would replace it and it isn't among those that are `known`.
fn unseen_loss(entered: Plan?, known: [Plan]) -> Plan? {
  own = try rehearsal.setup.own
  if entered is none or entered == own or known.has(own) { none } else { own }
}

// Another tab may begin an election while a question is open, so this looks again after each.
fn may_begin(entered: Plan?, opened_with: Plan) -> Bool {
  var known: List<Plan> = [opened_with]
  loop {
    if unseen_loss(entered, known) is some(own) {
      if not await may_replace(own) { return false }
      known.push(own)
    } else if not await may_start_over() {
      return false
    }

    if unseen_loss(entered, known) is none { return true }
  }
}

view SetupForm() {
  var choice = rehearsal.setup.scenario
  var rules = rehearsal.setup.rules
  var opened_with = rehearsal.setup.own_election()
  var typed = Form(@opened_with)

  // An entry isn't marked while it's being typed for the first time.
  var was_refused = false
  live problems = if @was_refused and @choice is :own { @typed.problems() } else { Problems() }

  action begin() {
    skip if running

    entered = if @choice is :own { @typed.election() } else { none }
    if @choice is :own and entered is none {
      @was_refused = true
      return Window.focus(id_of(@problems.keys()[0]))
    }

    if not await may_begin(entered, @opened_with) { return }
    if rehearsal.begin(@choice, @rules, entered) {
      @is_open = false
    } else {
      // The notice shortens the dialog, which would put another button under the pointer.
      await next_draw()
      Window.scroll_into_view("begin")
    }
  }

  // A stray click outside mustn't throw away an election that has been typed in. Escape cancels.
  <dialog.Dialog
    class="roomy"
    aria-label="Set up a rehearsal"
    on.cancel={@is_open = false}
    on.close={if @choice is not :own { @is_open = false }}
  >
    <form on.submit={begin()}>
      <header class="dialog-head"><h2>"Set up a rehearsal"</h2></header>
      <div class="halves">
        <fieldset>
          <legend>"The evening"</legend>
          for option in Scenario.all {
            <label class="scenario">
              <input
                type="radio"
                name="scenario"
                aria-label={option.label}
                checked={option == @choice}
                on.change={@choice = option}
              />
              <span><b>{option.label}</b><small>{option.summary}</small></span>
            </label>
          }
        </fieldset>
        <RuleFields rules={edit @rules}/>
      </div>
      if @choice is :own {
        <ElectionFields typed={edit @typed} problems={@problems}/>
      }
      if not @problems.is_empty() {
        <p class="danger" role="alert">
          "Nothing has begun. Mend the {@problems.size.with_noun("problem", "problems")} marked above."
        </p>
      }
      <footer>
        <button type="button" on.click={@is_open = false}>"Cancel"</button>
        <button class="primary" id="begin">"Begin a new count"</button>
      </footer>
    </form>
  </dialog.Dialog>
}

view RuleFields(edit rules: Ordinance) {
  <fieldset>
    <legend>"The board's rules"</legend>
    <label>
      "Absentee envelopes are due by"
      <select value={edit @rules.deadline}>
        for deadline in Deadline.all { <option value={deadline.name}>{deadline.label}</option> }
      </select>
    </label>
    <label>
      "A tie is broken by"
      <select value={edit @rules.tiebreak}>
        for tiebreak in Tiebreak.all { <option value={tiebreak.name}>{tiebreak.label}</option> }
      </select>
    </label>
    <label>
      <input type="checkbox" role="switch" checked={edit @rules.needs_witness}/>
      "An envelope needs a witness"
    </label>
    <label>
      <input type="checkbox" role="switch" checked={edit @rules.allows_cure}/>
      "A voter may swear to an unsigned envelope"
    </label>
    <label>
      <input type="checkbox" role="switch" checked={edit @rules.needs_fresh_teams}/>
      "A recount needs two fresh teams"
    </label>
  </fieldset>
}
