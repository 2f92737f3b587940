// The board picks an evening to rehearse, and sets its rules. Neither can change in mid-count.
import widgets/dialog
import ../rehearsal
import ../room/form { Form, Problems }
import ../room/ordinance { Deadline, Ordinance, Tiebreak }
import ../room/scenario { Scenario }
import ./election_form { ElectionFields, id_of }

pub var is_open = false

pub fn open_setup() {
  rehearsal.pause()
  @is_open = true
}

pub view SetupDialog() {
  if @is_open {
    <SetupForm/>
  }
}

fn may_start_over() -> Bool {
  if rehearsal.is_untouched() { return true }
  await dialog.confirm(
    "Abandon this count?",
    detail: "Its totals and its log will be lost.",
    accept: "Abandon it",
    decline: "Keep it",
    is_destructive: true,
  )
}

view SetupForm() {
  var choice = rehearsal.setup.scenario
  var rules = rehearsal.setup.rules
  var typed = Form(rehearsal.setup.own_election())

  // An entry isn't marked while it's being typed for the first time.
  var was_refused = false
  live problems = if @was_refused and @choice is :own { @typed.problems() } else { Problems() }

  action begin() {
    skip if running

    entered = if @choice is :own { @typed.election() } else { none }
    if @choice is :own and entered is none {
      @was_refused = true
      return Window.focus(id_of(@problems.keys()[0]))
    }

    if not await may_start_over() { return }
    if rehearsal.begin(@choice, @rules, entered) {
      @is_open = false
    } else {
      // The notice shortens the dialog, which would put another button under the pointer.
      await next_draw()
      Window.scroll_into_view("begin")
    }
  }

  // A stray click outside mustn't throw away an election that has been typed in. Escape cancels.
  <dialog.Dialog
    class="roomy"
    aria-label="Set up a rehearsal"
    on.cancel={@is_open = false}
    on.close={if @choice is not :own { @is_open = false }}
  >
    <form on.submit={begin()}>
      <header class="dialog-head"><h2>"Set up a rehearsal"</h2></header>
      <div class="halves">
        <fieldset>
          <legend>"The evening"</legend>
          for option in Scenario.all {
            <label class="scenario">
              <input
                type="radio"
                name="scenario"
                aria-label={option.label}
                checked={option == @choice}
                on.change={@choice = option}
              />
              <span><b>{option.label}</b><small>{option.summary}</small></span>
            </label>
          }
        </fieldset>
        <RuleFields rules={edit @rules}/>
      </div>
      if @choice is :own {
        <ElectionFields typed={edit @typed} problems={@problems}/>
      }
      if not @problems.is_empty() {
        <p class="danger" role="alert">
          "Nothing has begun. Mend the {@problems.size.with_noun("problem", "problems")} marked above."
        </p>
      }
      <footer>
        <button type="button" on.click={@is_open = false}>"Cancel"</button>
        <button class="primary" id="begin">"Begin a new count"</button>
      </footer>
    </form>
  </dialog.Dialog>
}

view RuleFields(edit rules: Ordinance) {
  <fieldset>
    <legend>"The board's rules"</legend>
    <label>
      "Absentee envelopes are due by"
      <select value={edit @rules.deadline}>
        for deadline in Deadline.all { <option value={deadline.name}>{deadline.label}</option> }
      </select>
    </label>
    <label>
      "A tie is broken by"
      <select value={edit @rules.tiebreak}>
        for tiebreak in Tiebreak.all { <option value={tiebreak.name}>{tiebreak.label}</option> }
      </select>
    </label>
    <label>
      <input type="checkbox" role="switch" checked={edit @rules.needs_witness}/>
      "An envelope needs a witness"
    </label>
    <label>
      <input type="checkbox" role="switch" checked={edit @rules.allows_cure}/>
      "A voter may swear to an unsigned envelope"
    </label>
    <label>
      <input type="checkbox" role="switch" checked={edit @rules.needs_fresh_teams}/>
      "A recount needs two fresh teams"
    </label>
  </fieldset>
}
