// The fields for the board's own election, each with its problem beside it.
import icons { Icon }
import ../room/form {
  BoxRow, CandidateRow, DistrictRow, Entry, Form, Part, Problems, RaceRow, RowId, whole_form,
}
import ../room/plan { most_boxes, most_candidates, most_districts, most_races }

pub fn id_of(entry: Entry) -> HtmlName { "entry-{entry.row}-{entry.part.name}" }

// `problems` has those that are to be shown.
pub view ElectionFields(edit typed: Form, problems: Problems) {
  fn new_id() -> RowId { @typed.new_id() }

  fn add_district() {
    id = new_id()
    @typed.districts.push(DistrictRow { id })
    focus_on(id)
  }

  fn add_race() {
    (id, first, second) = (new_id(), new_id(), new_id())
    @typed.races.push(RaceRow {
      id,
      candidates: [CandidateRow { id: first }, CandidateRow { id: second }],
    })

    focus_on(id)
  }

  fn add_candidate(race: Size) {
    id = new_id()
    @typed.races[race].candidates.push(CandidateRow { id })
    focus_on(id)
  }

  fn add_box() {
    (id, district) = (new_id(), @typed.districts.first()?.id)
    @typed.boxes.push(BoxRow { id, district })
    focus_on(id)
  }

  <div class="election">
    <Field
      label="Title"
      of="the election"
      entry={Entry { row: whole_form, part: :name }}
      problems={problems}
      text={edit @typed.title}
    />
    <Rows
      legend="Districts"
      entry={Entry { row: whole_form, part: :districts }}
      problems={problems}
      add="Add a district"
      is_full={@typed.districts.size >= most_districts}
      on.add={add_district()}
    >
      for at, row in @typed.districts {
        <DistrictFields
          name="district {at + 1}"
          row={edit @typed.districts[at]}
          problems={problems}
          on.remove={@typed.districts.retain(it => it.id != row.id)}
        />
      }
    </Rows>
    <Rows
      legend="Races"
      entry={Entry { row: whole_form, part: :races }}
      problems={problems}
      add="Add a race"
      is_full={@typed.races.size >= most_races}
      on.add={add_race()}
    >
      for at, row in @typed.races {
        <RaceFields
          name="race {at + 1}"
          row={edit @typed.races[at]}
          districts={@typed.districts}
          voters={@typed.voters_in(row)}
          problems={problems}
          on.add_candidate={add_candidate(at)}
          on.remove={@typed.races.retain(it => it.id != row.id)}
        />
      }
    </Rows>
    <Rows
      legend="Boxes"
      entry={Entry { row: whole_form, part: :boxes }}
      problems={problems}
      add="Add a box"
      is_full={@typed.boxes.size >= most_boxes}
      on.add={add_box()}
    >
      for at, row in @typed.boxes {
        <BoxFields
          name="box {at + 1}"
          row={edit @typed.boxes[at]}
          districts={@typed.districts}
          problems={problems}
          on.remove={@typed.boxes.retain(it => it.id != row.id)}
        />
      }
    </Rows>
  </div>
}

fn focus_on(row: RowId) { Window.focus(id_of(Entry { row, part: :name })) }

view DistrictFields(name: Str, edit row: DistrictRow, problems: Problems, on.remove) {
  fn entry(part: Part) -> Entry { Entry { row: @row.id, part } }

  <div class="line" id={id_of(entry(:district))} tabindex="-1">
    <Field label="Name" of={name} entry={entry(:name)} problems={problems} text={edit @row.name}/>
    <Field
      label="Letter"
      of={name}
      entry={entry(:letter)}
      problems={problems}
      text={edit @row.letter}
      autocapitalize="characters"
    />
    <Remove name={name} on.remove={on.remove()}/>
    <Problem entry={entry(:district)} problems={problems}/>
  </div>
}

view RaceFields(
  name: Str,
  edit row: RaceRow,
  districts: [DistrictRow],
  voters: Int?,
  problems: Problems,
  on.add_candidate,
  on.remove,
) {
  fn entry(part: Part) -> Entry { Entry { row: @row.id, part } }

  <div class="panel race">
    <div class="line">
      <Field label="Name" of={name} entry={entry(:name)} problems={problems} text={edit @row.name}/>
      <DistrictField
        label="Voters"
        of={name}
        if_none="The whole nation"
        districts={districts}
        entry={entry(:district)}
        problems={problems}
        district={edit @row.district}
      />
      <Field
        label="Seats"
        of={name}
        entry={entry(:seats)}
        problems={problems}
        text={edit @row.seats}
        inputmode="numeric"
      />
      <Remove name={name} on.remove={on.remove()}/>
    </div>
    <Rows
      legend="Candidates"
      entry={entry(:candidates)}
      problems={problems}
      add="Add a candidate to {name}"
      is_full={@row.candidates.size >= most_candidates}
      on.add={on.add_candidate()}
    >
      <p class="muted">
        "Give everyone's votes on the "
        if voters is some(count) { "{count} " }
        "unchallenged ballots, or leave them all empty to have them drawn."
      </p>
      for at, runner in @row.candidates {
        whose = "candidate {at + 1} in {name}"
        <div class="line">
          <Field
            label="Name"
            of={whose}
            entry={Entry { row: runner.id, part: :name }}
            problems={problems}
            text={edit @row.candidates[at].name}
          />
          <Field
            label="Votes"
            of={whose}
            entry={Entry { row: runner.id, part: :votes }}
            problems={problems}
            text={edit @row.candidates[at].votes}
            inputmode="numeric"
          />
          <Remove name={whose} on.remove={@row.candidates.retain(it => it.id != runner.id)}/>
        </div>
      }
    </Rows>
  </div>
}

view BoxFields(
  name: Str,
  edit row: BoxRow,
  districts: [DistrictRow],
  problems: Problems,
  on.remove,
) {
  fn entry(part: Part) -> Entry { Entry { row: @row.id, part } }

  <div class="panel line">
    <Field label="Place" of={name} entry={entry(:name)} problems={problems} text={edit @row.place}/>
    <DistrictField
      label="District"
      of={name}
      if_none={none}
      districts={districts}
      entry={entry(:district)}
      problems={problems}
      district={edit @row.district}
    />
    <Field
      label="Arrival"
      of={name}
      entry={entry(:arrives)}
      problems={problems}
      text={edit @row.arrives}
      placeholder="8:30 pm"
    />
    <Labeled label="Kind" entry={entry(:kind)} problems={problems}>
      <select
        id={id_of(entry(:kind))}
        aria-label="Kind of {name}"
        aria-invalid={problems.has(entry(:kind))}
        aria-describedby="{id_of(entry(:kind))}-problem"
        value={edit @row.is_absentee}
      >
        <option value="false">"Local"</option>
        <option value="true">"Absentee"</option>
      </select>
    </Labeled>
    <Field
      label={if @row.is_absentee { "Unchallenged" } else { "Ballots" }}
      of={name}
      entry={entry(:ballots)}
      problems={problems}
      text={edit @row.ballots}
      inputmode="numeric"
    />
    if @row.is_absentee {
      <Field
        label="Challenged"
        of={name}
        entry={entry(:challenged)}
        problems={problems}
        text={edit @row.challenged}
        inputmode="numeric"
      />
    }
    <Remove name={name} on.remove={on.remove()}/>
  </div>
}

// It takes the focus when one of its rows is removed.
view Rows(
  legend: Str,
  entry: Entry,
  problems: Problems,
  add: Str,
  is_full: Bool,
  on.add,
  children: view(),
) {
  <fieldset id={id_of(entry)} tabindex="-1">
    <legend>{legend}</legend>
    children()
    <Problem entry={entry} problems={problems}/>
    <button type="button" class="small add" disabled={is_full} on.click={on.add()}>
      <Icon name={icons.plus}/>{add}
    </button>
  </fieldset>
}

view Remove(name: Str, on.remove) {
  <button type="button" class="icon ghost remove" aria-label="Remove {name}" on.click={on.remove()}>
    <Icon name={icons.trash}/>
  </button>
}

view Field(label: Str, of: Str, entry: Entry, problems: Problems, edit text: Text, ...input) {
  <Labeled label={label} entry={entry} problems={problems}>
    <input
      id={id_of(entry)}
      aria-label="{label} of {of}"
      aria-invalid={problems.has(entry)}
      aria-describedby="{id_of(entry)}-problem"
      autocomplete="off"
      value={edit @text}
      ...
    />
  </Labeled>
}

// `if_none` is what having no district means, if that's allowed.
view DistrictField(
  label: Str,
  of: Str,
  if_none: Str?,
  districts: [DistrictRow],
  entry: Entry,
  problems: Problems,
  edit district: RowId?,
) {
  <Labeled label={label} entry={entry} problems={problems}>
    <select
      id={id_of(entry)}
      aria-label="{label} of {of}"
      aria-invalid={problems.has(entry)}
      aria-describedby="{id_of(entry)}-problem"
      value={edit @district}
    >
      if @district is some(id) and not districts.any(it => it.id == id) {
        <option value={id}>"Choose…"</option>
      }
      if if_none is some(meaning) {
        <option value="">{meaning}</option>
      } else if @district is none {
        <option value="">"Choose…"</option>
      }
      for at, row in districts {
        <option value={row.id}>
          if row.name.is_blank() { "District {at + 1}" } else { {row.name} }
        </option>
      }
    </select>
  </Labeled>
}

view Labeled(label: Str, entry: Entry, problems: Problems, children: view()) {
  <label data-part={entry.part}>
    <span>{label}</span>
    children()
    <Problem entry={entry} problems={problems}/>
  </label>
}

view Problem(entry: Entry, problems: Problems) {
  if problems.get(entry) is some(problem) {
    <small class="field-error" id="{id_of(entry)}-problem">{problem}</small>
  }
}
