// The form for the board's own election, as it was typed, and what's wrong with it.
import unicode
import ../count/election { Electorate, SeatCount }
import ./plan {
  Arrival, BallotCount, BoxPlan, DistrictPlan, EnvelopeCount, Letter, Name, Plan, RacePlan,
  fewest_absentee, most_boxes, most_candidates, most_districts, most_races,
}

// No two rows of a form ever have the same id. A row names its district by that, so removing one
// district can't move a race or a box to another.
pub type RowId = Int

pub data DistrictRow { key id: RowId, name: Text = "", letter: Text = "" }
pub data CandidateRow { key id: RowId, name: Text = "", votes: Text = "" }

// A race that has no district is for the whole nation.
pub data RaceRow {
  key id: RowId,
  name: Text = "",
  district: RowId? = none,
  seats: Text = "1",
  candidates: List<CandidateRow> = [],
}

pub data BoxRow {
  key id: RowId,
  place: Text = "",
  district: RowId? = none,
  is_absentee: Bool = false,
  arrives: Text = "",
  ballots: Text = "",
  challenged: Text = "0",
}

pub data Form {
  title: Text,
  districts: List<DistrictRow> = [],
  races: List<RaceRow> = [],
  boxes: List<BoxRow> = [],
  last_id: RowId = 0,
}

// A place on the form. Those that aren't in any row have `whole_form` for theirs.
pub data Entry { row: RowId, part: Part }
pub const whole_form: RowId = 0

pub type Part =
  | name
  | letter
  | district
  | seats
  | votes
  | kind
  | arrives
  | ballots
  | challenged
  | districts
  | races
  | candidates
  | boxes

// They're in the order that the form has.
pub type Problems = Map<Entry, Text>

pub fn Form.new_id(edit self) -> RowId {
  @last_id += 1
  @last_id
}

pub fn Form.new(election: Plan) -> Form {
  var form = Form { title: election.title }
  for DistrictPlan { name, letter } in election.districts {
    id = form.new_id()
    form.districts.push(DistrictRow { id, name, letter })
  }

  for race in election.races {
    candidates = List.filled_by(race.candidates.size, at => CandidateRow {
      id: form.new_id(),
      name: race.candidates[at],
      votes: if race.votes is some(votes) { "{votes[at]}" } else { "" },
    })

    district = if race.electorate is :district(at) { some(form.districts[at].id) } else { none }
    id = form.new_id()
    form.races.push(RaceRow { id, name: race.name, district, seats: "{race.seats}", candidates })
  }

  for box in election.boxes {
    id = form.new_id()
    form.boxes.push(BoxRow {
      id,
      place: box.place,
      district: form.districts[box.district].id,
      is_absentee: box.kind is not :local,
      arrives: "{8 + box.arrives / 60}:{(box.arrives % 60).zero_pad(2)} pm",
      ballots: "{box.ballots}",
      challenged: if box.kind is :absentee(count) { "{count}" } else { "0" },
    })
  }

  form
}

// This is none if the form has any problem.
pub fn Form.election(self) -> Plan? {
  if not @problems().is_empty() { return none }
  Plan {
    title: tidy(@title),
    districts: @districts.map(it => DistrictPlan { name: tidy(it.name), letter: tidy(it.letter) }),
    races: @races.map(race => RacePlan {
      name: tidy(race.name),
      electorate: if race.district is none {
        :nation
      } else {
        :district(sound(@place_of(race.district)))
      },
      seats: sound(number(race.seats)),
      candidates: race.candidates.map(it => Name(tidy(it.name))),
      votes: if has_votes(race) {
        race.candidates.map(it => sound(vote_count(it.votes)))
      } else {
        none
      },
    }),
    boxes: @boxes.map(box => BoxPlan {
      place: tidy(box.place),
      district: sound(@place_of(box.district)),
      kind: if box.is_absentee { :absentee(sound(number(box.challenged))) } else { :local },
      ballots: sound(ballots_in(box)),
      arrives: sound(arrival(box.arrives)),
    }),
  }
}

fn sound<T>(take entry: T?) -> T { entry else panic("a form's problem was missed") }

pub fn Form.place_of(self, district: RowId?) -> Size? {
  @districts.find_where(it => it.id == district)
}

fn tidy(text: Str) -> Text { unicode.trim(text) }

fn number(text: Str) -> Size? { Size.of(try tidy(text).parse_digits(10)) }

// Reads "1200" or "1,200".
fn vote_count(text: Str) -> Size? {
  (first, some(rest)) = tidy(text).cut(',') else return number(text)
  if first.size is not 1..=3 or rest.split(',').list().any(group => group.size != 3) { return none }
  number(text.replace(",", ""))
}

fn has_votes(race: RaceRow) -> Bool { race.candidates.any(it => not tidy(it.votes).is_empty()) }

fn ballots_in(box: BoxRow) -> BallotCount? {
  count = try BallotCount.of(try number(box.ballots))
  if box.is_absentee and count < fewest_absentee { none } else { count }
}

// Reads "8:30 pm", "8:30", "20:30" or "9 pm".
fn arrival(text: Str) -> Arrival? {
  typed = tidy(text).lower_ascii()
  (hours, past) = tidy(typed.strip_suffix("pm") else typed).cut(':')
  minutes = past else "00"
  (hour, minute) = (try hours.parse_digits(10), try minutes.parse_digits(10))
  if past is none and (hour > 12 or not typed.ends_with("pm")) { return none }
  if hour is not 8..=11 | 20..=23 or minutes.size != 2 or minute > 59 { return none }
  Arrival.of((hour - 8) % 12 * 60 + minute)
}

pub fn Form.problems(self) -> Problems {
  var found = Problems()
  check_name(edit found, whole_form, @title)
  @check_districts(edit found)
  check_count(edit found, :races, @races.size, most_races)
  for at, race in @races {
    check_name(edit found, race.id, race.name, earlier: @races[..at].map(it => it.name))
    @check_race(edit found, race)
  }

  check_count(edit found, :boxes, @boxes.size, most_boxes)
  for at in 0..@boxes.size { @check_box(edit found, at) }
  found
}

// An entry is told just its first problem.
fn report(edit found: Problems, row: RowId, part: Part, problem: Str) {
  _ = found.get_or_insert(Entry { row, part }, problem)
}

fn check_count(edit found: Problems, part: Part, count: Size, most: Size) {
  if not 1 <= count <= most {
    report(edit found, whole_form, part, "There must be 1 to {most} {part.name}.")
  }
}

fn is_among(name: Str, others: [Text]) -> Bool {
  wanted = unicode.name_key(name)
  others.any(other => unicode.name_key(other) == wanted)
}

fn check_name(edit found: Problems, row: RowId, name: Str, earlier: [Text] = []) {
  if Name.of(tidy(name)) is none { report(edit found, row, :name, "Enter 1 to 40 characters.") }
  if is_among(name, earlier) {
    report(edit found, row, :name, "That name is already used above.")
  }
}

fn Form.check_districts(self, edit found: Problems) {
  check_count(edit found, :districts, @districts.size, most_districts)
  for at, DistrictRow { id, name, letter } in @districts {
    check_name(edit found, id, name, earlier: @districts[..at].map(it => it.name))
    if Letter.of(tidy(letter)) is none {
      report(edit found, id, :letter, "Enter one capital letter.")
    }

    if is_among(letter, @districts[..at].map(it => it.letter)) {
      report(edit found, id, :letter, "That letter is already used above.")
    }

    var needs = List<Text>()
    if not @boxes.any(it => it.district == id) { needs.push("a box") }
    if not @races.any(it => it.district is none or it.district == id) {
      needs.push("a race to vote in")
    }

    if not needs.is_empty() {
      report(edit found, id, :district, "This district needs {needs.join(" and ")}.")
    }
  }
}

fn Form.check_race(self, edit found: Problems, race: RaceRow) {
  if race.district is not none and @place_of(race.district) is none {
    report(edit found, race.id, :district, "Choose who votes in it.")
  }

  seats = if number(race.seats) is some(count) { SeatCount.of(count) } else { none }
  if seats is none {
    report(edit found, race.id, :seats, "A race fills 1 to 5 seats.")
  }

  if seats is some(count) and count >= race.candidates.size {
    report(edit found, race.id, :seats, "A race needs more candidates than seats.")
  }

  voters = @voters_in(race)
  var given = 0
  for at, CandidateRow { id, name, votes } in race.candidates {
    check_name(edit found, id, name, earlier: race.candidates[..at].map(it => it.name))
    if not has_votes(race) { continue }
    match (vote_count(votes), voters) {
      (none, _) if tidy(votes).is_empty() =>
        report(edit found, id, :votes, "Give every candidate's votes, or nobody's.")
      (none, _) => report(edit found, id, :votes, "Enter a whole number, from 0 up.")
      (some(count), some(most)) if count > most =>
        report(edit found, id, :votes, "The race has only {most} unchallenged ballots.")
      (some(count), _) => given += count
    }
  }

  if race.candidates.size > most_candidates {
    report(edit found, race.id, :candidates, "A race has at most {most_candidates} candidates.")
  }

  if voters is some(ballots) and seats is some(count) and given > ballots * count {
    limit = "{ballots} unchallenged ballots have at most {ballots * count} for {count.with_noun("seat", "seats")}"
    report(edit found, race.id, :candidates, "The votes add up to {given}, but {limit}.")
  }
}

// A race's unchallenged ballots, or none until the problems with its boxes have been mended.
pub fn Form.voters_in(self, race: RaceRow) -> Int? {
  var voters = 0
  for box in @boxes {
    if @place_of(box.district) is none { return none }
    if race.district is none or race.district == box.district { voters += try ballots_in(box) }
  }

  if voters == 0 { none } else { voters }
}

fn Form.check_box(self, edit found: Problems, at: Size) {
  box = @boxes[at]
  check_name(edit found, box.id, box.place)
  if @place_of(box.district) is none {
    report(edit found, box.id, :district, "Choose its district.")
  } else if box.is_absentee
      and @boxes[..at].any(it => it.is_absentee and it.district == box.district) {
    report(edit found, box.id, :kind, "A district has at most one absentee box.")
  }

  if arrival(box.arrives) is none {
    report(edit found, box.id, :arrives, "Enter a time from 8:01 to 11:59 pm.")
  }

  if ballots_in(box) is none {
    problem = if box.is_absentee {
      "An absentee box has 20 to 300 unchallenged ballots."
    } else {
      "A local box has 10 to 300 ballots."
    }

    report(edit found, box.id, :ballots, problem)
  }

  if box.is_absentee
      and not (number(box.challenged) is some(count) and EnvelopeCount.of(count) is not none) {
    report(edit found, box.id, :challenged, "It can have 0 to 20 challenged envelopes.")
  }
}
