import ./helpers { any_election, largest, spring, spring_with_south }
import ./plan { BoxPlan, Plan }
import ./script { Setup }

test "an election that keeps the rules is read back from its form" (seed: Int) {
  election = any_election(seed)
  expect Form(election).election() == election
}

test "so are the first one and the largest" {
  election = each(Setup {}.own_election(), largest())
  expect Form(election).election() == election
}

// Makes a change to Spring, and says where its problems are. Its rows are North 1, A to D 2 to 5,
// Council 6, Hall 7 and School 8, and any that's added is 9.
fn refused(change: fn(edit Form), votes: List<Size>? = [100, 50, 50, 0]) -> Text {
  var form = Form(spring(votes: votes))
  change(edit form)
  expect (form.election() is none) == not form.problems().is_empty()
  form.problems().keys().map(it => "{it.row} {it.part.name}").join(", ")
}

fn give(edit form: Form, votes: [Text]) {
  for at, count in votes { form.races[0].candidates[at].votes = count }
}

test "a mistake in a race, a district or a box is refused beside its entry" {
  expect refused(form => form.races[0].seats = "4") == "6 seats"
  expect refused(form => give(edit form, ["101", "49"])) == "2 votes"
  expect refused(form => give(edit form, ["100", "51"])) == "6 candidates"
  expect refused(form => form.races[0].candidates[3].votes = "") == "5 votes"
  expect refused(form => form.races[0].candidates.push(CandidateRow {
    id: 9,
    name: " a ",
    votes: "0",
  })) == "9 name"

  expect refused(form => form.boxes[1].ballots = "9", votes: none) == "8 ballots"
  expect refused(form => form.districts.push(DistrictRow { id: 9, name: "South", letter: "S" }))
    == "9 district"
  expect refused(form => form.boxes[1] = BoxRow {
    ..form.boxes[1],
    is_absentee: true,
    ballots: "19",
  }) == "8 ballots"

  expect refused(form => for edit box in form.boxes { box.is_absentee = true }) == "8 kind"
}

test "each number is refused just outside its limits" {
  for (text, is_good) in [("0", false), ("1", true), (" 3 ", true), ("", false), ("2.0", false)] {
    expect refused(form => form.races[0].seats = text, votes: none)
      == if is_good { "" } else { "6 seats" }
  }

  for (text, is_good) in [("10", true), ("300", true), ("301", false), ("-20", false)] {
    expect refused(form => form.boxes[0].ballots = text, votes: none)
      == if is_good { "" } else { "7 ballots" }
  }

  for (challenged, is_good) in [("0", true), ("20", true), ("21", false), ("", false)] {
    expect refused(form => form.boxes[1] = BoxRow {
      ..form.boxes[1],
      is_absentee: true,
      challenged,
    }) == if is_good { "" } else { "8 challenged" }

    expect refused(form => form.boxes[1].challenged = challenged) == ""
  }
}

test arrival {
  "8:00 pm"   => none
  "8:01 pm"   => 1
  " 11:59PM " => 239
  "9:30"      => 90
  "21:30"     => 90
  "12:00"     => none
  "8:30 am"   => none
  "8:60"      => none
  "8:5"       => none
  ""          => none
}

// Types A's votes in a race that has 6,000 ballots, which is the most that there can be.
fn with_votes(text: Str) -> Form {
  box = BoxPlan { place: "Hall", district: 0, kind: :local, ballots: 300, arrives: 1 }
  var form = Form(Plan { ..spring(), boxes: List.filled(20, box) })
  give(edit form, [text])
  form
}

test "any votes are read back as the page writes them" (drawn: u16) {
  votes = Int(drawn) * 7 % 6001
  expect with_votes(votes.with_commas()).election()?.races[0].votes == [votes, 50, 50, 0]
}

test "votes are a number just when any commas are where the page would put them" {
  for size in 1..=9 {
    for commas in 0..2.pow(size) {
      text =
        List.filled_by(size, at => if (commas >> at) & 1 == 1 { "," } else { "{at + 1}" }).join("")
      is_number = text.replace(",", "").to_int() is some(count)
        and (text == "{count}" or text == count.with_commas())
      expect (text, with_votes(text).problems().values().has("Enter a whole number, from 0 up."))
        == (text, not is_number)
    }
  }
}

test "commas bring no spaces or signs with them, and no other number may have any" {
  for text in ["1 ,200", "1, 20", "1, 200", "-1,200", "+1,200", "1,+20", "1.200", "1,200.0"] {
    expect with_votes(text).problems().values() == ["Enter a whole number, from 0 up."]
  }

  expect with_votes(" 1,200 ").election() is not none
  expect refused(form => form.races[0].seats = "0,002") == "6 seats"
  expect refused(form => form.boxes[0].ballots = "0,080") == "7 ballots"
}

test "an arrival is read just when it's a time in the evening, in one of the ways to write it" {
  minutes: List<(Text, Int?)> = [("", none), (":", none), (":0", none), (":00", 0), (":59", 59)]
  for hour in 0..=24 {
    for (written, minute) in minutes {
      for ending in ["", "pm", " pm", "PM", " Pm ", " am", " p", " pm pm"] {
        is_pm = ending.trim().lower_ascii() == "pm"
        var expected: Int? = none
        if written == "" and is_pm and hour is 9 | 10 | 11 { expected = (hour - 8) * 60 }
        if minute is some(past) and (is_pm or ending == "") and hour is 8..=11 | 20..=23 {
          expected = (hour % 12 - 8) * 60 + past
        }

        text = "{hour}{written}{ending}"
        expect (text, arrival(text).map(it => Int(it)))
          == (text, if expected == 0 { none } else { expected })
      }
    }
  }
}

test "a name has 1 to 40 characters, however many bytes they take" {
  for (name, is_good) in [
    ("\u{a0} ", false),
    (" {"a\u{328}\u{301}".repeat(40)} ", true),
    ("a".repeat(41), false),
  ] {
    expect refused(form => form.title = name) == if is_good { "" } else { "0 name" }
  }
}

test "a district's letter is one capital, of any alphabet" {
  for (letter, is_good) in [
    ("Ł", true), (" N ", true), ("n", false), ("NO", false), ("1", false), ("", false),
  ] {
    expect refused(form => form.districts[0].letter = letter)
      == if is_good { "" } else { "1 letter" }
  }
}

test "districts, letters and races are unlike, but places and two races' candidates needn't be" {
  var form = Form(spring_with_south(5))
  form.races[1].candidates[0].name = "A"
  form.boxes[1].place = "Hall"
  expect form.election() is not none
  form.districts[1] = DistrictRow { ..form.districts[1], name: "NORTH ", letter: "N" }
  form.races[1].name = " council"
  expect form.problems().keys().map(it => it.part) == [:name, :letter, :name]
}

test "removing a district leaves its races and boxes with none, and not with the next" {
  var form = Form(spring_with_south(5))
  form.districts.remove(0)
  expect form.problems().values()
    == ["Choose who votes in it.", "Choose its district.", "Choose its district."]
}

test "a district needs a race, and a race's votes are held to its own district's ballots" {
  var form = Form(spring_with_south(5))
  form.races[1].candidates[0].votes = "26"
  expect form.problems().values() == ["The race has only 25 unchallenged ballots."]
  form.races.remove(1)
  expect form.problems().values() == ["This district needs a race to vote in."]
}

test "no list may be empty, or longer than the largest election's" {
  expect Form { title: "Empty" }.problems().keys().map(it => it.part)
    == [:districts, :races, :boxes]
  var form = Form(largest())
  form.districts.push(DistrictRow { id: 901, name: "New", letter: "Z" })
  form.races.push(RaceRow { ..form.races[0], id: 902, name: "New" })
  form.races[0].candidates.push(CandidateRow { id: 903, name: "New" })
  form.races[1].seats = "6"
  form.boxes.push(BoxRow { ..form.boxes[19], id: 904, district: 901 })
  expect form.problems().keys().map(it => it.part)
    == [:districts, :races, :candidates, :seats, :boxes]
}

type Typo = u8 where it < 12
type Row = u8 where it < 3

// A plan's types have the rules again, so this panics if the form lets through one that's broken.
test "whatever is typed, the form gives an election or a problem" (
  seed: u8,
  slips: List<(Typo, Row, u16)>,
) {
  var form = Form(any_election(seed))
  for (typo, row, count) in slips {
    edit box = form.boxes[Int(row) % form.boxes.size]
    edit race = form.races[Int(row) % form.races.size]
    match typo {
      0 => box.ballots = "{count}"
      1 => box.challenged = "{count}"
      2 => box.is_absentee = not box.is_absentee
      3 => box.district = Int(count) % 4
      4 => box.arrives = "{count / 100}:{count % 100}"
      5 => race.seats = "{count}"
      6 => race.district = if count == 0 { none } else { Int(count) % 4 }
      7 => race.name = "{Char(u8(count % 128))}"
      8 => _ = race.candidates.pop()
      9 => for edit it in race.candidates { it.votes = "{count}" }
      10 => for edit it in race.candidates { it.votes = "" }
      else => if race.candidates.size > 0 { race.candidates[0].votes = "9".repeat(count % 25) }
    }

    expect (form.election() is none) == not form.problems().is_empty()
  }
}
