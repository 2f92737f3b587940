// Checks of a rehearsed evening that work everything out afresh. Keep them apart from the room's
// own code, however alike they look, or one slip would change both.
import ../count/ballot { Ballot, Choice }
import ../count/election { Candidate, Office, Team }
import ../count/race { Race, Standing }
import ../count/sheet { Sheet }
import ./clerk { candidates }
import ./dealing { Challenge, Delivery }
import ./evening { Evening }
import ./helpers { chair }
import ./ordinance { Ordinance }

// Each box has just the paper that the ledger says it has.
pub fn audit_paper(room: Evening) {
  expect room.boxes.map(box => box.ballots.size + box.accepted.size + box.challenges.size)
    == room.ledger.batches.map(batch => Int(batch.due()))
}

// The ballots that should count. They come from the deliveries, and not from the room's boxes.
pub fn valid_paper(room: Evening, deliveries: [Delivery]) -> List<Ballot> {
  var paper = deliveries.flat_map(it => it.ballots)
  for at, delivery in deliveries {
    taken_out = room.ledger.envelopes.filter(it => it.batch == at)
    expect taken_out.size == delivery.challenges.size
    for place, envelope in taken_out {
      if envelope.ruling == :accept { paper.push(delivery.challenges[place].ballot) }
    }
  }

  paper
}

// Reads a counted batch's chain of custody as an observer would, with no help from the room's code.
pub fn audit_custody(room: Evening, at: Size, rules: Ordinance) {
  var holder: Team? = none
  var tallied_by = List<Team>(), barred = List<Team>(), times_counted = 0, is_spoiled = false
  for entry in room.entries {
    :custody(about, handling) = entry.event else continue
    if about != at { continue }
    expect times_counted == 0
    match handling {
      :taken(team, _) => {
        expect holder is none and not tallied_by.has(team) and not barred.has(team)
        holder = team
      }
      :put_back(team) | :checked_in(team, _) | :reviewed(team, _) | :tallied(team) => {
        expect holder == team
        holder = none
        if handling is :tallied(_) { tallied_by.push(team) }
      }
      :rushed(_) => {}
      :planted(_) => is_spoiled = true
      :halted(first, second, _) => expect tallied_by == [first.team, second.team]
      :sent_back => {
        if rules.needs_fresh_teams { barred = tallied_by }
        tallied_by = []
        is_spoiled = false
      }
      :counted(_) => {
        expect tallied_by.size == 2 and not is_spoiled
        times_counted += 1
      }
      :arrived | :held_back(_, _) | :filled(_, _) | :search_begun | :searched(_) =>
        expect holder is none
    }
  }

  expect times_counted == 1
}

// Nothing that the log said of a race was taken back, and it has each winner and the end just once.
// Only a withdrawal from a tie can change that end, and then the log has the new one.
pub fn audit_calls(room: Evening, office: Office) {
  last = Race(room.ledger, office)
  var named = List<Candidate>(), endings = List<Standing>()
  var gone = List<Candidate>(), tied = List<Candidate>()
  for entry in room.entries {
    if entry.event is :withdrew(leaving) and leaving.office == office {
      expect not gone.has(leaving) and not named.has(leaving)
      gone.push(leaving)
      if tied.has(leaving) { endings.clear() }
    }

    :called(then, winners) = entry.event else continue
    if then.office != office { continue }
    for place, runner in then.runners {
      fate = last.runners[place].fate
      expect match runner.fate {
        :open => true
        :elected | :withdrawn => fate == runner.fate
        :out => fate is :out | :withdrawn
        :tied => fate is :tied | :withdrawn
          or (fate is :elected and last.who_is(:withdrawn).size > gone.size)
      }
    }

    expect gone.sorted_by(it => it.place) == then.who_is(:withdrawn)
    tied = then.who_is(:tied)
    named.extend(winners)
    expect named.sorted_by(it => it.place) == then.who_is(:elected)
    if then.standing is not :open { endings.push(then.standing) }
  }

  expect endings == [last.standing] and named.size == last.who_is(:elected).size
  expect tied == last.who_is(:tied) and gone.sorted_by(it => it.place) == last.who_is(:withdrawn)
}

// Only the sealed ballots are marked, so a sheet shows just how many of them were in its stack.
pub fn with_only_envelopes_marked(deliveries: [Delivery]) -> List<Delivery> {
  deliveries.map(delivery => Delivery {
    ..delivery,
    ballots: delivery.ballots.map(it => Ballot {
      ..it,
      choices: it.choices.map(choice => Choice(choice.office, [])),
    }),
    challenges: delivery.challenges.map(it => Challenge {
      ..it,
      ballot: Ballot { ..it.ballot, choices: [Choice(chair, [1]), it.ballot.choices[1]] },
    }),
  })
}

// A sheet has none of its district's accepted envelopes, or all of them, intact and among ten
// other ballots. If one of those has been mislaid, the batch still has it.
pub fn audit_secrecy(room: Evening, at: Size, sheet: Sheet) {
  batch = room.ledger.batches[at]
  opened = candidates(room).filter(it => it.office != chair).sum(it => sheet.votes(it))
  accepted =
    room.ledger.envelopes.count(it => it.ruling == :accept and it.district == batch.district)
  is_of_envelopes = batch.kind is not :local | :absentee
  expect opened == (if is_of_envelopes { accepted } else { 0 })
    and sheet.votes(chair.candidates()[1]) == opened
  expect batch.due() - opened >= 10 and sheet.ballots - opened >= 9
}
