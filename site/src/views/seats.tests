import test_tabs { BrowserTab, css }
import ../helpers { opened_at, opened_with, own_at, rule_on, with_withdrawal }
import ../room/helpers as elections { spring, spring_with_south }
import ../room/script { Script }

with test_tabs

test "before the count, every ballot is outstanding and nobody leads" {
  tab = opened_at(0)
  expect tab.is_visible("610 of 610 ballots outstanding")
  expect tab.texts(css(".verdict"))
    == [610, 243, 204, 163].map(n => "Nobody leads, with {n} uncounted ballots.")
}

test "the figures are those of the five batches that have been counted" {
  tab = opened_at(100)
  expect tab.is_visible("296 of 610 ballots outstanding")
  expect tab.texts(css("#outstanding li")).join(", ")
    == "314 counted, 0 rejected, 256 at the tables, 0 halted, 10 challenged, 30 to come"
  expect tab.texts(css(".votes")).join(" ") == "151 104 53 37 80 59 68 17 38 10"
  expect tab.texts(css(".ceiling"))
    == [447, 400, 349, 160, 203, 135, 144, 114, 135, 107].map(n => "at most {n}")
  expect tab.texts(css("#race-2 .verdict"))
    == ["Wes Garneau leads by 9, but 72 uncounted and 4 challenged ballots could change that."]
}

test "the bars are drawn to scale" {
  tab = opened_at(100)
  expect tab.attribute(css(".piles .pile-counted"), "style") == "flex-grow: 314;"

  // Of 204 River ballots, Frost has 59 and could reach 135, and the leader has 68.
  frost = "#race-2 li:first-child"
  expect tab.attribute(css("{frost} .won"), "style") == "width: 28.9%;"
  expect tab.attribute(css("{frost} .reach"), "style") == "width: 66.1%;"
  expect tab.attribute(css("{frost} .goal"), "style") == "left: 33.3%;"
}

test "a seat is settled in the minute that its lead passes what's outstanding" {
  tab = opened_at(106)
  expect tab.texts(css(".seat .badge")) == ["Open", "Open", "Open", "Open"]
  tab.click("Next event")
  expect tab.texts(css(".seat .badge")) == ["Open", "Settled", "Open", "Open"]
  expect tab.texts(css("#race-1 .verdict")) == [
    "Nadine Ellery leads by 70, and 48 uncounted and 3 challenged ballots can't change or tie that.",
  ]
  expect tab.texts(css(".winner .name")) == ["Nadine Ellery"]
  expect tab.texts(css(".beaten .name")) == ["Ray Dumont"]
}

test "ballots are to come from the minute that they're held back" {
  tab = opened_at(20)
  expect tab.texts(css("#outstanding li")).join(", ")
    == "0 counted, 0 rejected, 264 at the tables, 0 halted, 3 challenged, 343 to come"
  expect tab.texts(css("#to-come #batch-10 *")) == ["L5", "Held back", "10", "In the clerk's tray"]
}

test "held-back ballots and challenged envelopes alone keep a close seat open" {
  tab = opened_at(149)
  expect tab.texts(css("#outstanding li")).join(", ")
    == "570 counted, 0 rejected, 0 at the tables, 0 halted, 10 challenged, 30 to come"
  expect tab.texts(css(".seat .badge")) == ["Settled", "Settled", "Open", "Settled"]
  expect tab.texts(css("#race-2 .verdict"))
    == ["Wes Garneau leads by 1, but 10 uncounted and 4 challenged ballots could change that."]
}

// The first race's badge, its seats, each candidate's fate and its verdict.
fn first_card(tab: BrowserTab) -> List<Text> {
  fates = tab.texts(css("#race-0 .runners li")).map(it => it.replace("\n", " "))
  tab.texts(css("#race-0 .badge, #race-0 .filled")) + fates + tab.texts(css("#race-0 .verdict"))
}

test "a card says who is elected or out, how many seats are filled, and then who is tied" {
  tab = opened_with(own_at(spring(), 39))
  expect first_card(tab)
    == ["Open", "0 of 2 seats filled"]
      + ["A", "B", "C", "D"].map(it => "{it} 0 at most 100")
      + ["Nobody is elected yet, with 100 uncounted ballots."]
  tab.click("Next event")
  expect tab.texts(css(".seat .badge, .filled")) == ["Open", "1 of 2 seats filled"]
  expect tab.texts(css(".winner, .beaten")) == ["A Elected 80 at most 100", "D Out 0 at most 20"]
  expect tab.is_visible("A is elected, and one seat is still open, with 20 uncounted ballots.")
  expect first_card(opened_with(own_at(spring(), 49))) == [
    "Tied",
    "1 of 2 seats filled",
    "A Elected 100 final",
    "B Tied 50 final",
    "C Tied 50 final",
    "D Out 0 final",
    "A is elected. B and C are tied at 50 for one seat, which goes to a runoff election.",
  ]
}

test "a race for two seats is settled with ballots still uncounted" {
  tab = opened_with(own_at(spring(votes: [61, 61, 0], hall: 31, school: 30), 24))
  expect first_card(tab) == [
    "Settled",
    "2 of 2 seats filled",
    "A Elected 31 at most 61",
    "B Elected 31 at most 61",
    "C Out 0 at most 30",
    "A and B are elected, and 30 uncounted ballots can't change or tie that.",
  ]
}

test "a tie may be for every seat" {
  tab = opened_with(own_at(spring(votes: [7, 7, 6, 7]), 49))
  expect tab.texts(css(".verdict"))
    == ["A, B and D are tied at 7 for 2 seats, which go to a runoff election."]
}

test "a ruling elects a candidate at once" {
  tab = opened_with(own_at(spring_with_south(5), 81))
  expect tab.is_visible("Waiting for you") and tab.is_visible("15 of 130 ballots outstanding")
  expect tab.is_visible("E leads by 15, but 10 uncounted and 5 challenged ballots could tie it.")
  rule_on(tab, [1], "Accept")
  expect tab.texts(css("#race-1 .badge, #race-1 .filled")) == ["Open", "0 of 1 seat filled"]
  rule_on(tab, [2], "Reject")
  expect tab.texts(css("#race-1 .badge, #race-1 .fate")) == ["Settled", "Elected", "Out"]
}

test "someone who has withdrawn keeps their votes, but has no reach and doesn't lead" {
  tab = opened_with(with_withdrawal(Script { minute: 100 }, 0, 0, 0))
  expect first_card(tab) == [
    "Open",
    "0 of 1 seat filled",
    "Marlene Arden Withdrawn 151",
    "Tom Belcourt 104 at most 400",
    "Joy Corbin 53 at most 349",
    "Tom Belcourt leads by 51, but 286 uncounted and 10 challenged ballots could change that.",
  ]
  expect tab.count(css(".withdrawn .reach")) == 0

  // The line is at Belcourt's 104, of 610.
  expect tab.attribute(css(".withdrawn .goal"), "style") == "left: 17%;"
}

test "a race for two seats is settled among the others, and then left to them unopposed" {
  without_a = with_withdrawal(own_at(spring(votes: [100, 100, 0, 0]), 39), 0, 0, 0)
  expect first_card(opened_with(with_withdrawal(without_a, 5, 0, 1))) == [
    "Settled",
    "2 of 2 seats filled",
    "A Withdrawn 0",
    "B Withdrawn 0",
    "C Elected 0 at most 100",
    "D Elected 0 at most 100",
    "C and D are elected, unopposed.",
  ]
  tab = opened_with(with_withdrawal(own_at(spring(), 40), 0, 0, 0))
  expect tab.texts(css(".withdrawn, .beaten, .verdict")) == [
    "A Withdrawn 80",
    "D Out 0 at most 20",
    "B and C are elected, and 20 uncounted ballots can't change or tie that.",
  ]
}

test "a winner whose last rival withdraws is unopposed" {
  tab = opened_with(with_withdrawal(Script { minute: 107 }, 107, 1, 0))
  expect tab.texts(css("#race-1 .verdict")) == ["Nadine Ellery is elected, unopposed."]
}
