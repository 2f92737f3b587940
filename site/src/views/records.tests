import test_tabs { BrowserTab, css, role, wait }
import ../helpers { opened_at, opened_with, own_at, rule_on, run_for, store_script }
import ../room/helpers as elections { largest, spring }
import ../room/plan { Name, Plan, RacePlan }
import ../room/script { Script }

with test_tabs

test "the log has the newest event first" {
  tab = opened_at(107)
  expect tab.texts(css("#records tbody tr:first-child td"))
    == ["9:47 pm", "", "Lakeshore seat: settled for Nadine Ellery, with 51 ballots outstanding."]
}

test "a seat's returns have just its counted batches, and add up" {
  tab = opened_at(100)
  tab.click(role(:tab, "River seat"))
  expect tab.texts(css("#records th")) == ["Batch", "Lena Frost", "Wes Garneau", "Blank", "Ballots"]
  expect tab.texts(css("#records td")).join(" ")
    == "R1 Fish Hatchery 32 45 1 78 R2 Absentee 27 23 0 50 Total 59 68 1 128"
}

test "the record says so when it's empty" {
  tab = opened_at(0)
  expect tab.is_visible("Nothing has happened yet.")
  tab.click(role(:tab, "Council Chair"))
  expect tab.is_visible("No batch with this seat on it is in the totals yet.")
}

test "the returns don't show the vote of the one Uplands envelope that's accepted" {
  set_time_limit(120s)
  tab = opened_at(149)
  rule_on(tab, [9], "Accept")
  rule_on(tab, [8, 10], "Reject")
  run_for(tab, 20)
  tab.click(role(:tab, "Uplands seat"))
  expect tab.texts(css("#records td:last-child")) == ["66", "30", "54", "11", "161"]
}

test "the returns of a race for two seats have its unused votes, and go when the race does" {
  tab = opened_with(own_at(spring(votes: [90, 50, 30]), 49))
  tab.click(role(:tab, "Council"))
  expect tab.texts(css("#records th")) == ["Batch", "A", "B", "C", "Unused votes", "Ballots"]
  expect tab.texts(css("#records tbody tr:last-child td"))
    == ["Total", "90", "50", "30", "30", "100"]
  store_script(tab, Script {})
  expect tab.is_visible("Nothing has happened yet.")
}

fn eight_races() -> Plan {
  names: List<Name> = [
    "Tribal Council Chair", "Tribal Council Secretary", "Tribal Council Treasurer",
    "Education Committee", "Housing Authority Board", "Gaming Commission", "Enrollment Committee",
    "Tribal Court Judge",
  ]
  races = names.map(name => RacePlan {
    name,
    electorate: :nation,
    seats: 1,
    candidates: ["A", "B"],
    votes: [60, 40],
  })

  Plan { ..spring(), races }
}

// A test's click would scroll sideways to its target, so this measures instead.
fn lie_within(tab: BrowserTab, target: Str, frame: Str) -> Bool {
  outer = tab.bounding_box(frame)
  tab.bounding_boxes(target).all(it => outer.x <= it.x and it.x + it.width <= outer.x + outer.width)
}

test "the last of eight races' returns are reached and read with no sideways scrolling" {
  set_time_limit(120s)
  tab = opened_with(own_at(eight_races(), 49))
  tab.resize(each(1366, 320), 800)
  wait(6s)
  expect tab.is_visible("The count closed at 8:49 pm")
  expect lie_within(tab, role(:tab), css("#records"))
  tab.click(role(:tab, "Tribal Court Judge"))
  expect tab.texts(css("#records tbody tr")).last() == "Total 60 40 0 100"
  expect lie_within(tab, css("#records td"), css("#records"))
  tab.scroll_by(role(:tab, "Tribal Court Judge"), 0.0, 2000.0)
  wait(1s)
  expect not tab.bounding_box(css("#records table")).overlaps(tab.bounding_box(css(".transport")))
}

test "no control on the page is cut off at the side, at any width, however long the names" {
  set_time_limit(120s)
  tab = opened_with(own_at([eight_races(), largest()][each(0, 1)], 100))
  for width in [320, 390, 480, 639, 640, 768, 1023, 1024, 1366, 1920] {
    tab.resize(width, 800)
    expect not tab.overflows_horizontally(css("html"))
    for part in ["html", "aside", ".count", "#records"] {
      expect lie_within(tab, css("{part} :is(button, select, input)"), css(part))
    }

    // Nor is a race's name, since two may differ only at the end.
    expect tab.count(role(:tab)) == 9
    for nth in 1..=9 {
      expect not tab.overflows_horizontally(css("[role=tab]:nth-child({nth})"))
    }
  }
}
