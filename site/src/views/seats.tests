import test_tabs { css }
import ../helpers { opened_at }

with test_tabs

test "before the count, every ballot is outstanding and nobody leads" {
  tab = opened_at(0)
  expect tab.is_visible("610 of 610 ballots outstanding")
  expect tab.texts(css(".verdict"))
    == [610, 243, 204, 163].map(n => "Nobody leads, with {n} uncounted ballots.")
}

test "the figures are those of the five batches that have been counted" {
  tab = opened_at(100)
  expect tab.is_visible("276 of 610 ballots outstanding")
  expect tab.texts(css("#outstanding li")).join(", ")
    == "334 counted, 0 rejected, 266 at the tables, 0 halted, 10 challenged, 0 to come"
  expect tab.texts(css(".votes")).join(" ") == "163 109 56 39 88 65 72 17 38 10"
  expect tab.texts(css(".ceiling"))
    == [439, 385, 332, 152, 201, 131, 138, 114, 135, 107].map(n => "at most {n}")
  expect tab.texts(css("#seat-river .verdict"))
    == ["Wes Garneau leads by 7, but 62 uncounted and 4 challenged ballots could change that."]
}

test "the bars are drawn to scale" {
  tab = opened_at(100)
  expect tab.attribute(css(".piles .pile-counted"), "style") == "flex-grow: 334;"

  // Of 204 River ballots, Frost has 65 and could reach 131, and the leader has 72.
  frost = "#seat-river li:first-child"
  expect tab.attribute(css("{frost} .won"), "style") == "width: 31.8%;"
  expect tab.attribute(css("{frost} .reach"), "style") == "width: 64.2%;"
  expect tab.attribute(css("{frost} .goal"), "style") == "left: 35.2%;"
}

test "a seat is settled in the minute that its lead passes what's outstanding" {
  tab = opened_at(109)
  expect tab.texts(css(".seat .badge")) == ["Open", "Open", "Open", "Open"]
  tab.click("Next event")
  expect tab.texts(css(".seat .badge")) == ["Open", "Settled", "Open", "Open"]
  expect tab.texts(css("#seat-lakeshore .verdict")) == [
    "Nadine Ellery leads by 76, and 38 uncounted and 3 challenged ballots can't change or tie that.",
  ]
  expect tab.texts(css(".winner .name")) == ["Nadine Ellery"]
  expect tab.texts(css(".beaten .name")) == ["Ray Dumont"]
}

test "challenged envelopes alone keep a close seat open" {
  expect opened_at(153).texts(css("#seat-river .verdict"))
    == ["Lena Frost leads by 1, but 4 challenged ballots could change that."]
}
