test "an envelope that's stamped at the deadline is on time" {
  expect Ordinance {}.calls_for(:late(1020)) == :accept
  expect Ordinance {}.calls_for(:late(1021)) == :reject
  expect Ordinance { deadline: :noon }.calls_for(:late(721)) == :reject
  expect Ordinance { deadline: :eight }.calls_for(:late(1200)) == :accept
}

test "a missing signature needs both a cure and a rule that allows one" {
  expect Ordinance {}.calls_for(:unsigned(true)) == :accept
  expect Ordinance {}.calls_for(:unsigned(false)) == :reject
  expect Ordinance { allows_cure: false }.calls_for(:unsigned(true)) == :reject
}

test "the board decides whether a witness is needed" {
  expect Ordinance {}.calls_for(:unwitnessed) == :reject
  expect Ordinance { needs_witness: false }.calls_for(:unwitnessed) == :accept
}

test "under any rules, a citizen votes once and nobody else votes" (rules: Ordinance) {
  expect rules.calls_for(:voted_in_person) == :reject
  expect rules.calls_for(:off_roll(false)) == :reject
  expect rules.calls_for(:off_roll(true)) == :accept
}
