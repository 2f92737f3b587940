// A challenge and the board's rule on it, in words.
import ../count/ledger { Ruling }
import ../room/ordinance { Ground, Ordinance }
import ./wording { time_of_day }

pub fn facts(ground: Ground) -> Text {
  match ground {
    :late(stamped) =>
      "An observer says that it came late. It was stamped at {time_of_day(stamped)} today."
    :unsigned(true) => "It isn't signed. The voter has since sworn in writing that it's theirs."
    :unsigned(false) => "It isn't signed, and the voter hasn't answered the board's calls."
    :unwitnessed => "The voter signed it, but the line for a witness is blank."
    :off_roll(true) =>
      "The name isn't on the roll. The enrollment office says it's a citizen's new name."
    :off_roll(false) => "The name isn't on the roll, and the enrollment office has no record of it."
    :voted_in_person => "The poll book shows that this voter also voted in person today."
  }
}

pub fn rule_for(rules: Ordinance, ground: Ground) -> Text {
  match ground {
    :late(_) => "An envelope has to arrive by {rules.deadline.label} on election day."
    :unsigned(_) if rules.allows_cure =>
      "An unsigned envelope counts only if the voter swears that it's theirs."
    :unsigned(_) => "An unsigned envelope never counts."
    :unwitnessed if rules.needs_witness => "An envelope needs the signature of a witness."
    :unwitnessed => "An envelope doesn't need a witness."
    :off_roll(_) => "Every enrolled citizen may vote, and nobody else."
    :voted_in_person => "A vote in person stands, and the envelope doesn't count."
  }
}

pub fn ruling_word(ruling: Ruling?) -> Str {
  match ruling {
    some(:accept) => "accepted"
    some(:reject) => "rejected"
    none => "undecided"
  }
}
