// Who is running, for what, and who does the counting. The nation and its people are invented.

pub table District | label: Str  | letter: Str {
  lakeshore        | "Lakeshore" | "L"
  river            | "River"     | "R"
  uplands          | "Uplands"   | "U"
}

// Those who vote in a race.
pub type Electorate = nation | district(District)

pub table Seat | label: Str       | electorate: Electorate {
  chair        | "Council Chair"  | :nation
  lakeshore    | "Lakeshore seat" | :district(:lakeshore)
  river        | "River seat"     | :district(:river)
  uplands      | "Uplands seat"   | :district(:uplands)
}

pub table Candidate | label: Str      | seat: Seat {
  arden             | "Marlene Arden" | :chair
  belcourt          | "Tom Belcourt"  | :chair
  corbin            | "Joy Corbin"    | :chair
  dumont            | "Ray Dumont"    | :lakeshore
  ellery            | "Nadine Ellery" | :lakeshore
  frost             | "Lena Frost"    | :river
  garneau           | "Wes Garneau"   | :river
  hale              | "Curtis Hale"   | :uplands
  ives              | "Dolores Ives"  | :uplands
  jourdain          | "Sam Jourdain"  | :uplands
}

pub table Team | label: Str {
  alder        | "Alder"
  birch        | "Birch"
  cedar        | "Cedar"
  maple        | "Maple"
  willow       | "Willow"
}

pub fn Electorate.has(self, district: District) -> Bool {
  // Everyone votes in the nation's races and in their own district's, and in no other.
  claim if self is :district(only) { result == (district == only) } else { result }

  self is :nation or self == :district(district)
}

pub fn Seat.candidates(self) -> List<Candidate> {
  claim match self {
    :chair => result == [:arden, :belcourt, :corbin]
    :lakeshore => result == [:dumont, :ellery]
    :river => result == [:frost, :garneau]
    :uplands => result == [:hale, :ives, :jourdain]
  }

  Candidate.all.filter(candidate => candidate.seat == self)
}
