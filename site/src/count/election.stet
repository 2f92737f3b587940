// Who is running, for what, and who does the counting. The nation and its people are invented.

pub table District | label: Str  | letter: Str {
  lakeshore        | "Lakeshore" | "L"
  river            | "River"     | "R"
  uplands          | "Uplands"   | "U"
}

// A seat that has no district is elected by the whole nation.
pub table Seat | label: Str       | district: District? {
  chair        | "Council Chair"  | none
  lakeshore    | "Lakeshore seat" | District.lakeshore
  river        | "River seat"     | District.river
  uplands      | "Uplands seat"   | District.uplands
}

pub table Candidate | label: Str      | seat: Seat {
  arden             | "Marlene Arden" | :chair
  belcourt          | "Tom Belcourt"  | :chair
  corbin            | "Joy Corbin"    | :chair
  dumont            | "Ray Dumont"    | :lakeshore
  ellery            | "Nadine Ellery" | :lakeshore
  frost             | "Lena Frost"    | :river
  garneau           | "Wes Garneau"   | :river
  hale              | "Curtis Hale"   | :uplands
  ives              | "Dolores Ives"  | :uplands
  jourdain          | "Sam Jourdain"  | :uplands
}

pub table Team | label: Str {
  alder        | "Alder"
  birch        | "Birch"
  cedar        | "Cedar"
  maple        | "Maple"
  willow       | "Willow"
}

pub fn District.votes_for(self, seat: Seat) -> Bool {
  seat.district is none or seat.district == self
}

// Everyone votes for the chair and for their own district's seat, and for no other.
claim every district: District {
  district.votes_for(:chair)
    and district.votes_for(:lakeshore) == (district == :lakeshore)
    and district.votes_for(:river) == (district == :river)
    and district.votes_for(:uplands) == (district == :uplands)
}

pub fn Seat.candidates(self) -> List<Candidate> {
  claim match self {
    :chair => result == [:arden, :belcourt, :corbin]
    :lakeshore => result == [:dumont, :ellery]
    :river => result == [:frost, :garneau]
    :uplands => result == [:hale, :ives, :jourdain]
  }

  Candidate.all.filter(candidate => candidate.seat == self)
}
