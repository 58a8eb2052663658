// The six households of Tallow Lane, in the town of Varnow, where the money is the drell.

// `daily_loaves` is a neighbor's housekeeping. The Brandls' is itemized, in errands.stet.
pub table Household | title: Str    | trade: Str     | daily_loaves: Size {
  brandl            | "The Brandls" | "enamel works" | 0
  havel             | "Mr Havel"    | "pensioner"    | 3
  tull              | "Mrs Tull"    | "canteen cook" | 3
  gorse             | "Mr Gorse"    | "coal carter"  | 5
  sabo              | "Miss Sabo"   | "laundress"    | 4
  lenz              | "Mrs Lenz"    | "baker"        | 5
}

pub const neighbors: List<Household> = Household.all.filter(household => household != :brandl)

// Where a neighbor comes in the lane, counting from 0.
pub fn Household.place(self) -> Int {
  neighbors.find(self) else panic("the Brandls aren't their own neighbors")
}

pub fn Household.mid_sentence(self) -> Str {
  if self == :brandl { "the Brandls" } else { @title }
}

pub fn Household.surname(self) -> Str { @title.cut(' ').1 else @title }

pub fn Household.possessive(self) -> Text {
  if self == :brandl { "the Brandls’" } else { "{@title}’s" }
}
