// The six households of Tallow Lane, in the town of Varnow, where the money is the drell.

pub table Household | title: Str    | trade: Str           | daily_loaves: Size {
  brandl            | "The Brandls" | "enamel works"       | 0
  tull              | "Mrs Tull"    | "canteen cook"       | 3
  havel             | "Mr Havel"    | "retired postmaster" | 3
  sabo              | "The Sabos"   | "laundresses"        | 4
  gorse             | "Mr Gorse"    | "coal carter"        | 5
  lenz              | "Mrs Lenz"    | "baker"              | 5
}
