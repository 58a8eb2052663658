// What has become of a wage. Every account on the page is a Tally, in one unit or the other.

// Bread is counted in slices, and money in whole notes, so no figure is rounded to be shown.
pub type Unit = bread | banknotes

pub type Amount = Int where it >= 0

pub type Tally {
  pub readonly wage: Amount,
  pub readonly spent: Amount,
  pub readonly saved: Amount,
  pub readonly spoiled: Amount,
}
  claim @spent + @saved + @spoiled == @wage

pub fn Tally.new(wage: Amount) -> Tally { Tally { wage, spent: 0, saved: wage, spoiled: 0 } }

pub fn Tally.spend(self, amount: Amount) -> Tally {
  proved require amount <= @saved

  Tally { ..self, spent: @spent + amount, saved: @saved - amount }
}

pub fn Tally.spoil(self, amount: Amount) -> Tally {
  proved require amount <= @saved

  Tally { ..self, spoiled: @spoiled + amount, saved: @saved - amount }
}

pub fn total(tallies: [Tally]) -> Tally {
  claim result.wage == tallies.sum(it => it.wage) and result.spent == tallies.sum(it => it.spent)
  claim result.saved == tallies.sum(it => it.saved)

  var sum = Tally(0)
  for tally in tallies {
    sum = Tally {
      wage: sum.wage + tally.wage,
      spent: sum.spent + tally.spent,
      saved: sum.saved + tally.saved,
      spoiled: sum.spoiled + tally.spoiled,
    }
  }

  sum
}
