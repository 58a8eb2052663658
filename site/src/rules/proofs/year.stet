// Why the year's spoiled is never negative. That isn't true of every year: at flat prices, the odd
// notes of 52 Fridays would buy slices that no week had lost. But each Friday's come to less than
// one slice, and in this town's records the first week's savings alone lose more than 52.
part of year

// What a purse's notes fall short of buying its unspent bread at New Year, in tenths of a note.
spec fn loss(purse: Purse) -> Int {
  (purse.bread.wage - purse.bread.spent) * closing_price - purse.notes.saved * slices_per_loaf
}

proof fn first_loss_is_enough(purses: [Purse]) {
  require purses.size == weeks_per_year and loss(purses[0]) >= weeks_per_year * closing_price
  require every purse in purses { purse.price <= closing_price }
  claim purse.can_pool(purses, closing_price)

  // No Friday's odd notes come to a whole slice.
  sum_le(purses[1..], _ => -closing_price, loss)
  prove purses.sum(loss)
    == purses.sum(it => it.bread.wage - it.bread.spent) * closing_price
      - purses.sum(it => it.notes.saved) * slices_per_loaf
}

proof fn club_never_gains(year: Year, household: Household) {
  claim purse.can_pool(year.fridays(household), closing_price)

  purses = year.fridays(household)
  week.first_week_is_easy(year.revisions[0].redrawn, household)

  // By New Year, the whole of the first wage wouldn't buy a slice.
  prove purses[0].notes.wage * slices_per_loaf < closing_price
  first_loss_is_enough(purses)
}
