// Why the year's spoiled is never negative. That isn't true of every year: at flat prices, the odd
// notes of 52 Fridays would buy slices that no week had lost. But each Friday's come to less than
// one slice, and in this town's records the first week's savings alone lose more than 52.
part of year

// What a purse's notes fall short of buying its unspent bread at New Year, in tenths of a note.
spec fn loss(purse: Purse) -> Int {
  (purse.bread.wage - purse.bread.spent) * closing_price - purse.notes.saved * slices_per_loaf
}

proof fn gains_under_a_slice(purse: Purse) {
  require purse.price <= closing_price
  claim loss(purse) >= -closing_price

  prove purse.notes.saved * slices_per_loaf < (purse.bread.saved + 1) * purse.price
  prove (purse.bread.saved + 1) * purse.price <= (purse.bread.saved + 1) * closing_price
}

proof fn new_year_is_dearest(index: WeekIndex) {
  claim records.friday_prices[index + 1] <= closing_price
}

proof fn first_wage_is_worthless(household: Household) {
  claim records.wage(household, 0) * slices_per_loaf < closing_price
}

proof fn first_loss_is_enough(purses: [Purse]) {
  require purses.size == weeks_per_year and loss(purses[0]) >= weeks_per_year * closing_price
  require every purse in purses { purse.price <= closing_price }
  claim purse.can_pool(purses, closing_price)

  prove every it in purses[1..] { loss(it) >= -closing_price } by { gains_under_a_slice(it) }

  sum_le(purses[1..], _ => -closing_price, loss)
  prove purses.sum(loss) >= 0
  prove purses.sum(loss)
    == purses.sum(it => it.bread.wage - it.bread.spent) * closing_price
      - purses.sum(it => it.notes.saved) * slices_per_loaf
}

proof fn club_never_gains(year: Year, household: Household) {
  claim purse.can_pool(year.fridays(household), closing_price)

  purses = year.fridays(household)
  prove every index, it in purses { it.price <= closing_price } by { new_year_is_dearest(index) }
  week.first_week_is_easy(year.revisions[0].redrawn, household)
  first_wage_is_worthless(household)
  first_loss_is_enough(purses)
}
