// Why the year's spoiled is never negative. That isn't true of every year: at flat prices, the odd
// notes of 52 Fridays would buy slices that no week had lost. And the reader can give away nearly
// everything before it spoils. But only December's odd notes are worth much at New Year. In this
// town's records they come to less than a slice, but for three neighbors who each lose more than
// that on a favor in the worst week.
//
// Losses are in tenths of a note, so `closing_price` of them is one slice at New Year. The year is
// safe while a household's weeks gain less than that between them. The constants below share that
// slice out, and were picked by hand to fit the town's figures. If those figures change:
//
// - and `early_losses` fails, end the early weeks sooner, or allow each of them more. `late_losses`
//   lists its weeks one by one, so add any that it takes over.
// - and `late_losses` fails, allow the late weeks more, or find a loss that's sure to happen and
//   put it in `least_loss`, as the three favors are.
// - and `late_favor_spoils` fails, look again at `worst_week`, `is_steep` and `gives_late`.
//
// The two shares have to come to less than the whole slice. If none will do, some year may really
// end with more bread than went unspent, and it's `Year.tally` that has to change.
part of year

import ../roof

// The early weeks run to that of 2 November.
const early_weeks = 44

// A week gains at most its odd notes, which are under a slice at its own payday's price. On
// 2 November that's a 307th of a slice at New Year, and before then it's less.
const most_weekly_gain = closing_price / 250

// That's 44 / 250, rounded up.
const most_early_gain = closing_price / 5

// The Brandls come nearest, with 0.62 of a slice from the last two weeks. Mrs Tull, Mr Gorse and
// Mrs Lenz have up to 2.4, but each is sure to lose 2 in the worst week.
const most_late_gain = closing_price * 3 / 4

// What a purse's notes fall short of buying its unspent bread at New Year, in tenths of a note.
spec fn loss(purse: Purse) -> Int {
  (purse.bread.wage - purse.bread.spent) * closing_price - purse.notes.saved * slices_per_loaf
}

// The part of a wage that's too small to buy a slice on payday, in tenths of a note.
spec fn odd_notes(household: Household, index: WeekIndex) -> Int {
  records.wage(household, index) * slices_per_loaf % records.friday_prices[index]
}

spec fn gives_late(household: Household) -> Bool { household is :tull | :gorse | :lenz }

// A late favor spoils three slices, which leaves two once the week's own odd notes are taken off.
// Otherwise a week can only gain its odd notes, and only if its wage might leave some.
spec fn least_loss(household: Household, index: WeekIndex) -> Int {
  (wage, opening) = (records.wage(household, index), records.friday_prices[index])
  if index == worst_week and gives_late(household) { return 2 * closing_price }
  if wage > week.weekly_loaves(household) * opening { -odd_notes(household, index) } else { 0 }
}

proof fn loss_of_unspent(purse: Purse, opening: Int, odd: Int) {
  spec unspent = purse.bread.wage - purse.bread.spent

  require 0 < opening <= closing_price
  require purse.notes.saved * slices_per_loaf <= unspent * opening + odd

  claim loss(purse) >= unspent * (closing_price - opening) - odd >= -odd
}

// What's left is the unspent bread's price on payday and the odd notes, less the premiums paid.
proof fn notes_left(shown: Week, household: Household) {
  spec friday = shown.roof(household).friday
  spec opening = records.friday_prices[shown.index]
  spec room = (friday.bread.wage - friday.bread.spent) * opening
    + odd_notes(household, shown.index)
    - friday.notes.saved * slices_per_loaf
  claim room >= 0
  claim every notch in shown.roof(household).notches { room >= roof.premium(notch, opening) }

  week.opens_as_recorded(shown, household)
  roof.pays_a_premium(shown.roof(household))
}

proof fn late_favor_spoils(changed: Revision, favor: Favor) {
  require is_steep(worst_week) and changed.redrawn.index == worst_week
  require favor is :broth | :kindling | :rolls

  spec bread = changed.redrawn.roof(favor.giver).friday.bread
  claim bread.wage - bread.spent >= 3

  (shown, opening) = (changed.redrawn, records.friday_prices[worst_week])
  revision.every_gift_is_paid(changed, :recorded(favor))
  week.opens_as_recorded(shown, favor.giver)
  awning = shown.awning(:recorded(favor)) else return

  // Three loaves or more, at a tenth above payday's price, lose three slices.
  prove shown.roof(favor.giver).prices.at(favor.bought) * 10 >= opening * 11
  prove roof.premium(awning.notch, opening) >= 3 * opening by { cases favor }
  notes_left(shown, favor.giver)
}

proof fn week_loses_enough(changed: Revision, household: Household) {
  require is_steep(worst_week)
  claim loss(changed.redrawn.roof(household).friday) >= least_loss(household, changed.redrawn.index)

  (shown, index) = (changed.redrawn, changed.redrawn.index)
  friday = shown.roof(household).friday
  notes_left(shown, household)
  loss_of_unspent(friday, records.friday_prices[index], odd_notes(household, index))
  if friday.notes.saved > 0 { week.leftovers_need_a_wage(shown, household) }
  if index == worst_week and gives_late(household) {
    late_favor_spoils(changed, match household {
      :tull => :broth
      :gorse => :kindling
      else => :rolls
    })
  }
}

// In the early weeks, a slice costs next to nothing of New Year's money.
proof fn early_losses(purses: [Purse], household: Household) {
  require purses.size == weeks_per_year
  require every index in 0..weeks_per_year { loss(purses[index]) >= least_loss(household, index) }
  claim purses[..early_weeks].sum(loss) >= -most_early_gain

  prove every index in 0..early_weeks { least_loss(household, index) >= -most_weekly_gain }
}

// The last eight weeks are added up from the town's figures.
proof fn late_losses(purses: [Purse], household: Household) {
  require purses.size == weeks_per_year
  require every index in 0..weeks_per_year { loss(purses[index]) >= least_loss(household, index) }
  claim purses[early_weeks..].sum(loss) >= -most_late_gain

  prove purses[early_weeks..].sum(loss)
    == loss(purses[44])
      + loss(purses[45])
      + loss(purses[46])
      + loss(purses[47])
      + loss(purses[48])
      + loss(purses[49])
      + loss(purses[50])
      + loss(purses[51])
}

proof fn small_gain_is_no_slice(purses: [Purse]) {
  require purses.sum(loss) > -closing_price
  claim purse.can_pool(purses, closing_price)

  prove purses.sum(loss)
    == purses.sum(it => it.bread.wage - it.bread.spent) * closing_price
      - purses.sum(it => it.notes.saved) * slices_per_loaf
}

proof fn club_never_gains(year: Year, household: Household) {
  claim purse.can_pool(year.fridays(household), closing_price)

  purses = year.fridays(household)
  prove every index in 0..weeks_per_year {
    loss(purses[index]) >= least_loss(household, index)
  } by {
    week_loses_enough(year.revisions[index], household)
  }

  early_losses(purses, household)
  late_losses(purses, household)
  small_gain_is_no_slice(purses)
}
