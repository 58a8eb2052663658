// Why gifts are paid for. The penciled ones are all bought at payday's price, so each loaf of them
// adds just that much to what's due at every hour.
part of week

pub spec fn penciled_loaves(giver: Household, offers: [Offer]) -> Int {
  claim result >= 0

  offers.sum(offer => if offer.pair.giver == giver { offer.loaves } else { 0 })
}

proof fn offers_are_due(giver: Household, offers: [Offer], prices: Prices, hour: Hour) {
  claim roof.due_by(offers_from(giver, offers), prices, hour)
    == penciled_loaves(giver, offers) * prices.at(0)

  purchases = offers_from(giver, offers)
  filter_all(purchases, purchase => purchase.hour <= hour)
  prove purchases.sum(it => it.loaves) == penciled_loaves(giver, offers)
  sum_scaled(purchases, prices.at(0), it => it.loaves, it => it.loaves * prices.at(it.hour))
}

proof fn due_has_three_parts(week: Week, household: Household, hour: Hour) {
  spec prices = week.roof(household).prices
  claim week.roof(household).due_at(hour)
    == roof.due_by(shopping(household, week.index, week.moves), prices, hour)
      + roof.due_by(favors_from(household, week.index), prices, hour)
      + penciled_loaves(household, week.offers) * prices.at(0)

  purchases = purchases_of(household, week.index, week.offers, week.moves)
  roof.due_in_any_order(week.roof(household), purchases, hour)
  offers_are_due(household, week.offers, prices, hour)
  (shopped, favors) =
    (shopping(household, week.index, week.moves), favors_from(household, week.index))
  prove purchases == shopped + favors + offers_from(household, week.offers)
  due_joins(shopped, favors, offers_from(household, week.offers), prices, hour)
}

proof fn due_joins(a: [Purchase], b: [Purchase], c: [Purchase], prices: Prices, hour: Hour) {
  claim roof.due_by(a + b + c, prices, hour)
    == roof.due_by(a, prices, hour) + roof.due_by(b, prices, hour) + roof.due_by(c, prices, hour)
}

pub spec fn has_same_shopping(a: Week, b: Week, household: Household) -> Bool {
  a.index == b.index
    and (household != :brandl or every errand: Errand {
      (a.moves.get(errand) else errand.hour_in(a.index))
        == (b.moves.get(errand) else errand.hour_in(b.index))
    })
}

pub proof fn due_differs_by_gifts(a: Week, b: Week, household: Household, hour: Hour) {
  require has_same_shopping(a, b, household)

  spec more = penciled_loaves(household, a.offers) - penciled_loaves(household, b.offers)
  claim a.roof(household).due_at(hour) - b.roof(household).due_at(hour)
    == more * records.friday_prices[a.index]

  due_has_three_parts(a, household, hour)
  due_has_three_parts(b, household, hour)
  shopping_agrees(a, b, household)
}

proof fn shopping_agrees(a: Week, b: Week, household: Household) {
  require has_same_shopping(a, b, household)

  spec first = shopping(household, a.index, a.moves)
  spec second = shopping(household, b.index, b.moves)
  claim first == second

  prove first.size == second.size
  prove every i in 0..first.size { first[i] == second[i] } by { cases household == :brandl }
}

pub proof fn spare_differs_by_gifts(a: Week, b: Week, giver: Household) {
  require a.index == b.index and a.moves.is_empty() and b.moves.is_empty()

  spec more = penciled_loaves(giver, a.offers) - penciled_loaves(giver, b.offers)
  claim b.spare(giver) - a.spare(giver) == more * records.friday_prices[a.index]
  claim b.roof(giver).prices.at(0) == records.friday_prices[a.index]

  due_differs_by_gifts(a, b, giver, last_gift_hour(giver, a.index))
}

pub proof fn gift_is_paid(week: Week, gift: Gift) {
  require week.spare(gift.giver()) >= 0 and week.loaves_promised(gift) > 0
  claim week.awning(gift) is some(awning)
    and awning.notch.depth(:bread) == week.loaves_promised(gift) * slices_per_loaf

  giver = gift.giver()
  purchase = Purchase {
    purpose: :gift(gift),
    hour: gift.bought(),
    loaves: week.loaves_promised(gift),
  }

  listed_is_found(week, giver, purchase)
  notch = week.roof(giver).notch_for(:gift(gift)) else return
  roof.paid_if_affordable(week.roof(giver), notch, last_gift_hour(giver, week.index))
}

// An awning that has all of its gift's bread has been paid for in full, and is up for just its
// hours.
pub proof fn whole_gift_shelters(week: Week, gift: Gift) {
  require week.awning(gift) is some(awning)
    and awning.notch.depth(:bread) >= week.loaves_promised(gift) * slices_per_loaf
  claim week.keeps_promise(gift)
}

pub proof fn only_promises_shelter(week: Week, gift: Gift) {
  claim if week.awning(gift) is not none { week.loaves_promised(gift) > 0 }
}

// With nothing moved, the last purchase by the hour of the last gift is itself a gift.
pub proof fn shortfall_hits_a_gift(week: Week, giver: Household) {
  require week.moves.is_empty() and week.spare(giver) < 0
  claim any notch in week.roof(giver).notches {
    notch.purchase.purpose is :gift(_) and not notch.is_paid_in_full()
  }

  hour = last_gift_hour(giver, week.index)
  roof.last_due_is_unpaid(week.roof(giver), hour)
  last = week.roof(giver).notches.last_where(it => it.purchase.hour <= hour) else return
  notch_is_listed(week, giver, last)
  prove every favor: Favor {
    if favor.giver == giver and records.is_done_in(favor, week.index) {
      favor.bought <= last.purchase.hour
    }
  } by {
    listed_is_found(week, giver, Purchase {
      purpose: :gift(:recorded(favor)),
      hour: favor.bought,
      loaves: favor.loaves,
    })
  }

  prove last.purchase.hour == hour
  prove last.purchase.purpose is :gift(_) and last.purchase.loaves > 0
}
