part of week

proof fn whole_in_any_order(
  a: [Purchase],
  b: [Purchase],
  household: Household,
  week: WeekIndex,
  moves: Moves,
) {
  require is_permutation(a, b) and is_whole_list(b, household, week, moves)
  claim is_whole_list(a, household, week, moves)

  permutation_distinct(a, b, purchase => purchase)
  prove every purchase: Purchase { a.has(purchase) == b.has(purchase) }
}

pub proof fn notch_is_listed(week: Week, household: Household, notch: Notch) {
  require week.roof(household).notches.has(notch)
  claim is_listed(notch.purchase, household, week.index, week.moves)
  claim notch.before.notes.wage == records.wage(household, week.index)

  purchases = bought(week.roof(household).notches)
  prove is_whole_list(purchases, household, week.index, week.moves)
  prove purchases.has(notch.purchase)
}

// An errand or a favor has only one notch.
pub proof fn notch_is_found(week: Week, household: Household, notch: Notch) {
  require week.roof(household).notches.has(notch) and notch.purchase.purpose is not :housekeeping
  claim week.roof(household).notch_for(notch.purchase.purpose) == notch

  notches = week.roof(household).notches
  prove is_whole_list(bought(notches), household, week.index, week.moves)
  prove notches.all_distinct(it => it.purchase)
  notch_is_listed(week, household, notch)
  prove every other in notches {
    if other.purchase.purpose == notch.purchase.purpose { other.purchase == notch.purchase }
  } by {
    notch_is_listed(week, household, other)
  }
}

// Each of the Brandls' errands has its notch.
pub proof fn errand_is_found(week: Week, errand: Errand) {
  claim week.roof(:brandl).notch_for(:errand(errand)) is some(notch)
    and week.roof(:brandl).notches.has(notch)
    and notch.purchase.hour == (week.moves.get(errand) else errand.hour_in(week.index))
    and notch.purchase.loaves == errand.loaves

  hour = week.moves.get(errand) else errand.hour_in(week.index)
  listed_is_found(week, :brandl, Purchase { purpose: :errand(errand), hour, loaves: errand.loaves })
}

pub proof fn listed_is_found(week: Week, household: Household, purchase: Purchase) {
  require is_listed(purchase, household, week.index, week.moves)
    and purchase.purpose is not :housekeeping
  claim week.roof(household).notch_for(purchase.purpose) is some(notch)
    and week.roof(household).notches.has(notch)
    and notch.purchase == purchase

  notches = week.roof(household).notches
  prove is_whole_list(bought(notches), household, week.index, week.moves)
  prove bought(notches).has(purchase)
  if notches.first_where(it => it.purchase == purchase) is some(notch) {
    notch_is_found(week, household, notch)
  }
}
