// Lemmas that find a listed purchase's notch, and carry a roof's rules over to a week.
part of week

proof fn whole_in_any_order(
  a: [Purchase],
  b: [Purchase],
  household: Household,
  week: WeekIndex,
  moves: Moves,
) {
  require is_permutation(a, b) and is_whole_list(b, household, week, moves)
  claim is_whole_list(a, household, week, moves)
}

pub proof fn notch_is_listed(week: Week, household: Household, notch: Notch) {
  require week.roof(household).notches.has(notch)
  claim is_listed(notch.purchase, household, week.index, week.moves)
  claim notch.before.notes.wage == records.wage(household, week.index)

  purchases = bought(week.roof(household).notches)
  prove is_whole_list(purchases, household, week.index, week.moves)
}

// An errand or a favor has only one notch.
pub proof fn notch_is_found(week: Week, household: Household, notch: Notch) {
  require week.roof(household).notches.has(notch) and notch.purchase.purpose is not :housekeeping
  claim week.roof(household).notch_for(notch.purchase.purpose) == notch

  notches = week.roof(household).notches
  prove is_whole_list(bought(notches), household, week.index, week.moves)
  notch_is_listed(week, household, notch)
  prove every other in notches {
    if other.purchase.purpose == notch.purchase.purpose { other.purchase == notch.purchase }
  } by {
    notch_is_listed(week, household, other)
  }
}

// Each of the Brandls' errands has its notch.
pub proof fn errand_is_found(week: Week, errand: Errand) {
  claim week.roof(:brandl).notch_for(:errand(errand)) is some(notch)
    and week.roof(:brandl).notches.has(notch)
    and notch.purchase.hour == (week.moves.get(errand) else errand.hour_in(week.index))
    and notch.purchase.loaves == errand.loaves

  hour = week.moves.get(errand) else errand.hour_in(week.index)
  listed_is_found(week, :brandl, Purchase { purpose: :errand(errand), hour, loaves: errand.loaves })
}

pub proof fn listed_is_found(week: Week, household: Household, purchase: Purchase) {
  require is_listed(purchase, household, week.index, week.moves)
    and purchase.purpose is not :housekeeping
  claim week.roof(household).notch_for(purchase.purpose) is some(notch)
    and week.roof(household).notches.has(notch)
    and notch.purchase == purchase

  notches = week.roof(household).notches
  prove bought(notches).has(purchase)
  if notches.first_where(it => it.purchase == purchase) is some(notch) {
    notch_is_found(week, household, notch)
  }
}

// The same week, with some of the errands that were run under its roof run earlier.
pub spec fn is_redrawn_from(redrawn: Week, recorded: Week) -> Bool {
  redrawn.index == recorded.index
    and recorded.moves.is_empty()
    and every errand, hour in redrawn.moves {
      hour < errand.hour_in(recorded.index) < recorded.roof(:brandl).reach()
    }
}

proof fn lists_compare(redrawn: Week, recorded: Week, household: Household) {
  require is_redrawn_from(redrawn, recorded)

  spec sooner = purchases_of(household, redrawn.index, redrawn.moves)
  spec later = purchases_of(household, recorded.index, recorded.moves)
  claim roof.is_hurried(sooner, later, recorded.roof(household).reach())
  claim later.all_distinct(purchase => purchase)

  prove is_whole_list(later, household, recorded.index, recorded.moves)
}

pub proof fn roofs_compare(redrawn: Week, recorded: Week, household: Household) {
  require is_redrawn_from(redrawn, recorded)
  claim redrawn.roof(household).is_no_worse_than(recorded.roof(household))

  lists_compare(redrawn, recorded, household)
  roof.hurrying_never_hurts(
    redrawn.roof(household),
    recorded.roof(household),
    purchases_of(household, redrawn.index, redrawn.moves),
    purchases_of(household, recorded.index, recorded.moves),
  )
}

pub proof fn gifts_compare(redrawn: Week, recorded: Week, favor: Favor) {
  require is_redrawn_from(redrawn, recorded)
  claim if recorded.awning(favor) is some(was) {
    redrawn.awning(favor) is some(now) and now.notch.depth(:bread) >= was.notch.depth(:bread)
  }

  was = recorded.awning(favor) else return
  (old_roof, new_roof) = (recorded.roof(favor.giver), redrawn.roof(favor.giver))
  roofs_compare(redrawn, recorded, favor.giver)
  if favor.bought < old_roof.reach() {
    listed_is_found(redrawn, favor.giver, was.notch.purchase)
    notch = new_roof.notch_for(:favor(favor)) else return
    roof.paid_under_roof(new_roof, notch)
  } else if old_roof.notches.find(was.notch) is some(i) {
    no_gift_is_lost(redrawn, favor.giver, new_roof.notches[i], favor)
  }
}

proof fn first_list_is_short(household: Household, moves: Moves) {
  spec loaves = purchases_of(household, 0, moves).sum(purchase => purchase.loaves)
  claim (loaves + 6) * records.friday_prices[0] <= records.wage(household, 0)
}

// Everyone's first wage buys six loaves more than they want.
pub proof fn first_week_is_easy(week: Week, household: Household) {
  require week.index == 0

  spec bread = week.roof(household).friday.bread
  claim bread.wage - bread.spent >= 6 * slices_per_loaf

  prove is_roof_of(week.roof(household), household, 0, week.moves)
  first_list_is_short(household, week.moves)
  roof.spends_no_more_than_listed(week.roof(household), purchases_of(household, 0, week.moves))
}
