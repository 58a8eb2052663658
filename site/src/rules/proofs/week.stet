// Lemmas that find a listed purchase's notch, and carry a roof's rules over to a week.
part of week

proof fn whole_in_any_order(
  a: [Purchase],
  b: [Purchase],
  household: Household,
  week: WeekIndex,
  offers: [Offer],
  moves: Moves,
) {
  require is_permutation(a, b) and is_whole_list(b, household, week, offers, moves)
  claim is_whole_list(a, household, week, offers, moves)
}

pub proof fn notch_is_listed(week: Week, household: Household, notch: Notch) {
  require week.roof(household).notches.has(notch)
  claim is_listed(notch.purchase, household, week.index, week.offers, week.moves)
  claim notch.before.notes.wage == records.wage(household, week.index)

  purchases = bought(week.roof(household).notches)
  prove is_whole_list(purchases, household, week.index, week.offers, week.moves)
}

// An errand or a gift has only one notch.
pub proof fn notch_is_found(week: Week, household: Household, notch: Notch) {
  require week.roof(household).notches.has(notch) and notch.purchase.purpose is not :housekeeping
  claim week.roof(household).notch_for(notch.purchase.purpose) == notch

  notches = week.roof(household).notches
  prove is_whole_list(bought(notches), household, week.index, week.offers, week.moves)
  notch_is_listed(week, household, notch)
  prove every other in notches {
    if other.purchase.purpose == notch.purchase.purpose { other.purchase == notch.purchase }
  } by {
    notch_is_listed(week, household, other)
  }
}

// Each of the Brandls' errands has its notch.
pub proof fn errand_is_found(week: Week, errand: Errand) {
  claim week.roof(:brandl).notch_for(:errand(errand)) is some(notch)
    and week.roof(:brandl).notches.has(notch)
    and notch.purchase.hour == (week.moves.get(errand) else errand.hour_in(week.index))
    and notch.purchase.loaves == errand.loaves

  hour = week.moves.get(errand) else errand.hour_in(week.index)
  listed_is_found(week, :brandl, Purchase { purpose: :errand(errand), hour, loaves: errand.loaves })
}

pub proof fn listed_is_found(week: Week, household: Household, purchase: Purchase) {
  require is_listed(purchase, household, week.index, week.offers, week.moves)
    and purchase.purpose is not :housekeeping
  claim week.roof(household).notch_for(purchase.purpose) is some(notch)
    and week.roof(household).notches.has(notch)
    and notch.purchase == purchase

  notches = week.roof(household).notches
  prove bought(notches).has(purchase)
  if notches.first_where(it => it.purchase == purchase) is some(notch) {
    notch_is_found(week, household, notch)
  }
}

// The same week, with some of the moves that it allows.
pub spec fn is_redrawn_from(redrawn: Week, unmoved: Week) -> Bool {
  redrawn.index == unmoved.index
    and redrawn.offers == unmoved.offers
    and unmoved.moves.is_empty()
    and every errand, hour in redrawn.moves { unmoved.allows_move(errand, hour) }
}

// The same week with some errands run earlier, whether or not it allows that.
spec fn is_sooner(redrawn: Week, unmoved: Week) -> Bool {
  redrawn.index == unmoved.index
    and redrawn.offers == unmoved.offers
    and unmoved.moves.is_empty()
    and every errand, hour in redrawn.moves { hour < errand.hour_in(unmoved.index) }
}

spec fn are_moves_before(week: Week, end: Int) -> Bool {
  every errand, _ in week.moves { errand.hour_in(week.index) < end }
}

proof fn lists_compare(redrawn: Week, unmoved: Week, household: Household, end: Int) {
  require is_sooner(redrawn, unmoved)
  require household != :brandl or are_moves_before(redrawn, end)

  spec sooner = purchases_of(household, redrawn.index, redrawn.offers, redrawn.moves)
  spec later = purchases_of(household, unmoved.index, unmoved.offers, unmoved.moves)
  claim roof.is_hurried(sooner, later, end)
  claim later.all_distinct(purchase => purchase)

  prove is_whole_list(later, household, unmoved.index, unmoved.offers, unmoved.moves)
}

proof fn errand_has_its_place(week: Week, errand: Errand) {
  spec purchases = purchases_of(:brandl, week.index, week.offers, week.moves)
  claim Int(errand) < purchases.size and purchases[Int(errand)].loaves == errand.loaves
  claim purchases[Int(errand)].hour == (week.moves.get(errand) else errand.hour_in(week.index))
}

proof fn others_stay(redrawn: Week, unmoved: Week, errand: Errand) {
  require is_sooner(redrawn, unmoved)

  spec sooner = purchases_of(:brandl, redrawn.index, redrawn.offers, redrawn.moves)
  spec later = purchases_of(:brandl, unmoved.index, unmoved.offers, unmoved.moves)
  claim if redrawn.moves_only(errand) { roof.moves_only(sooner, later, Int(errand)) }
}

proof fn move_cuts_due(redrawn: Week, unmoved: Week, errand: Errand, hour: Hour, end: Hour) {
  require is_sooner(redrawn, unmoved) and redrawn.moves.get(errand) == hour
  require errand.hour_in(unmoved.index) == end and are_moves_before(redrawn, end + 1)

  spec was = unmoved.roof(:brandl)
  spec saving = errand.loaves * (was.prices.at(end) - was.prices.at(hour))
  spec fall = was.due_at(end) - redrawn.roof(:brandl).due_at(end)
  claim fall >= saving
  claim if redrawn.moves_only(errand) { fall == saving }

  lists_compare(redrawn, unmoved, :brandl, end + 1)
  errand_has_its_place(redrawn, errand)
  errand_has_its_place(unmoved, errand)
  others_stay(redrawn, unmoved, errand)
  roof.due_falls(
    redrawn.roof(:brandl),
    unmoved.roof(:brandl),
    purchases_of(:brandl, redrawn.index, redrawn.offers, redrawn.moves),
    purchases_of(:brandl, unmoved.index, unmoved.offers, unmoved.moves),
    end,
    Int(errand),
  )
}

// An allowed move carries the roof past the errand that ended it, whatever else is moved.
proof fn end_is_passed(redrawn: Week, unmoved: Week, errand: Errand, hour: Hour) {
  require is_sooner(redrawn, unmoved) and redrawn.moves.get(errand) == hour
  require errand.hour_in(unmoved.index) == unmoved.roof(:brandl).reach()
  require are_moves_before(redrawn, unmoved.roof(:brandl).reach() + 1)

  spec end = unmoved.roof(:brandl).reach()
  claim if unmoved.allows_move(errand, hour) { redrawn.roof(:brandl).reach() > end }
  claim if redrawn.moves_only(errand) and redrawn.roof(:brandl).reach() > end {
    unmoved.allows_move(errand, hour)
  }

  move_cuts_due(redrawn, unmoved, errand, hour, end)
}

proof fn moves_are_outlasted(redrawn: Week, unmoved: Week) {
  require is_redrawn_from(redrawn, unmoved)

  spec end = max(unmoved.roof(:brandl).reach(), redrawn.roof(:brandl).reach())
  claim are_moves_before(redrawn, end)

  prove every errand, hour in redrawn.moves { errand.hour_in(redrawn.index) < end } by {
    if errand.hour_in(unmoved.index) == unmoved.roof(:brandl).reach() {
      end_is_passed(redrawn, unmoved, errand, hour)
    }
  }
}

pub proof fn roofs_compare(redrawn: Week, unmoved: Week, household: Household) {
  require is_redrawn_from(redrawn, unmoved)
  claim redrawn.roof(household).is_no_worse_than(unmoved.roof(household))

  end = max(unmoved.roof(household).reach(), redrawn.roof(household).reach())
  moves_are_outlasted(redrawn, unmoved)
  lists_compare(redrawn, unmoved, household, end)
  roof.hurrying_never_hurts(
    redrawn.roof(household),
    unmoved.roof(household),
    purchases_of(household, redrawn.index, redrawn.offers, redrawn.moves),
    purchases_of(household, unmoved.index, unmoved.offers, unmoved.moves),
  )
}

pub proof fn gifts_compare(redrawn: Week, unmoved: Week, gift: Gift) {
  require is_redrawn_from(redrawn, unmoved)
  claim if unmoved.awning(gift) is some(was) {
    redrawn.awning(gift) is some(now) and now.notch.depth(:bread) >= was.notch.depth(:bread)
  }

  was = unmoved.awning(gift) else return
  (old_roof, new_roof) = (unmoved.roof(gift.giver()), redrawn.roof(gift.giver()))
  roofs_compare(redrawn, unmoved, gift.giver())
  if gift.bought() < new_roof.reach() {
    listed_is_found(redrawn, gift.giver(), was.notch.purchase)
    notch = new_roof.notch_for(:gift(gift)) else return
    roof.paid_under_roof(new_roof, notch)
  } else if old_roof.notches.find(was.notch) is some(i) {
    no_gift_is_lost(redrawn, gift.giver(), new_roof.notches[i], gift)
  }
}

pub proof fn leftovers_need_a_wage(week: Week, household: Household) {
  require week.roof(household).friday.notes.saved > 0
  claim records.wage(household, week.index)
    > weekly_loaves(household) * records.friday_prices[week.index]

  purchases = purchases_of(household, week.index, week.offers, week.moves)
  prove purchases.sum(purchase => purchase.loaves) >= weekly_loaves(household)
  roof.leftovers_need_a_wage(week.roof(household), purchases)
}

pub proof fn opens_as_recorded(week: Week, household: Household) {
  spec payday = week.roof(household).payday
  claim week.roof(household).prices == records.prices(week.index)
  claim payday.price == records.friday_prices[week.index]
  claim payday.notes.wage == records.wage(household, week.index)
  claim payday.bread.wage == payday.notes.wage * slices_per_loaf / payday.price
}

spec fn is_due_up(favor: Favor, week: WeekIndex, hour: Int) -> Bool {
  records.is_done_in(favor, week) and favor.brought <= hour < favor.brought + 4 * favor.loaves
}

// In the town's records, no two favors are over one table at once.
proof fn favors_are_apart(week: WeekIndex, a: Favor, b: Favor, hour: Int) {
  claim if a.receiver == b.receiver and is_due_up(a, week, hour) and is_due_up(b, week, hour) {
    a == b
  }
}
