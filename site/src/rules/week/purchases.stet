// What each household buys in a week: its shopping, its favors and its penciled gifts.
part of week

// The neighbors shop on the evening of payday, and then each morning from Sunday.
const housekeeping_hours: List<Hour> = [6, 45, 69, 93, 117, 141, 153]

// Whether the town's records, with these gifts and moves, have the household make this purchase.
pub spec fn is_listed(
  purchase: Purchase,
  household: Household,
  week: WeekIndex,
  offers: [Offer],
  moves: Moves,
) -> Bool {
  match purchase.purpose {
    :errand(errand) => household == :brandl
      and purchase.hour == (moves.get(errand) else errand.hour_in(week))
      and purchase.loaves == errand.loaves
    :gift(:recorded(favor)) => is_favor(purchase, favor, household, week)
    :gift(:penciled(pair)) => is_offered(purchase, pair, household, offers)
    :housekeeping => household != :brandl
      and housekeeping_hours.has(purchase.hour)
      and purchase.loaves == household.daily_loaves
  }
}

spec fn is_favor(purchase: Purchase, favor: Favor, giver: Household, week: WeekIndex) -> Bool {
  giver == favor.giver
    and records.is_done_in(favor, week)
    and purchase.hour == favor.bought
    and purchase.loaves == favor.loaves
}

spec fn is_offered(purchase: Purchase, pair: Pair, giver: Household, offers: [Offer]) -> Bool {
  giver == pair.giver
    and purchase.hour == 0
    and offers.any(offer => offer.pair == pair and offer.loaves == purchase.loaves)
}

// Everything that's listed is paid for just once, and nothing else is.
spec fn is_whole_list(
  purchases: [Purchase],
  household: Household,
  week: WeekIndex,
  offers: [Offer],
  moves: Moves,
) -> Bool {
  opaque

  purchases.all_distinct(purchase => purchase) and every purchase: Purchase {
    purchases.has(purchase) == is_listed(purchase, household, week, offers, moves)
  }
}

fn purchases_of(
  household: Household,
  week: WeekIndex,
  offers: [Offer],
  moves: Moves,
) -> List<Purchase> {
  proved require offers.all_distinct(offer => offer.pair)
  claim is_whole_list(result, household, week, offers, moves)

  shopping(household, week, moves) + favors_from(household, week) + offers_from(household, offers)
}

pub spec fn weekly_loaves(household: Household) -> Int {
  if household == :brandl {
    Errand.all.sum(errand => errand.loaves)
  } else {
    7 * household.daily_loaves
  }
}

fn shopping(household: Household, week: WeekIndex, moves: Moves) -> List<Purchase> {
  claim result.sum(purchase => purchase.loaves) == weekly_loaves(household)
  claim result.all_distinct(purchase => purchase)
  claim every purchase: Purchase {
    result.has(purchase)
      == (purchase.purpose is not :gift(_) and is_listed(purchase, household, week, [], moves))
  }

  if household == :brandl {
    Errand.all.map(errand => Purchase {
      purpose: :errand(errand),
      hour: moves.get(errand) else errand.hour_in(week),
      loaves: errand.loaves,
    })
  } else {
    housekeeping_hours.map(hour => Purchase {
      purpose: :housekeeping,
      hour,
      loaves: household.daily_loaves,
    })
  }
}

fn favors_from(giver: Household, week: WeekIndex) -> List<Purchase> {
  claim result.all_distinct(purchase => purchase)
  claim every purchase: Purchase {
    result.has(purchase)
      == (purchase.purpose is :gift(:recorded(favor)) and is_favor(purchase, favor, giver, week))
  }

  Favor.all
    .filter(favor => favor.giver == giver and records.is_done_in(favor, week))
    .map(favor => Purchase {
      purpose: :gift(:recorded(favor)),
      hour: favor.bought,
      loaves: favor.loaves,
    })
}

fn offers_from(giver: Household, offers: [Offer]) -> List<Purchase> {
  claim if offers.all_distinct(offer => offer.pair) { result.all_distinct(purchase => purchase) }
  claim every purchase: Purchase {
    result.has(purchase)
      == (purchase.purpose is :gift(:penciled(pair)) and is_offered(purchase, pair, giver, offers))
  }

  offers
    .filter(offer => offer.pair.giver == giver)
    .map(offer => Purchase { purpose: :gift(:penciled(offer.pair)), hour: 0, loaves: offer.loaves })
}

fn last_gift_hour(giver: Household, week: WeekIndex) -> Hour {
  claim every favor: Favor {
    if favor.giver == giver and records.is_done_in(favor, week) { favor.bought <= result }
  }

  claim result == 0 or any favor: Favor {
    favor.giver == giver and records.is_done_in(favor, week) and favor.bought == result
  }

  favors_from(giver, week).map(purchase => purchase.hour).max() else 0
}

// The notes that a household has left once the last of its gifts is paid for, or less than none.
pub spec fn Week.spare(self, giver: Household) -> Int {
  @roof(giver).payday.notes.wage - @roof(giver).due_at(last_gift_hour(giver, @index))
}

pub fn Week.spare_notes(self, giver: Household) -> Int {
  claim result == @spare(giver)

  -@roof(giver).shortfall(last_gift_hour(giver, @index))
}
