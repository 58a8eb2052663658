// One week in the lane, which is a roof for each household. The parts in week/ say what cuts those
// roofs, what can be moved, and what's over a table once its roof has ended.
import ../town/errands { Errand }
import ../town/favors { Favor }
import ../town/households { Household }
import ../town/records
import ./calendar { Hour, WeekIndex, hours_per_week }
import ./gift { Arrival, Gift, Offer, Pair }
import ./prices { Prices }
import ./purse { slices_per_loaf }
import ./tally { Amount }
import ./roof { Notch, Purchase, Roof, bought }

part week/awnings
part week/moves
part week/purchases
part proofs/giving
part proofs/week

const household_count = Household.all.size

// A pair has one penciled gift at most, and there are no more pairs than this.
const most_offers = household_count * household_count

pub type Week {
  pub readonly index: WeekIndex,
  // The penciled gifts, oldest first.
  pub readonly offers: List<Offer>,
  pub readonly moves: Moves,
  roofs: List<Roof>,
}
  claim @offers.all_distinct(offer => offer.pair)
  // Without some bound, a proof couldn't be sure that a household's purchases fit in a list.
  claim @offers.size <= most_offers
  claim @roofs.size == household_count
  // Each roof is its own household's wage, spent on its own purchases at this week's prices.
  claim every household: Household {
    is_roof_of(@roofs[Int(household)], household, @index, @offers, @moves)
  }

spec fn is_roof_of(
  roof: Roof,
  household: Household,
  week: WeekIndex,
  offers: [Offer],
  moves: Moves,
) -> Bool {
  opaque

  roof.payday.notes.wage == records.wage(household, week)
    and are_prices_of(roof.prices, week)
    and roof.is_cut_by(purchases_of(household, week, offers, moves))
    and is_whole_list(bought(roof.notches), household, week, offers, moves)
}

spec fn are_prices_of(prices: Prices, week: WeekIndex) -> Bool {
  prices == records.prices(week)
    and prices.at(0) == records.friday_prices[week]
    and prices.at(hours_per_week) == records.friday_prices[week + 1]
}

pub fn Week.new(index: WeekIndex, offers: List<Offer> = [], moves: Moves = Map()) -> Week {
  proved require offers.all_distinct(offer => offer.pair)
  claim result.index == index and result.offers == offers and identical(result.moves, moves)

  proof pigeonhole_in_range(offers, offer => number_of(offer.pair), 0, most_offers)
  prices = records.prices(index)
  roofs = Household.all.map(household => roof_of(household, index, offers, moves, prices))
  Week { index, offers, moves, roofs }
}

// Each pair has its own number, below `most_offers`.
spec fn number_of(pair: Pair) -> Int { Int(pair.giver) * household_count + Int(pair.receiver) }

fn roof_of(
  household: Household,
  week: WeekIndex,
  offers: [Offer],
  moves: Moves,
  prices: Prices,
) -> Roof {
  proved require are_prices_of(prices, week) and offers.all_distinct(offer => offer.pair)
  claim is_roof_of(result, household, week, offers, moves)

  purchases = purchases_of(household, week, offers, moves)
  roof = Roof(records.wage(household, week), prices, purchases)
  proof whole_in_any_order(bought(roof.notches), purchases, household, week, offers, moves)
  roof
}

// Whether the reader has redrawn it, by a move or a penciled gift.
pub fn Week.is_changed(self) -> Bool { not @moves.is_empty() or not @offers.is_empty() }

pub fn Week.offer(self, pair: Pair) -> Offer? {
  claim every offer: Offer {
    (result == offer) == (offer.pair == pair and @offers.has(offer))
  }

  @offers.first_where(offer => offer.pair == pair)
}

pub fn Week.roof(self, household: Household) -> read Roof {
  claim is_roof_of(result, household, @index, @offers, @moves)

  @roofs[Int(household)]
}
