// A roof is one household's wage, followed from one payday toward the next.
import ../town/errands { Errand }
import ../town/favors { Favor }
import ./calendar { Hour, hours_per_week }
import ./prices { Prices }
import ./purse { Purse }
import ./tally { Amount, Unit }

// Only the Brandls' shopping is itemized. A neighbor's is a day's housekeeping at a time.
pub type Purpose = errand(Errand) | favor(Favor) | housekeeping

pub data Purchase { purpose: Purpose, hour: Hour, loaves: Amount }

// A purchase as it turned out, with the purse on either side of it.
pub type Notch {
  pub readonly purchase: Purchase,
  pub readonly before: Purse,
  pub readonly after: Purse,
}
  claim @after == @before.after_buying(@purchase.loaves)

// How much the purchase took out of the roof.
pub fn Notch.depth(self, unit: Unit) -> Amount {
  @before.tally(unit).saved - @after.tally(unit).saved
}

pub fn Notch.is_paid_in_full(self) -> Bool {
  @before.notes.saved >= @purchase.loaves * @before.price
}

// The notes that it would take to pay for all of the purchases, each at its own hour's price.
pub spec fn bill(purchases: [Purchase], prices: Prices) -> Int {
  purchases.sum(purchase => purchase.loaves * prices.at(purchase.hour))
}

pub type Roof {
  pub readonly prices: Prices,
  pub readonly payday: Purse,
  pub readonly notches: List<Notch>,
  // The purse on the next payday, before any more comes in.
  pub readonly friday: Purse,
}
  // It's one wage all week.
  claim every notch in @notches { has_same_wage(notch.after, @payday) }
  claim has_same_wage(@friday, @payday)
  // All that's spent is in a notch, and every notch is counted as spent.
  claim @friday.bread.spent == @notches.sum(notch => notch.depth(:bread))
  claim @friday.notes.spent == @notches.sum(notch => notch.depth(:banknotes))

spec fn has_same_wage(a: Purse, b: Purse) -> Bool {
  a.notes.wage == b.notes.wage and a.bread.wage == b.bread.wage
}

pub fn Roof.new(wage: Amount, prices: Prices, purchases: [Purchase]) -> Roof {
  claim result.payday == Purse(wage, prices.at(0))
  claim result.friday.price == prices.at(hours_per_week)
  claim result.friday.notes.saved == max(0, wage - bill(purchases, prices))
  claim is_permutation(result.notches.map(notch => notch.purchase), purchases)

  payday = Purse(wage, prices.at(0))
  in_order = purchases.sorted_by(purchase => purchase.hour)
  var purse = payday, notches = List<Notch>()
  for done, purchase in in_order {
    invariant purse.notes.saved == max(0, wage - bill(in_order[..done], prices))
    invariant notches.map(notch => notch.purchase) == in_order[..done]

    before = purse.at_price(prices.at(purchase.hour))
    purse = before.after_buying(purchase.loaves)
    notches.push(Notch { purchase, before, after: purse })
  }

  Roof { prices, payday, notches, friday: purse.at_price(prices.at(hours_per_week)) }
}

// The purse at that hour's price, once that hour's purchases have been made.
pub fn Roof.purse_at(self, hour: Hour) -> Purse {
  claim has_same_wage(result, @payday) and result.price == @prices.at(hour)

  latest = @notches.last_where(notch => notch.purchase.hour <= hour)
  (latest?.after else @payday).at_price(@prices.at(hour))
}

// The hour at which the last note goes, or the next payday if it never does.
pub fn Roof.reach(self) -> Hour {
  if @payday.notes.saved == 0 { return 0 }
  last = @notches.first_where(notch => notch.after.notes.saved == 0) else return hours_per_week
  last.purchase.hour
}

pub fn Roof.notch_for(self, purpose: Purpose) -> Notch? {
  @notches.first_where(notch => notch.purchase.purpose == purpose)
}

spec fn is_no_later(sooner: [Purchase], later: [Purchase]) -> Bool {
  sooner.size == later.size and every i in 0..sooner.size {
    sooner[i].loaves == later[i].loaves and sooner[i].hour <= later[i].hour
  }
}

proof fn sooner_costs_no_more(prices: Prices, sooner: [Purchase], later: [Purchase]) {
  require is_no_later(sooner, later)
  claim bill(sooner, prices) <= bill(later, prices)

  if sooner.size > 0 { sooner_costs_no_more(prices, sooner[1..], later[1..]) }
}

// Buying the same things earlier never leaves a household with less money on Friday.
pub proof fn sooner_leaves_no_less(
  wage: Amount,
  prices: Prices,
  sooner: [Purchase],
  later: [Purchase],
) {
  require is_no_later(sooner, later)
  claim Roof(wage, prices, sooner).friday.notes.saved
    >= Roof(wage, prices, later).friday.notes.saved

  sooner_costs_no_more(prices, sooner, later)
}
