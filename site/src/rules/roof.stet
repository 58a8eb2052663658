// A roof is one household's wage, followed from one payday toward the next.
import ../town/errands { Errand }
import ./calendar { Hour, hours_per_week }
import ./gift { Gift }
import ./prices { Prices }
import ./purse { Purse, slices_per_loaf }
import ./tally { Amount, Unit }

part proofs/hurrying
part proofs/roof

// Only the Brandls' shopping is itemized. A neighbor's is a day's housekeeping at a time.
pub type Purpose = errand(Errand) | gift(Gift) | housekeeping

pub data Purchase { purpose: Purpose, hour: Hour, loaves: Amount }

// A purchase as it turned out, with the purse on either side of it.
pub type Notch {
  pub readonly purchase: Purchase,
  pub readonly before: Purse,
  pub readonly after: Purse,
}
  claim @after == @before.after_buying(@purchase.loaves)
  // It takes what the goods cost, or all that's left, and spoils nothing.
  claim @after.notes.saved == max(0, @before.notes.saved - @purchase.loaves * @before.price)
  claim @after.bread.saved == max(0, @before.bread.saved - @purchase.loaves * slices_per_loaf)
  claim @after.price == @before.price and @after.bread.spoiled == @before.bread.spoiled
  claim has_same_wage(@after, @before)

// How much the purchase took out of the roof.
pub fn Notch.depth(self, unit: Unit) -> Amount {
  claim result == match unit {
    :bread => min(@purchase.loaves * slices_per_loaf, @before.bread.saved)
    :banknotes => min(@purchase.loaves * @before.price, @before.notes.saved)
  }

  @before.tally(unit).saved - @after.tally(unit).saved
}

// The notes that the whole purchase costs, whether or not the purse had them.
pub fn Notch.cost(self) -> Amount { @purchase.loaves * @before.price }

pub fn Notch.is_paid_in_full(self) -> Bool { @before.notes.saved >= @cost() }

// The notes that it would take to pay for all of the purchases, each at its own hour's price.
pub spec fn bill(purchases: [Purchase], prices: Prices) -> Int {
  claim result >= 0

  purchases.sum(purchase => purchase.loaves * prices.at(purchase.hour))
}

// The part of that bill which has fallen due by the end of an hour.
pub spec fn due_by(purchases: [Purchase], prices: Prices, hour: Int) -> Int {
  bill(purchases.filter(purchase => purchase.hour <= hour), prices)
}

pub type Roof {
  pub readonly prices: Prices,
  pub readonly payday: Purse,
  pub readonly notches: List<Notch>,
  // The purse on the next payday, before any more comes in.
  pub readonly friday: Purse,
}
  // The week opens with the whole wage, and each purse is counted at its own hour's price.
  claim @payday.notes.spent == 0 and @payday.bread.saved == @payday.bread.wage
  claim @payday.price == @prices.at(0) and @friday.price == @prices.at(hours_per_week)
  claim every notch in @notches { notch.before.price == @prices.at(notch.purchase.hour) }
  // The notches are in the order of their hours.
  claim every later in 0..@notches.size {
    every earlier in 0..later {
      @notches[earlier].purchase.hour <= @notches[later].purchase.hour
    }
  }
  // Each purchase is made with what the earlier ones left, and Friday has the rest.
  claim every i, notch in @notches { is_left_by(notch.before, @notches[..i], @prices) }
  claim is_left_by(@friday, @notches, @prices)
  // It's one wage all week.
  claim every notch in @notches { has_same_wage(notch.after, @payday) }
  claim has_same_wage(@friday, @payday)
  // All that's spent is in a notch, and every notch is counted as spent.
  claim @friday.bread.spent == @notches.sum(notch => notch.depth(:bread))
  claim @friday.notes.spent == @notches.sum(notch => notch.depth(:banknotes))

pub spec fn bought(notches: [Notch]) -> [Purchase] { notches.map(notch => notch.purchase) }

pub spec fn Roof.due_at(self, hour: Int) -> Int { due_by(bought(@notches), @prices, hour) }

// The notes that are left at the end of an hour.
pub spec fn Roof.notes_at(self, hour: Int) -> Int { max(0, @payday.notes.wage - @due_at(hour)) }

// The purse has paid for just these notches.
spec fn is_left_by(purse: Purse, notches: [Notch], prices: Prices) -> Bool {
  purse.notes.saved == max(0, purse.notes.wage - bill(bought(notches), prices))
    and purse.bread.spent == notches.sum(notch => notch.depth(:bread))
}

spec fn has_same_wage(a: Purse, b: Purse) -> Bool {
  a.notes.wage == b.notes.wage and a.bread.wage == b.bread.wage
}

// The roof has a notch for each of these purchases, and those of one hour keep their order.
pub spec fn Roof.is_cut_by(self, purchases: [Purchase]) -> Bool {
  opaque

  made = bought(@notches)
  is_permutation(made, purchases) and every later in 0..made.size {
    every earlier in 0..later {
      made[earlier].hour < made[later].hour or appears_before(purchases, made[earlier], made[later])
    }
  }
}

pub fn Roof.new(wage: Amount, prices: Prices, purchases: [Purchase]) -> Roof {
  claim result.prices == prices and result.payday == Purse(wage, prices.at(0))
  claim result.friday.price == prices.at(hours_per_week)
  claim result.friday.notes.saved == max(0, wage - bill(purchases, prices))
  claim is_permutation(result.notches.map(notch => notch.purchase), purchases)
  claim result.is_cut_by(purchases)

  payday = Purse(wage, prices.at(0))
  in_order = purchases.sorted_by(purchase => purchase.hour)
  var purse = payday, notches = List<Notch>()
  for done, purchase in in_order {
    invariant purse.notes.saved == max(0, wage - bill(in_order[..done], prices))
    invariant notches.map(notch => notch.purchase) == in_order[..done]
    invariant has_same_wage(purse, payday) and is_left_by(purse, notches, prices)

    before = purse.at_price(prices.at(purchase.hour))
    purse = before.after_buying(purchase.loaves)
    notches.push(Notch { purchase, before, after: purse })
  }

  Roof { prices, payday, notches, friday: purse.at_price(prices.at(hours_per_week)) }
}

// The purse at that hour's price, once that hour's purchases have been made.
pub fn Roof.purse_at(self, hour: Hour) -> Purse {
  claim has_same_wage(result, @payday) and result.price == @prices.at(hour)

  // It counts every purchase up to that hour, and none after it.
  claim result.notes.saved == @notes_at(hour)
  claim result.bread.spent
    == @notches.filter(notch => notch.purchase.hour <= hour).sum(notch => notch.depth(:bread))
  claim if hour == hours_per_week { result == @friday }

  proof latest_purse(self, hour)
  latest = @notches.last_where(notch => notch.purchase.hour <= hour)
  (latest?.after else @payday).at_price(@prices.at(hour))
}

// The hour at which the last note goes, or the next payday if it never does.
pub fn Roof.reach(self) -> Hour {
  claim every hour in 0..hours_per_week { (hour < result) == (@notes_at(hour) > 0) }

  prove every hour in 0..hours_per_week { (@notes_at(hour) > 0) == outlasts(self, hour) } by {
    notes_last(self, hour)
  }

  if @payday.notes.saved == 0 { return 0 }
  last = @notches.first_where(notch => notch.after.notes.saved == 0) else return hours_per_week
  last.purchase.hour
}

// How many notes the wage lacks, to pay in full for all that's due by the end of an hour.
pub fn Roof.shortfall(self, hour: Hour) -> Int {
  claim result == @due_at(hour) - @payday.notes.wage

  due = @notches.map(notch => notch.purchase).filter(purchase => purchase.hour <= hour)
  due.sum(purchase => purchase.loaves * @prices.at(purchase.hour)) - @payday.notes.wage
}

pub fn Roof.notch_for(self, purpose: Purpose) -> Notch? {
  @notches.first_where(notch => notch.purchase.purpose == purpose)
}

spec fn is_no_later(sooner: [Purchase], later: [Purchase]) -> Bool {
  sooner.size == later.size and every i in 0..sooner.size {
    sooner[i].loaves == later[i].loaves and sooner[i].hour <= later[i].hour
  }
}

// The same shopping list, but for some purchases before the hour `end` that are made earlier still.
pub spec fn is_hurried(sooner: [Purchase], later: [Purchase], end: Int) -> Bool {
  is_no_later(sooner, later) and every i in 0..sooner.size {
    sooner[i].purpose == later[i].purpose
      and (later[i].hour < end or sooner[i].hour == later[i].hour)
  }
}

// It reaches as far, keeps as many notes, buys as much and spoils no more. Each purchase that it
// doesn't outlast gets at least what it got under the unmoved roof.
pub spec fn Roof.is_no_worse_than(self, unmoved: Roof) -> Bool {
  @reach() >= unmoved.reach()
    and @friday.notes.saved >= unmoved.friday.notes.saved
    and @friday.bread.spent >= unmoved.friday.bread.spent
    and @friday.bread.spoiled <= unmoved.friday.bread.spoiled
    and @notches.size == unmoved.notches.size
    and every i, notch in unmoved.notches {
      if notch.purchase.hour >= @reach() {
        @notches[i].purchase == notch.purchase and @notches[i].depth(:bread) >= notch.depth(:bread)
      }
    }
}

// Hurrying purchases leaves a roof no worse, so long as either roof outlasts their hours in
// `later`.
pub proof fn hurrying_never_hurts(
  redrawn: Roof,
  unmoved: Roof,
  sooner: [Purchase],
  later: [Purchase],
) {
  require has_same_start(redrawn, unmoved)
  require redrawn.is_cut_by(sooner) and unmoved.is_cut_by(later)
  require is_hurried(sooner, later, max(unmoved.reach(), redrawn.reach()))
  require later.all_distinct(purchase => purchase)
  claim redrawn.is_no_worse_than(unmoved)

  last_dry = redrawn.reach() - 1
  count = count_by(unmoved, last_dry)
  fronts_compare(redrawn, unmoved, sooner, later)
  backs_agree(redrawn, unmoved, sooner, later, last_dry)
  lead_is_kept(redrawn, unmoved, count, unmoved.notches.size)
  prove every i in count..unmoved.notches.size {
    redrawn.notches[i].depth(:bread) >= unmoved.notches[i].depth(:bread)
  } by {
    // The redrawn roof still has its lead when it comes to this purchase.
    lead_is_kept(redrawn, unmoved, count, i)
    lead_buys_no_less(redrawn, unmoved, i)
  }

  lead_on_friday(redrawn, unmoved)
}
