// Lemmas that read a roof by the hour, where its own claims go by the notch.
part of roof

spec fn count_by(roof: Roof, hour: Int) -> Int {
  claim 0 <= result <= roof.notches.size
  claim every i, notch in roof.notches { (i < result) == (notch.purchase.hour <= hour) }

  roof.notches.find_where(notch => notch.purchase.hour > hour) else roof.notches.size
}

proof fn filter_keeps_front<T: Exact>(items: [T], count: Int, test: fn(T) -> Bool) {
  require 0 <= count <= items.size
  require every i, item in items { (i < count) == test(item) }
  claim identical(items.filter(test), items[..count])
}

// The purchases that are made by an hour are the first few.
proof fn made_by(roof: Roof, hour: Int) {
  spec made = roof.notches[..count_by(roof, hour)]
  claim roof.notches.filter(notch => notch.purchase.hour <= hour) == made
  claim bought(roof.notches).filter(purchase => purchase.hour <= hour) == bought(made)

  filter_keeps_front(roof.notches, count_by(roof, hour), notch => notch.purchase.hour <= hour)
  filter_keeps_front(bought(roof.notches), count_by(roof, hour), purchase => purchase.hour <= hour)
}

proof fn bill_grows(notches: [Notch], prices: Prices, at: Int, count: Int) {
  require 0 <= at < count <= notches.size

  spec purchase = notches[at].purchase
  spec with_it = bill(bought(notches[..at]), prices) + purchase.loaves * prices.at(purchase.hour)
  claim with_it == bill(bought(notches[..at + 1]), prices)
  claim with_it <= bill(bought(notches[..count]), prices)

  if at + 1 < count { bill_grows(notches, prices, at, count - 1) }
}

proof fn latest_purse(roof: Roof, hour: Int) {
  spec count = count_by(roof, hour)
  spec latest = if count == 0 { roof.payday } else { roof.notches[count - 1].after }
  claim latest.notes.saved == roof.notes_at(hour)
  claim latest.bread.spent
    == roof.notches.filter(notch => notch.purchase.hour <= hour).sum(notch => notch.depth(:bread))

  made_by(roof, hour)
  if count > 0 {
    bill_grows(roof.notches, roof.prices, count - 1, count)
    prove roof.notches[..count] == roof.notches[..count - 1] + [roof.notches[count - 1]]
  }
}

// There was a wage, and no purchase up to that hour took its last note.
spec fn outlasts(roof: Roof, hour: Int) -> Bool {
  roof.payday.notes.saved > 0
    and every notch in roof.notches { notch.purchase.hour > hour or notch.after.notes.saved > 0 }
}

proof fn notes_last(roof: Roof, hour: Int) {
  claim (roof.notes_at(hour) > 0) == outlasts(roof, hour)

  made_by(roof, hour)
  latest_purse(roof, hour)
  count = count_by(roof, hour)
  prove roof.payday.notes.saved == roof.payday.notes.wage
  prove due_by(bought(roof.notches), roof.prices, hour) >= 0
  prove every i in 0..count { roof.notches[i].after.notes.saved >= roof.notes_at(hour) } by {
    bill_grows(roof.notches, roof.prices, i, count)
  }
}

// Whatever is bought before the roof ends is paid in full.
pub proof fn paid_under_roof(roof: Roof, notch: Notch) {
  require roof.notches.has(notch) and notch.purchase.hour < roof.reach()
  claim notch.before.notes.saved > notch.purchase.loaves * notch.before.price
  claim notch.depth(:bread) == notch.purchase.loaves * slices_per_loaf

  notes_last(roof, notch.purchase.hour)
}

// Whatever is bought by an hour is paid in full, if the wage meets all that's due by then.
pub proof fn paid_if_affordable(roof: Roof, notch: Notch, hour: Hour) {
  require roof.notches.has(notch) and notch.purchase.hour <= hour
  require roof.due_at(hour) <= roof.payday.notes.wage
  claim notch.before.notes.saved >= notch.purchase.loaves * notch.before.price
  claim notch.depth(:bread) == notch.purchase.loaves * slices_per_loaf

  made_by(roof, hour)
  at = roof.notches.find(notch) else return
  bill_grows(roof.notches, roof.prices, at, count_by(roof, hour))
}

pub proof fn last_due_is_unpaid(roof: Roof, hour: Hour) {
  require roof.due_at(hour) > roof.payday.notes.wage
  claim roof.notches.last_where(it => it.purchase.hour <= hour) is some(last)
    and (last.purchase.loaves == 0
      or last.before.notes.saved < last.purchase.loaves * last.before.price)
    and every notch in roof.notches {
      notch.purchase.hour > hour or notch.purchase.hour <= last.purchase.hour
    }

  made_by(roof, hour)
  count = count_by(roof, hour)
  prove count > 0
  prove roof.notches.last_where(it => it.purchase.hour <= hour) == roof.notches[count - 1]
  bill_grows(roof.notches, roof.prices, count - 1, count)
}

// What a purchase paid beyond its bread's price on payday, in tenths of a note.
pub spec fn premium(notch: Notch, opening: Int) -> Int {
  notch.depth(:banknotes) * slices_per_loaf - notch.depth(:bread) * opening
}

proof fn premium_is_not_negative(notch: Notch, opening: Int) {
  require 0 < opening <= notch.before.price
  claim premium(notch, opening) >= 0
}

proof fn premiums_add_up(notches: [Notch], opening: Int) {
  require every notch in notches { 0 < opening <= notch.before.price }

  spec total = notches.sum(it => it.depth(:banknotes)) * slices_per_loaf
    - notches.sum(it => it.depth(:bread)) * opening
  claim total >= 0 and every notch in notches { total >= premium(notch, opening) }

  if notches.size > 0 {
    premium_is_not_negative(notches[0], opening)
    premiums_add_up(notches[1..], opening)
  }
}

// Nothing is bought for less than its price on payday.
pub proof fn pays_a_premium(roof: Roof) {
  spec opening = roof.prices.at(0)
  spec total = roof.friday.notes.spent * slices_per_loaf - roof.friday.bread.spent * opening
  claim total >= 0 and every notch in roof.notches { total >= premium(notch, opening) }

  premiums_add_up(roof.notches, roof.prices.at(0))
}

// Notes are only left on Friday if the wage would have bought the whole list on payday.
pub proof fn leftovers_need_a_wage(roof: Roof, purchases: [Purchase]) {
  require roof.is_cut_by(purchases) and roof.friday.notes.saved > 0
  claim roof.payday.notes.wage > purchases.sum(purchase => purchase.loaves) * roof.prices.at(0)

  (made, opening) = (bought(roof.notches), roof.prices.at(0))
  prove made.sum(it => it.loaves) == purchases.sum(it => it.loaves)
  sum_le(made, it => opening * it.loaves, it => it.loaves * roof.prices.at(it.hour))
}
