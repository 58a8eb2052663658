// Lemmas that read a roof by the hour, where its own claims go by the notch.
part of roof

spec fn count_by(roof: Roof, hour: Int) -> Int {
  claim 0 <= result <= roof.notches.size
  claim every i, notch in roof.notches { (i < result) == (notch.purchase.hour <= hour) }

  roof.notches.find_where(notch => notch.purchase.hour > hour) else roof.notches.size
}

proof fn filter_keeps_front<T: Exact>(items: [T], count: Int, test: fn(T) -> Bool) {
  require 0 <= count <= items.size
  require every i, item in items { (i < count) == test(item) }
  claim identical(items.filter(test), items[..count])
}

// The purchases that are made by an hour are the first few.
proof fn made_by(roof: Roof, hour: Int) {
  spec made = roof.notches[..count_by(roof, hour)]
  claim roof.notches.filter(notch => notch.purchase.hour <= hour) == made
  claim bought(roof.notches).filter(purchase => purchase.hour <= hour) == bought(made)

  filter_keeps_front(roof.notches, count_by(roof, hour), notch => notch.purchase.hour <= hour)
  filter_keeps_front(bought(roof.notches), count_by(roof, hour), purchase => purchase.hour <= hour)
}

proof fn bill_grows(notches: [Notch], prices: Prices, at: Int, count: Int) {
  require 0 <= at < count <= notches.size

  spec purchase = notches[at].purchase
  spec with_it = bill(bought(notches[..at]), prices) + purchase.loaves * prices.at(purchase.hour)
  claim with_it == bill(bought(notches[..at + 1]), prices)
  claim with_it <= bill(bought(notches[..count]), prices)

  if at + 1 < count { bill_grows(notches, prices, at, count - 1) }
}

proof fn latest_purse(roof: Roof, hour: Int) {
  spec count = count_by(roof, hour)
  spec latest = if count == 0 { roof.payday } else { roof.notches[count - 1].after }
  claim latest.notes.saved == roof.notes_at(hour)
  claim latest.bread.spent
    == roof.notches.filter(notch => notch.purchase.hour <= hour).sum(notch => notch.depth(:bread))

  made_by(roof, hour)
  if count > 0 {
    bill_grows(roof.notches, roof.prices, count - 1, count)
    prove roof.notches[..count] == roof.notches[..count - 1] + [roof.notches[count - 1]]
  }
}

// There was a wage, and no purchase up to that hour took its last note.
spec fn outlasts(roof: Roof, hour: Int) -> Bool {
  roof.payday.notes.saved > 0
    and every notch in roof.notches { notch.purchase.hour > hour or notch.after.notes.saved > 0 }
}

proof fn notes_last(roof: Roof, hour: Int) {
  claim (roof.notes_at(hour) > 0) == outlasts(roof, hour)

  made_by(roof, hour)
  latest_purse(roof, hour)
  count = count_by(roof, hour)
  prove roof.payday.notes.saved == roof.payday.notes.wage
  prove due_by(bought(roof.notches), roof.prices, hour) >= 0
  prove every i in 0..count { roof.notches[i].after.notes.saved >= roof.notes_at(hour) } by {
    bill_grows(roof.notches, roof.prices, i, count)
  }
}

// Whatever is bought before the roof ends is paid in full.
pub proof fn paid_under_roof(roof: Roof, notch: Notch) {
  require roof.notches.has(notch) and notch.purchase.hour < roof.reach()
  claim notch.before.notes.saved > notch.purchase.loaves * notch.before.price
  claim notch.depth(:bread) == notch.purchase.loaves * slices_per_loaf

  notes_last(roof, notch.purchase.hour)
}

pub proof fn spends_no_more_than_listed(roof: Roof, purchases: [Purchase]) {
  require roof.is_cut_by(purchases)

  spec loaves = purchases.sum(purchase => purchase.loaves)
  claim roof.friday.bread.spent <= loaves * slices_per_loaf

  prove bought(roof.notches).sum(purchase => purchase.loaves) == loaves
}
