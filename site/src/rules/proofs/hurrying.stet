// Why hurrying never hurts. Split both roofs at the hour where the longer one ends. In front of
// that they want the same goods, and the redrawn one gets them all for a bill that's no higher.
// Behind it they make the same purchases in the same order, so it keeps its lead until Friday.
part of roof

spec fn has_same_start(a: Roof, b: Roof) -> Bool {
  a.prices == b.prices and a.payday.notes.wage == b.payday.notes.wage
}

// Its first `count` notches have cost the redrawn roof no more, and have bought it no less.
spec fn leads(redrawn: Roof, unmoved: Roof, count: Int) -> Bool {
  0 <= count <= unmoved.notches.size
    and redrawn.notches.size == unmoved.notches.size
    and bill(bought(redrawn.notches[..count]), redrawn.prices)
      <= bill(bought(unmoved.notches[..count]), unmoved.prices)
    and redrawn.notches[..count].sum(notch => notch.depth(:bread))
      >= unmoved.notches[..count].sum(notch => notch.depth(:bread))
}

spec fn agree_from(a: Roof, b: Roof, from: Int) -> Bool {
  0 <= from
    and a.notches.size == b.notches.size
    and every i in from..a.notches.size { a.notches[i].purchase == b.notches[i].purchase }
}

spec fn front(purchases: [Purchase], hour: Int) -> [Purchase] {
  purchases.filter(purchase => purchase.hour <= hour)
}

spec fn slices_in(purchases: [Purchase]) -> Int {
  purchases.sum(purchase => purchase.loaves * slices_per_loaf)
}

proof fn hurried_fronts(sooner: [Purchase], later: [Purchase], prices: Prices, hour: Int) {
  require is_hurried(sooner, later, hour + 1)
  claim front(sooner, hour).size == front(later, hour).size
  claim slices_in(front(sooner, hour)) == slices_in(front(later, hour))
  claim due_by(sooner, prices, hour) <= due_by(later, prices, hour)

  if sooner.size > 0 { hurried_fronts(sooner[1..], later[1..], prices, hour) }
}

spec fn saving_at(sooner: [Purchase], later: [Purchase], prices: Prices, at: Int) -> Int {
  if not (0 <= at < sooner.size and at < later.size) { return 0 }
  later[at].loaves * (prices.at(later[at].hour) - prices.at(sooner[at].hour))
}

pub spec fn moves_only(sooner: [Purchase], later: [Purchase], at: Int) -> Bool {
  sooner.size == later.size
    and every i in 0..sooner.size { i == at or sooner[i].hour == later[i].hour }
}

// The bill falls by what one purchase saves, and by more only if others have moved too.
proof fn saving_is_kept(sooner: [Purchase], later: [Purchase], prices: Prices, hour: Int, at: Int) {
  require is_hurried(sooner, later, hour + 1)

  spec fall = due_by(later, prices, hour) - due_by(sooner, prices, hour)
  claim fall >= saving_at(sooner, later, prices, at)
  claim if moves_only(sooner, later, at) { fall == saving_at(sooner, later, prices, at) }

  if sooner.size > 0 {
    saving_is_kept(sooner[1..], later[1..], prices, hour, at - 1)
  }
}

pub proof fn due_in_any_order(roof: Roof, purchases: [Purchase], hour: Int) {
  require roof.is_cut_by(purchases)
  claim roof.due_at(hour) == due_by(purchases, roof.prices, hour)

  made_by(roof, hour)
  front_in_any_order(roof, purchases, hour)
}

pub proof fn due_falls(
  redrawn: Roof,
  unmoved: Roof,
  sooner: [Purchase],
  later: [Purchase],
  hour: Hour,
  at: Int,
) {
  require has_same_start(redrawn, unmoved) and is_hurried(sooner, later, hour + 1)
  require redrawn.is_cut_by(sooner) and unmoved.is_cut_by(later)

  spec fall = unmoved.due_at(hour) - redrawn.due_at(hour)
  claim fall >= saving_at(sooner, later, unmoved.prices, at)
  claim if moves_only(sooner, later, at) { fall == saving_at(sooner, later, unmoved.prices, at) }

  saving_is_kept(sooner, later, unmoved.prices, hour, at)

  // A roof sorts its purchases by the hour, which doesn't change what's due.
  due_in_any_order(redrawn, sooner, hour)
  due_in_any_order(unmoved, later, hour)
}

proof fn front_in_any_order(roof: Roof, purchases: [Purchase], hour: Int) {
  require roof.is_cut_by(purchases)

  spec made = bought(roof.notches[..count_by(roof, hour)])
  claim roof.notches.size == purchases.size and count_by(roof, hour) == front(purchases, hour).size
  claim slices_in(made) == slices_in(front(purchases, hour))
  claim bill(made, roof.prices) == due_by(purchases, roof.prices, hour)
  claim roof.notes_at(hour) == max(0, roof.payday.notes.wage - bill(made, roof.prices))

  made_by(roof, hour)
  permutation_filter(bought(roof.notches), purchases, purchase => purchase.hour <= hour)
  prove is_permutation(bought(roof.notches), purchases)
}

proof fn front_is_paid(roof: Roof, count: Int) {
  require 0 <= count <= roof.notches.size
  require every i in 0..count { roof.notches[i].purchase.hour < roof.reach() }
  claim roof.notches[..count].sum(notch => notch.depth(:bread))
    == slices_in(bought(roof.notches[..count]))

  prove every notch in roof.notches[..count] {
    notch.depth(:bread) == notch.purchase.loaves * slices_per_loaf
  } by {
    paid_under_roof(roof, notch)
  }
}

proof fn buys_no_more_than_wanted(notches: [Notch]) {
  claim notches.sum(notch => notch.depth(:bread)) <= slices_in(bought(notches))

  if notches.size > 0 { buys_no_more_than_wanted(notches[1..]) }
}

proof fn fronts_compare(redrawn: Roof, unmoved: Roof, sooner: [Purchase], later: [Purchase]) {
  require has_same_start(redrawn, unmoved)
  require is_hurried(sooner, later, max(unmoved.reach(), redrawn.reach()))
  require redrawn.is_cut_by(sooner) and unmoved.is_cut_by(later)

  spec hour = max(unmoved.reach(), redrawn.reach()) - 1
  claim count_by(redrawn, hour) == count_by(unmoved, hour)
  claim redrawn.reach() >= unmoved.reach()
  claim leads(redrawn, unmoved, count_by(unmoved, hour))

  hurried_fronts(sooner, later, unmoved.prices, hour)
  front_in_any_order(redrawn, sooner, hour)
  front_in_any_order(unmoved, later, hour)

  // The redrawn front is paid in full, and the unmoved one can't do better than that.
  buys_no_more_than_wanted(unmoved.notches[..count_by(unmoved, hour)])
  front_is_paid(redrawn, count_by(redrawn, hour))
}

spec fn comes_first(purchases: [Purchase], a: Purchase, b: Purchase) -> Bool {
  a.hour < b.hour or (a.hour == b.hour and (purchases.find(a) else 0) < (purchases.find(b) else 0))
}

proof fn tie_keeps_order(
  sooner: [Purchase],
  later: [Purchase],
  hour: Int,
  a: Purchase,
  b: Purchase,
) {
  require is_hurried(sooner, later, hour + 1) and later.all_distinct(purchase => purchase)
  require hour < a.hour <= b.hour and (a.hour < b.hour or appears_before(sooner, a, b))
  claim comes_first(later, a, b)
}

// What's behind an hour is what `later` has there, in its one stable order.
proof fn back_is_sorted(roof: Roof, sooner: [Purchase], later: [Purchase], hour: Int) {
  require roof.is_cut_by(sooner)
  require is_hurried(sooner, later, hour + 1) and later.all_distinct(purchase => purchase)

  spec back = bought(roof.notches)[count_by(roof, hour)..]
  claim back.strictly_sorted((a, b) => comes_first(later, a, b))
  claim every purchase in back { later.has(purchase) and purchase.hour > hour }
  claim every purchase in later { purchase.hour <= hour or back.has(purchase) }

  made = bought(roof.notches)
  count = count_by(roof, hour)
  prove is_permutation(made, sooner)
  prove every j in count..made.size {
    every i in count..j { comes_first(later, made[i], made[j]) }
  } by {
    tie_keeps_order(sooner, later, hour, made[i], made[j])
  }

  prove every purchase in back { sooner.has(purchase) and purchase.hour > hour }
}

proof fn backs_agree(
  redrawn: Roof,
  unmoved: Roof,
  sooner: [Purchase],
  later: [Purchase],
  hour: Int,
) {
  require redrawn.is_cut_by(sooner) and unmoved.is_cut_by(later)
  require is_hurried(sooner, later, hour + 1) and later.all_distinct(purchase => purchase)
  require count_by(redrawn, hour) == count_by(unmoved, hour)
  claim agree_from(redrawn, unmoved, count_by(unmoved, hour))

  count = count_by(unmoved, hour)
  back_is_sorted(redrawn, sooner, later, hour)
  back_is_sorted(unmoved, later, later, hour)
  same_members_sorted(
    bought(redrawn.notches)[count..],
    bought(unmoved.notches)[count..],
    (a, b) => comes_first(later, a, b),
  )
}

proof fn more_notes_buy_no_less(rich: Purse, poor: Purse) {
  require rich.price == poor.price and rich.notes.saved >= poor.notes.saved
  claim rich.bread.saved >= poor.bread.saved
}

proof fn lead_buys_no_less(redrawn: Roof, unmoved: Roof, at: Int) {
  require has_same_start(redrawn, unmoved) and leads(redrawn, unmoved, at)
  require at < unmoved.notches.size and redrawn.notches[at].purchase == unmoved.notches[at].purchase
  claim redrawn.notches[at].depth(:bread) >= unmoved.notches[at].depth(:bread)
  claim leads(redrawn, unmoved, at + 1)

  more_notes_buy_no_less(redrawn.notches[at].before, unmoved.notches[at].before)
  bill_grows(redrawn.notches, redrawn.prices, at, at + 1)
  bill_grows(unmoved.notches, unmoved.prices, at, at + 1)
}

proof fn lead_is_kept(redrawn: Roof, unmoved: Roof, from: Int, to: Int) {
  require has_same_start(redrawn, unmoved) and from <= to <= unmoved.notches.size
  require leads(redrawn, unmoved, from) and agree_from(redrawn, unmoved, from)
  claim leads(redrawn, unmoved, to)

  if from < to {
    lead_is_kept(redrawn, unmoved, from, to - 1)
    lead_buys_no_less(redrawn, unmoved, to - 1)
  }
}

proof fn lead_on_friday(redrawn: Roof, unmoved: Roof) {
  require has_same_start(redrawn, unmoved) and leads(redrawn, unmoved, unmoved.notches.size)
  claim redrawn.friday.notes.saved >= unmoved.friday.notes.saved
  claim redrawn.friday.bread.spent >= unmoved.friday.bread.spent
  claim redrawn.friday.bread.spoiled <= unmoved.friday.bread.spoiled

  more_notes_buy_no_less(redrawn.friday, unmoved.friday)
}
