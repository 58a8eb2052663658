// One week in the lane: each household's roof, and the awnings that are cut from them.
import ../town/errands { Errand }
import ../town/favors { Favor }
import ../town/households { Household }
import ../town/records
import ./calendar { Hour, WeekIndex, hours_per_week }
import ./gift { Arrival, Gift, Offer, Pair }
import ./prices { Prices }
import ./purse { slices_per_loaf }
import ./tally { Amount }
import ./roof { Notch, Purchase, Roof, bought }

part proofs/giving
part proofs/week

// A loaf's worth of help keeps the rain off a table for this long.
const hours_per_loaf = 4

// The neighbors shop on the evening of payday, and then each morning from Sunday.
const housekeeping_hours: List<Hour> = [6, 45, 69, 93, 117, 141, 153]

// An awning has no size of its own. It's the very piece that was cut from the giver's roof.
pub type Awning { pub readonly gift: Gift, brought: Hour, pub readonly notch: Notch }
  claim @notch.purchase.purpose == :gift(@gift)
  claim @notch.purchase.hour == @gift.bought() <= @brought
  claim if @gift is :recorded(favor) {
    @notch.purchase.loaves == favor.loaves and @brought == favor.brought
  }

// From the hour that it's brought, it lasts for as many whole hours as its bread pays for, at four
// hours for every ten slices.
pub spec fn Awning.is_up_at(self, hour: Int) -> Bool {
  @brought <= hour and (hour + 1 - @brought) * 10 <= @notch.depth(:bread) * 4
}

pub fn Awning.from(self) -> Hour { @brought }

pub fn Awning.until(self) -> Hour {
  claim every hour in 0..hours_per_week { (@from() <= hour < result) == @is_up_at(hour) }

  min(@from() + @notch.depth(:bread) * hours_per_loaf / slices_per_loaf, hours_per_week)
}

pub fn Awning.middle(self) -> Hour { (@from() + @until()) / 2 }

// What's over a household's table.
pub type Cover = roof | awning(Gift) | rain

// A new hour for any of the Brandls' errands that's run earlier than it was.
pub type Moves = Map<Errand, Hour>

pub type Week {
  pub readonly index: WeekIndex,
  // The penciled gifts, oldest first.
  pub readonly offers: List<Offer>,
  pub readonly moves: Moves,
  roofs: List<Roof>,
}
  claim @offers.all_distinct(offer => offer.pair)
  claim @offers.size <= Household.all.size * Household.all.size
  claim @roofs.size == Household.all.size
  // Each roof is its own household's wage, spent on its own purchases at this week's prices.
  claim every household: Household {
    is_roof_of(@roofs[Int(household)], household, @index, @offers, @moves)
  }

spec fn is_roof_of(
  roof: Roof,
  household: Household,
  week: WeekIndex,
  offers: [Offer],
  moves: Moves,
) -> Bool {
  opaque

  roof.payday.notes.wage == records.wage(household, week)
    and are_prices_of(roof.prices, week)
    and roof.is_cut_by(purchases_of(household, week, offers, moves))
    and is_whole_list(bought(roof.notches), household, week, offers, moves)
}

spec fn are_prices_of(prices: Prices, week: WeekIndex) -> Bool {
  prices == records.prices(week)
    and prices.at(0) == records.friday_prices[week]
    and prices.at(hours_per_week) == records.friday_prices[week + 1]
}

pub fn Week.new(index: WeekIndex, offers: List<Offer> = [], moves: Moves = Map()) -> Week {
  proved require offers.all_distinct(offer => offer.pair)
  claim result.index == index and result.offers == offers and identical(result.moves, moves)

  proof pigeonhole_in_range(offers, it => Int(it.pair.giver) * 6 + Int(it.pair.receiver), 0, 36)
  prices = records.prices(index)
  roofs = Household.all.map(household => roof_of(household, index, offers, moves, prices))
  Week { index, offers, moves, roofs }
}

fn roof_of(
  household: Household,
  week: WeekIndex,
  offers: [Offer],
  moves: Moves,
  prices: Prices,
) -> Roof {
  proved require are_prices_of(prices, week) and offers.all_distinct(offer => offer.pair)
  claim is_roof_of(result, household, week, offers, moves)

  purchases = purchases_of(household, week, offers, moves)
  roof = Roof(records.wage(household, week), prices, purchases)
  proof whole_in_any_order(bought(roof.notches), purchases, household, week, offers, moves)
  roof
}

// Whether the town's records, with these gifts and moves, have the household make this purchase.
pub spec fn is_listed(
  purchase: Purchase,
  household: Household,
  week: WeekIndex,
  offers: [Offer],
  moves: Moves,
) -> Bool {
  match purchase.purpose {
    :errand(errand) => household == :brandl
      and purchase.hour == (moves.get(errand) else errand.hour_in(week))
      and purchase.loaves == errand.loaves
    :gift(:recorded(favor)) => is_favor(purchase, favor, household, week)
    :gift(:penciled(pair)) => is_offered(purchase, pair, household, offers)
    :housekeeping => household != :brandl
      and housekeeping_hours.has(purchase.hour)
      and purchase.loaves == household.daily_loaves
  }
}

spec fn is_favor(purchase: Purchase, favor: Favor, giver: Household, week: WeekIndex) -> Bool {
  giver == favor.giver
    and records.is_done_in(favor, week)
    and purchase.hour == favor.bought
    and purchase.loaves == favor.loaves
}

spec fn is_offered(purchase: Purchase, pair: Pair, giver: Household, offers: [Offer]) -> Bool {
  giver == pair.giver
    and purchase.hour == 0
    and offers.any(offer => offer.pair == pair and offer.loaves == purchase.loaves)
}

// Everything that's listed is paid for just once, and nothing else is.
spec fn is_whole_list(
  purchases: [Purchase],
  household: Household,
  week: WeekIndex,
  offers: [Offer],
  moves: Moves,
) -> Bool {
  opaque

  purchases.all_distinct(purchase => purchase) and every purchase: Purchase {
    purchases.has(purchase) == is_listed(purchase, household, week, offers, moves)
  }
}

fn purchases_of(
  household: Household,
  week: WeekIndex,
  offers: [Offer],
  moves: Moves,
) -> List<Purchase> {
  proved require offers.all_distinct(offer => offer.pair)
  claim is_whole_list(result, household, week, offers, moves)

  shopping(household, week, moves) + favors_from(household, week) + offers_from(household, offers)
}

pub spec fn weekly_loaves(household: Household) -> Int {
  if household == :brandl {
    Errand.all.sum(errand => errand.loaves)
  } else {
    7 * household.daily_loaves
  }
}

fn shopping(household: Household, week: WeekIndex, moves: Moves) -> List<Purchase> {
  claim result.sum(purchase => purchase.loaves) == weekly_loaves(household)
  claim result.all_distinct(purchase => purchase)
  claim every purchase: Purchase {
    result.has(purchase)
      == (purchase.purpose is not :gift(_) and is_listed(purchase, household, week, [], moves))
  }

  if household == :brandl {
    Errand.all.map(errand => Purchase {
      purpose: :errand(errand),
      hour: moves.get(errand) else errand.hour_in(week),
      loaves: errand.loaves,
    })
  } else {
    housekeeping_hours.map(hour => Purchase {
      purpose: :housekeeping,
      hour,
      loaves: household.daily_loaves,
    })
  }
}

fn favors_from(giver: Household, week: WeekIndex) -> List<Purchase> {
  claim result.all_distinct(purchase => purchase)
  claim every purchase: Purchase {
    result.has(purchase)
      == (purchase.purpose is :gift(:recorded(favor)) and is_favor(purchase, favor, giver, week))
  }

  Favor.all
    .filter(favor => favor.giver == giver and records.is_done_in(favor, week))
    .map(favor => Purchase {
      purpose: :gift(:recorded(favor)),
      hour: favor.bought,
      loaves: favor.loaves,
    })
}

fn offers_from(giver: Household, offers: [Offer]) -> List<Purchase> {
  claim if offers.all_distinct(offer => offer.pair) { result.all_distinct(purchase => purchase) }
  claim every purchase: Purchase {
    result.has(purchase)
      == (purchase.purpose is :gift(:penciled(pair)) and is_offered(purchase, pair, giver, offers))
  }

  offers
    .filter(offer => offer.pair.giver == giver)
    .map(offer => Purchase { purpose: :gift(:penciled(offer.pair)), hour: 0, loaves: offer.loaves })
}

pub fn Week.offer(self, pair: Pair) -> Offer? {
  claim every offer: Offer {
    (result == offer) == (offer.pair == pair and @offers.has(offer))
  }

  @offers.first_where(offer => offer.pair == pair)
}

pub fn Week.roof(self, household: Household) -> read Roof {
  claim is_roof_of(result, household, @index, @offers, @moves)

  @roofs[Int(household)]
}

fn last_gift_hour(giver: Household, week: WeekIndex) -> Hour {
  claim every favor: Favor {
    if favor.giver == giver and records.is_done_in(favor, week) { favor.bought <= result }
  }

  claim result == 0 or any favor: Favor {
    favor.giver == giver and records.is_done_in(favor, week) and favor.bought == result
  }

  favors_from(giver, week).map(purchase => purchase.hour).max() else 0
}

// The notes that a household has left once the last of its gifts is paid for, or less than none.
pub spec fn Week.spare(self, giver: Household) -> Int {
  @roof(giver).payday.notes.wage - @roof(giver).due_at(last_gift_hour(giver, @index))
}

pub fn Week.spare_notes(self, giver: Household) -> Int {
  claim result == @spare(giver)

  -@roof(giver).shortfall(last_gift_hour(giver, @index))
}

// An errand that's run under the roof can move to any earlier hour. The one that ends the roof has
// to save more than the wage lacked, or it would only empty the purse sooner.
pub spec fn Week.allows_move(self, errand: Errand, hour: Hour) -> Bool {
  spec recorded = errand.hour_in(@index)
  claim if @roof(:brandl).notes_at(recorded) > 0 { result == (hour < recorded) }

  // Nothing moves later, and nothing that's wanted after the money has gone moves at all.
  claim if result {
    hour < recorded and @roof(:brandl).notes_at(recorded - 1) > 0
  }

  (roof, was) = (@roof(:brandl), errand.hour_in(@index))
  if hour >= was or was > roof.reach() { return false }
  saving = errand.loaves * (roof.prices.at(was) - roof.prices.at(hour))
  was < roof.reach() or saving > roof.due_at(was) - roof.payday.notes.wage
}

spec fn Week.moves_only(self, errand: Errand) -> Bool {
  every other, _ in @moves { other == errand }
}

// The errand that ends the roof can move to just those hours at which, moved alone, it makes the
// roof last longer.
pub proof fn last_errand_moves_if_it_helps(alone: Week, unmoved: Week, errand: Errand, hour: Hour) {
  require alone.index == unmoved.index and alone.offers == unmoved.offers
  require unmoved.moves.is_empty()
  require alone.moves_only(errand) and alone.moves.get(errand) == hour
  require hour < errand.hour_in(unmoved.index)
  require errand.hour_in(unmoved.index) == unmoved.roof(:brandl).reach()
  claim unmoved.allows_move(errand, hour)
    == (alone.roof(:brandl).reach() > unmoved.roof(:brandl).reach())

  end_is_passed(alone, unmoved, errand, hour)
}

fn Week.hour_brought(self, gift: Gift) -> Hour? {
  claim every offer in @offers {
    if gift == :penciled(offer.pair) { result == offer.brought }
  }

  match gift {
    :recorded(favor) => favor.brought
    :penciled(pair) => (try @offer(pair)).brought
  }
}

// The awning that a gift became, unless it wasn't made or its giver had nothing left.
pub fn Week.awning(self, gift: Gift) -> Awning? {
  // Every gift is a notch in the roof of a household other than the one that it shelters.
  claim if result is some(awning) {
    awning.gift == gift
      and gift.giver() != gift.receiver()
      and awning.notch.purchase.purpose == :gift(gift)
      and @roof(gift.giver()).notches.has(awning.notch)
  }

  // Nobody is sheltered by more than the giver spent.
  claim if result is some(awning) {
    0 < awning.notch.depth(:bread) <= @roof(gift.giver()).friday.bread.spent
  }

  // A gift that was paid for arrives.
  claim if @roof(gift.giver()).notch_for(:gift(gift)) is some(notch) {
    (result is none) == (notch.depth(:bread) == 0)
  }

  // It's the gift in the records, and it comes out of the wage that its giver was paid.
  claim if result is some(awning) {
    is_listed(awning.notch.purchase, gift.giver(), @index, @offers, @moves)
      and awning.notch.before.notes.wage == records.wage(gift.giver(), @index)
  }

  notch = try @roof(gift.giver()).notch_for(:gift(gift))
  if notch.depth(:bread) == 0 { return none }
  proof notch_is_listed(self, gift.giver(), notch)
  Awning { gift, brought: try @hour_brought(gift), notch }
}

// The loaves that the records or the reader have down for a gift, or 0 if it isn't made this week.
pub spec fn Week.loaves_promised(self, gift: Gift) -> Amount {
  match gift {
    :recorded(favor) => if records.is_done_in(favor, @index) { favor.loaves } else { 0 }
    :penciled(pair) => @offer(pair)?.loaves else 0
  }
}

// The gift is a notch in its giver's roof, for all of its loaves at that hour's price. Its awning
// goes up when it's brought, and lasts four hours a loaf.
pub spec fn Week.keeps_promise(self, gift: Gift) -> Bool {
  (loaves, roof) = (@loaves_promised(gift), @roof(gift.giver()))
  @awning(gift) is some(awning)
    and roof.notches.has(awning.notch)
    and awning.notch.depth(:bread) == loaves * slices_per_loaf
    and awning.notch.depth(:banknotes) == loaves * roof.prices.at(gift.bought())
    and @hour_brought(gift) == awning.from()
    and every hour: Int {
      awning.is_up_at(hour) == (0 <= hour - awning.from() < 4 * loaves)
    }
}

// Whatever any roof loses to a gift is that gift's awning, so none goes astray.
pub proof fn no_gift_is_lost(week: Week, household: Household, notch: Notch, gift: Gift) {
  require week.roof(household).notches.has(notch)
  require notch.purchase.purpose == :gift(gift) and notch.depth(:bread) > 0
  claim household == gift.giver()
  claim week.awning(gift) is some(awning) and awning.notch == notch

  notch_is_listed(week, household, notch)
  notch_is_found(week, household, notch)
}

// Where gifts overlap, the recorded ones come first, and then the penciled ones, oldest first.
pub spec fn Week.turn(self, gift: Gift) -> Int {
  match gift {
    :recorded(favor) => Int(favor)
    :penciled(pair) =>
      Favor.all.size + (@offers.find_where(it => it.pair == pair) else @offers.size)
  }
}

// Every favor, whether or not it was done this week, and then the penciled gifts.
fn Week.gifts(self) -> List<Gift> {
  claim every turn, gift in result { @turn(gift) == turn }
  claim every gift: Gift {
    if @hour_brought(gift) is not none { result.has(gift) }
  }

  Favor.all.map(favor => Gift.recorded(favor)) + @offers.map(offer => Gift.penciled(offer.pair))
}

pub fn Week.awnings(self) -> List<Awning> {
  claim every awning in result { @awning(awning.gift) == awning }
  claim every gift: Gift {
    if @awning(gift) is some(awning) { result.has(awning) }
  }

  // They're in the order of their turns, so no gift is counted twice.
  claim every later in 0..result.size {
    every earlier in 0..later { @turn(result[earlier].gift) < @turn(result[later].gift) }
  }

  gifts = @gifts()
  var awnings = List<Awning>()
  for turn, gift in gifts {
    invariant every awning in awnings {
      @awning(awning.gift) == awning and @turn(awning.gift) < turn
    }

    invariant every done in gifts[..turn] {
      if @awning(done) is some(awning) { awnings.has(awning) }
    }

    if @awning(gift) is some(awning) { awnings.push(awning) }
  }

  awnings
}

pub fn Week.awnings_over(self, household: Household) -> List<Awning> {
  claim every awning in result {
    awning.gift.receiver() == household and @awning(awning.gift) == awning
  }

  claim every gift: Gift {
    if gift.receiver() == household and @awning(gift) is some(awning) { result.has(awning) }
  }

  claim every later in 0..result.size {
    every earlier in 0..later { @turn(result[earlier].gift) < @turn(result[later].gift) }
  }

  @awnings().filter(awning => awning.gift.receiver() == household)
}

pub spec fn Week.shelters(self, gift: Gift, household: Household, hour: Int) -> Bool {
  gift.receiver() == household and @awning(gift) is some(awning) and awning.is_up_at(hour)
}

// A gift has the credit for an hour that neither the roof nor a gift with an earlier turn covers.
pub spec fn Week.is_credited(self, gift: Gift, household: Household, hour: Int) -> Bool {
  @roof(household).notes_at(hour) == 0 and @shelters(gift, household, hour) and every other: Gift {
    if @shelters(other, household, hour) { @turn(gift) <= @turn(other) }
  }
}

// No hour is credited to two gifts, or to a gift and the roof.
pub proof fn no_hour_is_credited_twice(
  week: Week,
  a: Gift,
  b: Gift,
  household: Household,
  hour: Int,
) {
  claim if week.is_credited(a, household, hour) { week.roof(household).notes_at(hour) == 0 }
  claim if week.is_credited(a, household, hour) and week.is_credited(b, household, hour) { a == b }
}

// A recorded gift has the credit for all of its hours beyond the roof, whatever is penciled.
pub proof fn favor_keeps_its_credit(week: Week, favor: Favor, hour: Int) {
  require week.shelters(:recorded(favor), favor.receiver, hour)
  claim week.is_credited(:recorded(favor), favor.receiver, hour)
    == (week.roof(favor.receiver).notes_at(hour) == 0)

  prove every other: Favor {
    if week.shelters(:recorded(other), favor.receiver, hour) { other == favor }
  } by {
    favors_are_apart(week.index, favor, other, hour)
  }
}

// It rains on a household just when it has no money left, and nobody's gift is over it.
pub spec fn Week.is_wet(self, household: Household, hour: Int) -> Bool {
  @roof(household).notes_at(hour) == 0 and every gift: Gift { not @shelters(gift, household, hour) }
}

// What's over the household in each hour of the week.
pub fn Week.covers(self, household: Household) -> List<Cover> {
  claim result.size == hours_per_week
  claim every hour, cover in result { (cover is :roof) == (@roof(household).notes_at(hour) > 0) }
  claim every hour, cover in result { (cover is :rain) == @is_wet(household, hour) }
  claim every hour, cover in result {
    if cover is :awning(gift) { @is_credited(gift, household, hour) }
  }

  reach = @roof(household).reach()
  awnings = @awnings_over(household)
  List.filled_by(hours_per_week, hour => {
    if hour < reach { return Cover.roof }
    awning = awnings.first_where(it => it.from() <= hour < it.until()) else return Cover.rain
    prove every other in awnings {
      if other.is_up_at(hour) { @turn(awning.gift) <= @turn(other.gift) }
    }

    Cover.awning(awning.gift)
  })
}

// How many hours a household is wet for.
pub fn Week.wet_hours(self, household: Household) -> Int {
  claim result == range_list(0, hours_per_week).count(hour => @is_wet(household, hour))

  @covers(household).count(cover => cover is :rain)
}

pub fn Week.first_wet_hour(self, household: Household) -> Arrival? {
  claim if result is some(first) { @is_wet(household, first) }
  claim every hour in 0..(result else hours_per_week) { not @is_wet(household, hour) }

  try @covers(household).find(:rain)
}

// An awning's hours: those that it has the credit for, those under its receiver's roof, and those
// under other awnings.
pub data Hours { covered: Int, roofed: Int, shared: Int }

pub fn Week.hours_of(self, awning: Awning) -> Hours {
  spec hours = range_list(awning.from(), awning.until())
  spec receiver = awning.gift.receiver()
  claim result.covered == hours.count(hour => @is_credited(awning.gift, receiver, hour))
  claim result.roofed == hours.count(hour => @roof(receiver).notes_at(hour) > 0)
  claim result.shared >= 0 and result.covered + result.roofed + result.shared == hours.size

  covers = @covers(awning.gift.receiver())[awning.from()..awning.until()]
  prove every i, cover in covers {
    (cover == :awning(awning.gift)) == @is_credited(awning.gift, receiver, awning.from() + i)
  } by {
    // An hour that's another gift's can't be this one's too.
    if cover is :awning(other) {
      no_hour_is_credited_twice(self, awning.gift, other, receiver, awning.from() + i)
    }
  }

  covered = covers.count(cover => cover == :awning(awning.gift))
  roofed = covers.count(cover => cover is :roof)
  Hours { covered, roofed, shared: covers.size - covered - roofed }
}
