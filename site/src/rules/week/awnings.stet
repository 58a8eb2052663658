// The awnings that gifts become, and which of them has the credit for each hour.
part of week

// A loaf's worth of help keeps the rain off a table for this long.
const hours_per_loaf = 4

// An awning has no size of its own. It's the very piece that was cut from the giver's roof.
pub type Awning { pub readonly gift: Gift, pub readonly brought: Hour, pub readonly notch: Notch }
  claim @notch.purchase.purpose == :gift(@gift)
  claim @notch.purchase.hour == @gift.bought() <= @brought
  claim if @gift is :recorded(favor) {
    @notch.purchase.loaves == favor.loaves and @brought == favor.brought
  }

// From the hour that it's brought, it lasts for as many whole hours as its bread pays for, at four
// hours for every ten slices.
pub spec fn Awning.is_up_at(self, hour: Int) -> Bool {
  @brought <= hour and (hour + 1 - @brought) * 10 <= @notch.depth(:bread) * 4
}

pub fn Awning.until(self) -> Hour {
  claim every hour in 0..hours_per_week { (@brought <= hour < result) == @is_up_at(hour) }

  min(@brought + @notch.depth(:bread) * hours_per_loaf / slices_per_loaf, hours_per_week)
}

pub fn Awning.middle(self) -> Hour { (@brought + @until()) / 2 }

fn Week.hour_brought(self, gift: Gift) -> Hour? {
  claim every offer in @offers {
    if gift == :penciled(offer.pair) { result == offer.brought }
  }

  match gift {
    :recorded(favor) => favor.brought
    :penciled(pair) => (try @offer(pair)).brought
  }
}

// The awning that a gift became, unless it wasn't made or its giver had nothing left.
pub fn Week.awning(self, gift: Gift) -> Awning? {
  // Every gift is a notch in the roof of a household other than the one that it shelters.
  claim if result is some(awning) {
    awning.gift == gift
      and gift.giver() != gift.receiver()
      and awning.notch.purchase.purpose == :gift(gift)
      and @roof(gift.giver()).notches.has(awning.notch)
  }

  // Nobody is sheltered by more than the giver spent.
  claim if result is some(awning) {
    0 < awning.notch.depth(:bread) <= @roof(gift.giver()).friday.bread.spent
  }

  // A gift that was paid for arrives.
  claim if @roof(gift.giver()).notch_for(:gift(gift)) is some(notch) {
    (result is none) == (notch.depth(:bread) == 0)
  }

  // It's the gift in the records, and it comes out of the wage that its giver was paid.
  claim if result is some(awning) {
    is_listed(awning.notch.purchase, gift.giver(), @index, @offers, @moves)
      and awning.notch.before.notes.wage == records.wage(gift.giver(), @index)
  }

  notch = try @roof(gift.giver()).notch_for(:gift(gift))
  if notch.depth(:bread) == 0 { return none }
  proof notch_is_listed(self, gift.giver(), notch)
  Awning { gift, brought: try @hour_brought(gift), notch }
}

// The loaves that the records or the reader have down for a gift, or 0 if it isn't made this week.
pub spec fn Week.loaves_promised(self, gift: Gift) -> Amount {
  match gift {
    :recorded(favor) => if records.is_done_in(favor, @index) { favor.loaves } else { 0 }
    :penciled(pair) => @offer(pair)?.loaves else 0
  }
}

// The gift is a notch in its giver's roof, for all of its loaves at that hour's price. Its awning
// goes up when it's brought, and lasts four hours a loaf.
pub spec fn Week.keeps_promise(self, gift: Gift) -> Bool {
  (loaves, roof) = (@loaves_promised(gift), @roof(gift.giver()))
  @awning(gift) is some(awning)
    and roof.notches.has(awning.notch)
    and awning.notch.depth(:bread) == loaves * slices_per_loaf
    and awning.notch.depth(:banknotes) == loaves * roof.prices.at(gift.bought())
    and @hour_brought(gift) == awning.brought
    and every hour: Int {
      awning.is_up_at(hour) == (0 <= hour - awning.brought < 4 * loaves)
    }
}

// Whatever any roof loses to a gift is that gift's awning, so none goes astray.
pub proof fn no_gift_is_lost(week: Week, household: Household, notch: Notch, gift: Gift) {
  require week.roof(household).notches.has(notch)
  require notch.purchase.purpose == :gift(gift) and notch.depth(:bread) > 0
  claim household == gift.giver()
  claim week.awning(gift) is some(awning) and awning.notch == notch

  notch_is_listed(week, household, notch)
  notch_is_found(week, household, notch)
}

// Where gifts overlap, the recorded ones come first, and then the penciled ones, oldest first.
pub spec fn Week.turn(self, gift: Gift) -> Int {
  match gift {
    :recorded(favor) => Int(favor)
    :penciled(pair) =>
      Favor.all.size + (@offers.find_where(it => it.pair == pair) else @offers.size)
  }
}

// Every favor, whether or not it was done this week, and then the penciled gifts.
fn Week.gifts(self) -> List<Gift> {
  claim every turn, gift in result { @turn(gift) == turn }
  claim every gift: Gift {
    if @hour_brought(gift) is not none { result.has(gift) }
  }

  Favor.all.map(favor => Gift.recorded(favor)) + @offers.map(offer => Gift.penciled(offer.pair))
}

pub fn Week.awnings(self) -> List<Awning> {
  claim every awning in result { @awning(awning.gift) == awning }
  claim every gift: Gift {
    if @awning(gift) is some(awning) { result.has(awning) }
  }

  // They're in the order of their turns, so no gift is counted twice.
  claim every later in 0..result.size {
    every earlier in 0..later { @turn(result[earlier].gift) < @turn(result[later].gift) }
  }

  gifts = @gifts()
  var awnings = List<Awning>()
  for turn, gift in gifts {
    invariant every awning in awnings {
      @awning(awning.gift) == awning and @turn(awning.gift) < turn
    }

    invariant every done in gifts[..turn] {
      if @awning(done) is some(awning) { awnings.has(awning) }
    }

    if @awning(gift) is some(awning) { awnings.push(awning) }
  }

  awnings
}

pub fn Week.awnings_over(self, household: Household) -> List<Awning> {
  claim every awning in result {
    awning.gift.receiver() == household and @awning(awning.gift) == awning
  }

  claim every gift: Gift {
    if gift.receiver() == household and @awning(gift) is some(awning) { result.has(awning) }
  }

  claim every later in 0..result.size {
    every earlier in 0..later { @turn(result[earlier].gift) < @turn(result[later].gift) }
  }

  @awnings().filter(awning => awning.gift.receiver() == household)
}

pub spec fn Week.shelters(self, gift: Gift, household: Household, hour: Int) -> Bool {
  gift.receiver() == household and @awning(gift) is some(awning) and awning.is_up_at(hour)
}

// A gift has the credit for an hour that neither the roof nor a gift with an earlier turn covers.
pub spec fn Week.is_credited(self, gift: Gift, household: Household, hour: Int) -> Bool {
  @roof(household).notes_at(hour) == 0 and @shelters(gift, household, hour) and every other: Gift {
    if @shelters(other, household, hour) { @turn(gift) <= @turn(other) }
  }
}

// No hour is credited to two gifts, or to a gift and the roof.
pub proof fn no_hour_is_credited_twice(
  week: Week,
  a: Gift,
  b: Gift,
  household: Household,
  hour: Int,
) {
  claim if week.is_credited(a, household, hour) { week.roof(household).notes_at(hour) == 0 }
  claim if week.is_credited(a, household, hour) and week.is_credited(b, household, hour) { a == b }
}

// A recorded gift has the credit for all of its hours beyond the roof, whatever is penciled.
pub proof fn favor_keeps_its_credit(week: Week, favor: Favor, hour: Int) {
  require week.shelters(:recorded(favor), favor.receiver, hour)
  claim week.is_credited(:recorded(favor), favor.receiver, hour)
    == (week.roof(favor.receiver).notes_at(hour) == 0)

  prove every other: Favor {
    if week.shelters(:recorded(other), favor.receiver, hour) { other == favor }
  } by {
    favors_are_apart(week.index, favor, other, hour)
  }
}

// It rains on a household just when it has no money left, and nobody's gift is over it.
pub spec fn Week.is_wet(self, household: Household, hour: Int) -> Bool {
  @roof(household).notes_at(hour) == 0 and every gift: Gift { not @shelters(gift, household, hour) }
}

// What's over a household's table.
pub type Cover = roof | awning(Gift) | rain

// What's over the household in each hour of the week.
pub fn Week.covers(self, household: Household) -> List<Cover> {
  claim result.size == hours_per_week
  claim every hour, cover in result { (cover is :roof) == (@roof(household).notes_at(hour) > 0) }
  claim every hour, cover in result { (cover is :rain) == @is_wet(household, hour) }
  claim every hour, cover in result {
    if cover is :awning(gift) { @is_credited(gift, household, hour) }
  }

  reach = @roof(household).reach()
  awnings = @awnings_over(household)
  List.filled_by(hours_per_week, hour => {
    if hour < reach { return Cover.roof }
    awning = awnings.first_where(it => it.brought <= hour < it.until()) else return Cover.rain
    prove every other in awnings {
      if other.is_up_at(hour) { @turn(awning.gift) <= @turn(other.gift) }
    }

    Cover.awning(awning.gift)
  })
}

// How many hours a household is wet for.
pub fn Week.wet_hours(self, household: Household) -> Int {
  claim result == range_list(0, hours_per_week).count(hour => @is_wet(household, hour))

  @covers(household).count(cover => cover is :rain)
}

pub fn Week.first_wet_hour(self, household: Household) -> Arrival? {
  claim if result is some(first) { @is_wet(household, first) }
  claim every hour in 0..(result else hours_per_week) { not @is_wet(household, hour) }

  try @covers(household).find(:rain)
}

// An awning's hours: those that it has the credit for, those under its receiver's roof, and those
// under other awnings.
pub data Hours { covered: Int, roofed: Int, shared: Int }

pub fn Week.hours_of(self, awning: Awning) -> Hours {
  spec hours = range_list(awning.brought, awning.until())
  spec receiver = awning.gift.receiver()
  claim result.covered == hours.count(hour => @is_credited(awning.gift, receiver, hour))
  claim result.roofed == hours.count(hour => @roof(receiver).notes_at(hour) > 0)
  claim result.shared >= 0 and result.covered + result.roofed + result.shared == hours.size

  covers = @covers(awning.gift.receiver())[awning.brought..awning.until()]
  prove every i, cover in covers {
    (cover == :awning(awning.gift)) == @is_credited(awning.gift, receiver, awning.brought + i)
  } by {
    // An hour that's another gift's can't be this one's too.
    if cover is :awning(other) {
      no_hour_is_credited_twice(self, awning.gift, other, receiver, awning.brought + i)
    }
  }

  covered = covers.count(cover => cover == :awning(awning.gift))
  roofed = covers.count(cover => cover is :roof)
  Hours { covered, roofed, shared: covers.size - covered - roofed }
}
