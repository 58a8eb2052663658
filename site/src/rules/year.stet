// The weeks added together.
import ../town/errands { Errand }
import ../town/favors { Favor }
import ../town/households { Household }
import ../town/records { closing_price }
import ./calendar { WeekIndex, weeks_per_year }
import ./gift { Gift, Offer, Pair }
import ./purse { Purse, slices_per_loaf }
import ./revision { Revision }
import ./tally { Tally, Unit }
import ./week { Week }

part proofs/year

pub type Year { pub readonly revisions: List<Revision> }
  // It has every week, once and in order.
  claim @revisions.size == weeks_per_year
  claim every index, revision in @revisions { revision.unmoved.index == index }
  claim is_steep(@revisions[worst_week].unmoved.index)

const worst_week = 45

// The year's spoiled is only sure not to be negative if prices really did run away. A proof can't
// work out the price at an hour, so this much is checked when a year is made.
fn is_steep(index: WeekIndex) -> Bool {
  records.prices(index).at(24) * 10 >= records.friday_prices[index] * 11
}

pub fn Year.new() -> Year {
  claim every revision in result.revisions { not revision.redrawn.is_changed() }

  if not is_steep(worst_week) { panic("in the worst week, bread rises by a tenth in a day") }
  Year { revisions: List.filled_by(weeks_per_year, index => Revision(index)) }
}

pub fn Year.move(edit self, index: WeekIndex, errand: Errand, hour: Int) {
  claim @differs_only_in(index, old self)
  claim @revisions[index].is_after_move((old self).revisions[index], errand, hour)

  @revisions[index].move(errand, hour)
}

pub fn Year.put_back(edit self, index: WeekIndex) {
  claim @differs_only_in(index, old self) and not @revisions[index].has_moves()
  claim identical(@revisions[index].unmoved, (old self).revisions[index].unmoved)

  @revisions[index].put_back()
}

pub fn Year.pencil(edit self, index: WeekIndex, wanted: Offer) {
  claim @differs_only_in(index, old self)
  claim @revisions[index].is_after_penciling((old self).revisions[index], wanted)

  @revisions[index].pencil(wanted)
}

pub fn Year.rub_out(edit self, index: WeekIndex, pair: Pair) {
  claim @differs_only_in(index, old self)
  claim @revisions[index].is_after_rubbing_out((old self).revisions[index], pair)

  @revisions[index].rub_out(pair)
}

// What was asked for, and whatever the year can no longer tell of the later weeks before that.
pub data Repeat {
  wanted: Offer,
  giver_was_wet: Int,
  receiver_was_wet: Int,
  // For each week of the year, the errands that were sent back to their recorded hours.
  returned: List<List<Errand>>,
}

// Asks for a gift in each week after this one.
pub fn Year.repeat(edit self, index: WeekIndex, wanted: Offer) -> Repeat {
  spec was = (old self).revisions
  claim every i in 0..=index { identical(@revisions[i], was[i]) }
  claim every i in index + 1..weeks_per_year { @revisions[i].is_after_penciling(was[i], wanted) }

  // Every other pair keeps its loaves, its hour and its place, and none gains a gift.
  claim every i in 0..weeks_per_year { @revisions[i].keeps_other_gifts(was[i], wanted.pair) }

  // No week is left with an older gift for the pair, or gives more than was asked.
  claim every i in index + 1..weeks_per_year { @revisions[i].has_at_most(wanted) }

  claim result.wanted == wanted
  claim result.giver_was_wet == (old self).wet_hours_after(index, wanted.pair.giver)
  claim result.receiver_was_wet == (old self).wet_hours_after(index, wanted.pair.receiver)
  claim result.returned.size == weeks_per_year
  claim every i, errands in result.returned {
    every errand: Errand {
      errands.has(errand) == (@revisions[i].hour(errand) != was[i].hour(errand))
    }
  }

  moves = @revisions.map(it => it.redrawn.moves)
  giver_was_wet = @wet_hours_after(index, wanted.pair.giver)
  receiver_was_wet = @wet_hours_after(index, wanted.pair.receiver)
  for later in index + 1..weeks_per_year {
    invariant every i in 0..weeks_per_year {
      if index < i < later {
        @revisions[i].is_after_penciling(was[i], wanted)
          and @revisions[i].keeps_other_gifts(was[i], wanted.pair)
          and @revisions[i].has_at_most(wanted)
      } else {
        identical(@revisions[i], was[i])
      }
    }

    @revisions[later].pencil(wanted)
  }

  returned = List.filled_by(weeks_per_year, i => {
    Errand.all.filter(
      errand => moves[i].has(errand) and not @revisions[i].redrawn.moves.has(errand)
    )
  })

  Repeat { wanted, giver_was_wet, receiver_was_wet, returned }
}

pub fn Year.wet_hours_after(self, index: WeekIndex, household: Household) -> Int {
  claim result == @weeks()[index + 1..].sum(week => week.wet_hours(household))

  @revisions[index + 1..].sum(it => it.redrawn.wet_hours(household))
}

// How many of the later weeks have a gift and what it comes to in them, how many of those have
// fewer loaves than were wanted, and how many other weeks have none.
pub data Copies { weeks: Int, amount: Int, short: Int, missing: Int }

pub fn Year.copies_after(self, index: WeekIndex, wanted: Offer, unit: Unit) -> Copies {
  spec later = @revisions[index + 1..]
  spec given = Gift.penciled(wanted.pair)
  claim result.weeks == later.count(it => it.redrawn.loaves_promised(given) > 0)
  claim result.short == later.count(it => 0 < it.redrawn.loaves_promised(given) < wanted.loaves)
  claim result.weeks + result.missing == later.size

  // That's every loaf that's listed, each at its own payday's price.
  claim result.amount == later.sum(it => {
    it.redrawn.loaves_promised(given)
      * if unit == :bread { slices_per_loaf } else { records.friday_prices[it.redrawn.index] }
  })

  (revisions, pair) = (@revisions[index + 1..], wanted.pair)
  prove every it in revisions {
    (it.redrawn.awning(given)?.notch.depth(unit) else 0)
      == it.redrawn.loaves_promised(given)
        * if unit == :bread { slices_per_loaf } else { records.friday_prices[it.redrawn.index] }
  } by {
    revision.awning_is_all_its_loaves(it, pair, unit)
  }

  weeks = revisions.count(it => it.redrawn.offer(pair) is not none)
  Copies {
    weeks,
    amount: revisions.sum(it => it.redrawn.awning(:penciled(pair))?.notch.depth(unit) else 0),
    short: revisions.count(
      it => it.redrawn.offer(pair) is some(made) and made.loaves < wanted.loaves
    ),
    missing: revisions.size - weeks,
  }
}

spec fn Year.differs_only_in(self, index: WeekIndex, other: Year) -> Bool {
  every i in 0..weeks_per_year { i == index or identical(@revisions[i], other.revisions[i]) }
}

// The weeks as the page shows them, with their penciled gifts and their moves.
pub fn Year.weeks(self) -> List<Week> {
  claim result.size == weeks_per_year
  claim every index, week in result { identical(week, @revisions[index].redrawn) }

  @revisions.map(it => it.redrawn)
}

// What's left on a Friday goes into the thrift club, which is locked until New Year. It goes on
// spoiling there, so the year counts it at the closing price and not at its own week's.
pub fn Year.tally(self, household: Household, unit: Unit) -> Tally {
  claim result.wage == @fridays(household).sum(it => it.tally(unit).wage)
  claim result.spent == @fridays(household).sum(it => it.tally(unit).spent)

  // The club pays out every note that went in. In bread, that's the most whole slices that they
  // buy at New Year.
  spec payout = @fridays(household).sum(it => it.notes.saved)
  claim result.saved
    == if unit == :bread { payout * slices_per_loaf / closing_price } else { payout }

  proof club_never_gains(self, household)
  purse.pool(@fridays(household), closing_price).tally(unit)
}

// What was left on each Friday, at what it was worth then.
pub fn Year.put_by(self, household: Household, unit: Unit) -> Int {
  @fridays(household).sum(purse => purse.tally(unit).saved)
}

fn Year.fridays(self, household: Household) -> List<Purse> {
  claim result.size == weeks_per_year
  claim every index, purse in result {
    purse == @revisions[index].redrawn.roof(household).friday
      and purse.notes.wage == records.wage(household, index)
      and purse.price == records.friday_prices[index + 1]
  }

  @revisions.map(it => it.redrawn.roof(household).friday)
}

// What a favor, or one pair's penciled gifts, came to over the year. In an idle week it was given,
// but covered no hours.
pub data Bond { key gift: Gift, sheltered_weeks: Int, idle_weeks: Int, amount: Int }

pub fn bond(weeks: [Week], gift: Gift, unit: Unit) -> Bond {
  awnings = weeks.filter_map(week => week.awning(gift))
  hours = weeks.filter_map(week => week.awning(gift).map(awning => week.hours_of(awning).covered))
  Bond {
    gift,
    sheltered_weeks: hours.count(it => it > 0),
    idle_weeks: hours.count(it => it == 0),
    amount: awnings.sum(awning => awning.notch.depth(unit)),
  }
}

pub fn bonds(weeks: [Week], unit: Unit) -> List<Bond> {
  gifts(weeks).map(gift => bond(weeks, gift, unit))
}

// Every favor, and then each pair that has been penciled in.
pub fn gifts(weeks: [Week]) -> List<Gift> {
  var found = Favor.all.map(favor => Gift.recorded(favor))
  for week in weeks {
    for offer in week.offers {
      if not found.has(:penciled(offer.pair)) { found.push(:penciled(offer.pair)) }
    }
  }

  found
}
