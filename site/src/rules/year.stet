// The weeks added together.
import ../town/favors { Favor }
import ../town/households { Household }
import ./purse { Purse, slices_per_loaf }
import ./tally { Tally, Unit }
import ./week { Week }

// What's left on a Friday goes into the thrift club, which is locked until New Year. It goes on
// spoiling there, so the year counts it at the closing price and not at its own week's.
pub fn tally_for(weeks: [Week], household: Household, unit: Unit) -> Tally {
  claim result.wage == fridays(weeks, household).sum(it => it.tally(unit).wage)
  claim result.spent == fridays(weeks, household).sum(it => it.tally(unit).spent)

  // The club pays out every note that went in. In bread, that's the most whole slices that they
  // buy.
  spec payout = fridays(weeks, household).sum(it => it.notes.saved)
  claim if fridays(weeks, household).map(it => it.price).max() is some(price) {
    result.saved == if unit == :bread { payout * slices_per_loaf / price } else { payout }
  }

  purses = fridays(weeks, household)
  closing_price = purses.map(it => it.price).max() else return Tally(0)
  purse.pool(purses, closing_price).tally(unit)
}

// What was left on each Friday, at what it was worth then.
pub fn put_by(weeks: [Week], household: Household, unit: Unit) -> Int {
  fridays(weeks, household).sum(purse => purse.tally(unit).saved)
}

fn fridays(weeks: [Week], household: Household) -> List<Purse> {
  weeks.map(week => week.roof(household).friday)
}

// What one favor came to over the year.
pub data Bond { key favor: Favor, weeks: Int, amount: Int }

pub fn bond(weeks: [Week], favor: Favor, unit: Unit) -> Bond {
  awnings = weeks.filter_map(week => week.awning(favor))
  Bond { favor, weeks: awnings.size, amount: awnings.sum(awning => awning.notch.depth(unit)) }
}

pub fn bonds(weeks: [Week], unit: Unit) -> List<Bond> {
  Favor.all.map(favor => bond(weeks, favor, unit))
}
