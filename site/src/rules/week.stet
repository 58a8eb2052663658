// One week in the lane: each household's roof, and the awnings that are cut from them.
import ../town/errands { Errand }
import ../town/favors { Favor }
import ../town/households { Household }
import ../town/records
import ./calendar { Hour, WeekIndex, hours_per_week }
import ./purse { slices_per_loaf }
import ./roof { Notch, Purchase, Roof }

// A loaf's worth of help keeps the rain off a table for this long.
const hours_per_loaf = 4

// The neighbors shop on the evening of payday, and then each morning from Sunday.
const housekeeping_hours: List<Hour> = [6, 45, 69, 93, 117, 141, 153]

// An awning has no size of its own. It's the very piece that was cut from the giver's roof.
pub type Awning { pub readonly favor: Favor, pub readonly notch: Notch }

pub fn Awning.from(self) -> Hour { @favor.brought }

pub fn Awning.until(self) -> Hour {
  min(@from() + @notch.depth(:bread) * hours_per_loaf / slices_per_loaf, hours_per_week)
}

pub fn Awning.middle(self) -> Hour { (@from() + @until()) / 2 }

// What's over a household's table.
pub type Cover = roof | awning(Favor) | rain

pub type Week { pub readonly index: WeekIndex, roofs: List<Roof> }
  claim @roofs.size == Household.all.size

// `moves` has a new hour for any of the Brandls' errands that should be run earlier than it was.
pub fn Week.new(index: WeekIndex, moves: Map<Errand, Hour> = Map()) -> Week {
  prices = records.prices(index)
  roofs = Household.all.map(household => {
    purchases = shopping(household, index, moves) + favors_from(household, index)
    Roof(records.wage(household, index), prices, purchases)
  })

  Week { index, roofs }
}

fn shopping(household: Household, week: WeekIndex, moves: Map<Errand, Hour>) -> List<Purchase> {
  if household == :brandl {
    Errand.all.map(errand => Purchase {
      purpose: :errand(errand),
      hour: moves.get(errand) else errand.hour_in(week),
      loaves: errand.loaves,
    })
  } else {
    housekeeping_hours.map(hour => Purchase {
      purpose: :housekeeping,
      hour,
      loaves: household.daily_loaves,
    })
  }
}

fn favors_from(giver: Household, week: WeekIndex) -> List<Purchase> {
  Favor.all
    .filter(favor => favor.giver == giver and records.is_done_in(favor, week))
    .map(favor => Purchase { purpose: :favor(favor), hour: favor.bought, loaves: favor.loaves })
}

pub fn Week.roof(self, household: Household) -> read Roof { @roofs[Int(household)] }

// The awning that a favor became, unless it wasn't done or its giver had nothing left.
pub fn Week.awning(self, favor: Favor) -> Awning? {
  // Every gift is a notch in the roof of a household other than the one that it shelters.
  claim if result is some(awning) {
    awning.favor == favor
      and favor.giver != favor.receiver
      and awning.notch.purchase.purpose == :favor(favor)
      and @roof(favor.giver).notches.has(awning.notch)
  }

  // Nobody is sheltered by more than the giver spent.
  claim if result is some(awning) {
    0 < awning.notch.depth(:bread) <= @roof(favor.giver).friday.bread.spent
  }

  // A gift that was paid for arrives.
  claim if @roof(favor.giver).notch_for(:favor(favor)) is some(notch) {
    (result is none) == (notch.depth(:bread) == 0)
  }

  notch = try @roof(favor.giver).notch_for(:favor(favor))
  if notch.depth(:bread) == 0 { return none }
  Awning { favor, notch }
}

pub fn Week.awnings(self) -> List<Awning> {
  claim every awning in result { @awning(awning.favor) == awning }

  // No gift is counted twice.
  claim every later in 0..result.size {
    every earlier in 0..later { result[earlier].favor != result[later].favor }
  }

  Favor.all.filter_map(favor => @awning(favor))
}

pub fn Week.awnings_over(self, household: Household) -> List<Awning> {
  @awnings().filter(awning => awning.favor.receiver == household)
}

// What's over the household in each hour of the week.
pub fn Week.covers(self, household: Household) -> List<Cover> {
  reach = @roof(household).reach()
  awnings = @awnings_over(household)
  List.filled_by(hours_per_week, hour => {
    if hour < reach { return Cover.roof }
    awning = awnings.first_where(it => it.from() <= hour < it.until()) else return Cover.rain
    Cover.awning(awning.favor)
  })
}
