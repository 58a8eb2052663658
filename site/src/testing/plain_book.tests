// The year as a clerk would keep it, an hour at a time. It reads the town's records, and must share
// no arithmetic with rules/, since the tests compare both those and the page against it.
import ../rules/calendar { Hour, WeekIndex }
import ../rules/gift { Offer, Pair }
import ../rules/tally { Unit }
import ../town/errands { Errand }
import ../town/favors { Favor }
import ../town/households { Household }
import ../town/records

pub data Sums { spent: Int = 0, saved: Int = 0, spoiled: Int = 0, wage: Int = 0 }

// A household's account at the end of an hour.
pub data Line { bread: Sums, notes: Sums }

pub fn Line.sums(self, unit: Unit) -> Sums {
  if unit == :bread { @bread } else { @notes }
}

// A favor that was done in a week, and what its giver could pay for it.
pub data RecordedGift { favor: Favor, slices: Int, notes: Int }

pub fn RecordedGift.amount(self, unit: Unit) -> Int {
  if unit == :bread { @slices } else { @notes }
}

pub fn RecordedGift.hours(self) -> Int { @slices * 4 / 10 }

pub type PlainWeek {
  pub readonly moves: Map<Errand, Hour>,
  pub readonly offers: List<Offer>,
  lines: Map<Household, List<Line>> = Map(),
  pub readonly gifts: List<RecordedGift> = [],
  // The households that couldn't pay in full for some gift, recorded or penciled.
  pub readonly debtors: List<Household> = [],
}

pub fn PlainWeek.new(
  index: WeekIndex,
  offers: List<Offer> = [],
  moves: Map<Errand, Hour> = Map(),
) -> PlainWeek {
  var week = PlainWeek { moves, offers }
  prices = records.prices(index)
  for household in Household.all {
    wage = records.wage(household, index)
    worth = wage * 10 / prices.at(0)
    var notes = Sums { saved: wage, wage }, bread = Sums { saved: worth, wage: worth }
    for offer in offers.filter(it => it.pair.giver == household) {
      if notes.saved < offer.loaves * prices.at(0) { week.debtors.push(household) }
      bread.spend(min(offer.loaves * 10, bread.saved))
      notes.spend(min(offer.loaves * prices.at(0), notes.saved))
    }

    for hour in 0..=168 {
      price = prices.at(hour)
      bread.spoiled += bread.saved - notes.saved * 10 / price
      bread.saved = notes.saved * 10 / price
      for (loaves, favor) in wanted_at(household, index, hour, moves) {
        (slices, cost) = (min(loaves * 10, bread.saved), min(loaves * price, notes.saved))
        bread.spend(slices)
        notes.spend(cost)
        if favor is some(given) {
          week.gifts.push(RecordedGift { favor: given, slices, notes: cost })
        }

        if favor is not none and cost < loaves * price { week.debtors.push(household) }
      }

      week.lines.get_or_insert(household, []).push(Line { bread, notes })
    }
  }

  week
}

fn Sums.spend(edit self, amount: Int) {
  @spent += amount
  @saved -= amount
}

// Each purchase's loaves, with its favor if it's a gift.
fn wanted_at(
  household: Household,
  index: WeekIndex,
  hour: Hour,
  moves: Map<Errand, Hour>,
) -> List<(Int, Favor?)> {
  var wanted = List<(Int, Favor?)>()
  if household == :brandl {
    for errand in Errand.all {
      if hour == (moves.get(errand) else errand.hour_in(index)) {
        wanted.push((errand.loaves, none))
      }
    }
  } else if hour is 6 | 45 | 69 | 93 | 117 | 141 | 153 {
    wanted.push((household.daily_loaves, none))
  }

  for favor in Favor.all {
    if favor.giver == household and favor.bought == hour and records.is_done_in(favor, index) {
      wanted.push((favor.loaves, favor))
    }
  }

  wanted
}

// Finds where a drag lands by trying it alone, at each hour from the wanted one back to payday.
fn landing(index: WeekIndex, offers: [Offer], reach: Int, errand: Errand, wanted: Hour) -> Hour {
  was = errand.hour_in(index)
  if wanted >= was or was > reach { return was }
  if was < reach { return wanted }
  for hour in reverse 0..=wanted {
    var alone = Map<Errand, Hour>()
    alone[errand] = hour
    if PlainWeek(index, offers: offers, moves: alone).reach(:brandl) > reach { return hour }
  }

  was
}

// The week after each of these errands has been dragged toward an hour.
pub fn dragged(index: WeekIndex, drags: [(Errand, Hour)]) -> PlainWeek {
  reach = PlainWeek(index).reach(:brandl)
  var moves = Map<Errand, Hour>()
  for (errand, hour) in drags { moves[errand] = landing(index, [], reach, errand, hour) }

  PlainWeek(index, moves: moves)
}

pub fn all_on_payday(index: WeekIndex) -> PlainWeek {
  dragged(index, Errand.all.map(errand => (errand, Hour(0))))
}

// What a reader can do to a week.
pub type Step = drag(Errand, Hour) | pencil(Offer) | rub_out(Pair) | put_back

pub fn after_steps(index: WeekIndex, steps: [Step]) -> PlainWeek {
  var offers = List<Offer>(), moves = Map<Errand, Hour>()
  for step in steps {
    match step {
      :drag(errand, hour) => moves[errand] = hour
      :pencil(wanted) => offers = with_offer(index, offers, wanted)
      :rub_out(pair) => offers.retain(it => it.pair != pair)
      :put_back => moves.clear()
    }

    reach = PlainWeek(index, offers: offers).reach(:brandl)
    if step is :drag(errand, hour) { moves[errand] = landing(index, offers, reach, errand, hour) }
    moves.retain((errand, hour) => landing(index, offers, reach, errand, hour) == hour)
  }

  PlainWeek(index, offers: offers, moves: moves)
}

// The year after steps in some of its weeks, and then after a gift is asked for in each week that
// follows `from`.
pub fn after_repeating(
  steps: [(WeekIndex, Step)],
  from: WeekIndex,
  gift: Offer,
) -> List<PlainWeek> {
  List.filled_by(52, index => {
    var own = steps.filter(it => it.0 == index).map(it => it.1)
    if index > from { own.push(:pencil(gift)) }
    after_steps(index, own)
  })
}

// Tries one loaf after another, until there are enough or some gift goes unpaid.
fn with_offer(index: WeekIndex, offers: [Offer], wanted: Offer) -> List<Offer> {
  place = offers.find_where(it => it.pair == wanted.pair) else offers.size
  var best: List<Offer> = offers
  for loaves in 1..=wanted.loaves {
    var tried = offers.filter(it => it.pair != wanted.pair)
    tried.insert(place, Offer { ..wanted, loaves })
    if not PlainWeek(index, offers: tried).debtors.is_empty() { break }
    best = tried
  }

  best
}

pub fn PlainWeek.sums(self, household: Household, unit: Unit, hour: Hour = 168) -> Sums {
  @lines[household][hour].sums(unit)
}

pub fn PlainWeek.reach(self, household: Household) -> Int {
  @lines[household][..168].count(line => line.notes.saved > 0)
}

pub fn PlainWeek.gifts_to(self, household: Household) -> List<RecordedGift> {
  @gifts.filter(gift => gift.favor.receiver == household)
}

// Those of a gift's hours in which its receiver had no money.
pub fn PlainWeek.hours_needed(self, gift: RecordedGift) -> Int {
  from = gift.favor.brought
  @lines[gift.favor.receiver][from..from + gift.hours()].count(line => line.notes.saved == 0)
}

pub fn PlainWeek.wet_hours(self, household: Household) -> List<Int> {
  var hours = List.filled_by(168 - @reach(household), i => @reach(household) + i)
  for gift in @gifts_to(household) {
    hours.retain(hour => not (0 <= hour - gift.favor.brought < gift.hours()))
  }

  for offer in @offers.filter(it => it.pair.receiver == household) {
    hours.retain(hour => not (0 <= hour - offer.brought < 4 * offer.loaves))
  }

  hours
}

// The hours that a penciled gift covers, those under the roof, and those under other awnings.
pub fn PlainWeek.hours_of(self, offer: Offer) -> (Int, Int, Int) {
  receiver = offer.pair.receiver
  older = @offers[..@offers.find(offer) else panic("it isn't penciled")]
  wet_before = PlainWeek { ..self, offers: older }.wet_hours(receiver)
  var covered = 0, roofed = 0, shared = 0
  for hour in Int(offer.brought)..min(offer.brought + 4 * offer.loaves, 168) {
    if wet_before.has(hour) {
      covered += 1
    } else if hour < @reach(receiver) {
      roofed += 1
    } else {
      shared += 1
    }
  }

  (covered, roofed, shared)
}

pub fn year_sums(weeks: [PlainWeek], household: Household, unit: Unit) -> Sums {
  payout = weeks.sum(week => week.sums(household, :banknotes).saved)
  saved = if unit == :bread { payout / 5_190_000_000 } else { payout }
  fridays = weeks.map(week => week.sums(household, unit))
  Sums {
    spent: fridays.sum(it => it.spent),
    saved,
    spoiled: fridays.sum(it => it.spoiled + it.saved) - saved,
    wage: fridays.sum(it => it.wage),
  }
}
