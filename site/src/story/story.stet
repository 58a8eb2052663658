// What the margin says about each part of a week. The notes are Ilka's, and every figure in the
// facts is read from the same roofs that are drawn.
import ../rules/calendar { Hour, WeekIndex, date_text, hour_text, hours_per_week }
import ../rules/gift { Gift }
import ../rules/revision { Revision }
import ../rules/tally { Unit }
import ../rules/week { Hours, Week }
import ../town/errands { Errand }
import ../town/households { Household }
import ../town/seasons { season_of }
import ./diary
import ./figures { with_unit }
import ./notes
import ./spot { Spot }

// The preface is in the page's own voice, and comes before the note.
pub data Story { heading: Text, preface: Text? = none, note: Text, facts: Text }

const redrawn_preface =
  "Her entry tells of the year as recorded. The figures are as you’ve redrawn it."

// An entry can look back on earlier weeks, so a change to any of them may make it untrue.
pub fn of_week(weeks: [Week], index: WeekIndex, unit: Unit) -> Story {
  week = weeks[index]
  is_redrawn = weeks[..index + 1].any(it => it.is_changed())
  prices = week.roof(:brandl).prices
  (opening, closing) = (prices.at(0).with_commas(), prices.at(hours_per_week).with_commas())
  change = if opening == closing {
    "stays at {opening}"
  } else {
    "goes from {opening} to {closing}"
  }

  Story {
    heading: "Ilka Brandl’s diary, {date_text(week.index)}",
    preface: if is_redrawn { redrawn_preface } else { none },
    note: diary.entry(week.index),
    facts: match unit {
      :bread => "A loaf {change} drells. {shelter(week, :brandl)}"
      :banknotes => "No banknote ever spoils. It only buys less. {shelter(week, :brandl)}"
    },
  }
}

fn shelter(week: Week, household: Household) -> Text {
  reach = week.roof(household).reach()
  gap = hours_per_week - reach
  helped = week.covers(household).count(cover => cover is :awning(_))
  roof = "The roof {figures.reach_text(reach)}"
  if gap == 0 { return "{roof}." }
  short = "{roof}, {gap.with_noun("hour", "hours")} short."
  if helped == 0 { short } else { "{short} Neighbors cover {helped} of them." }
}

// Returns none if there's nothing at that spot in this week.
pub fn of_spot(revision: Revision, spot: Spot, hour: Hour?, unit: Unit) -> Story? {
  week = revision.redrawn
  roof = week.roof(:brandl)
  match spot {
    :sky => of_price(week, try hour)
    :bakery => of_price(week, 0)
    :roof => of_roof(week, try hour)
    :shavings => of_shavings(week, try hour)
    :kitchen => of_kitchen(week, try hour, unit)
    :gate => Story {
      heading: "The factory gate, Friday noon",
      note: notes.gate(season_of(week.index)),
      facts: "Anton is paid {with_unit(roof.payday.notes.wage, :banknotes)}, which at that moment will buy {with_unit(roof.payday.bread.wage, :bread)}.",
    }
    :person(who) => Story {
      heading: who.title,
      note: notes.person(who, lot_of(week)),
      facts: shelter(week, :brandl),
    }
    :errand(errand) => of_errand(revision, errand)
    :gift(gift) => of_gift(week, gift, unit)
    :house(_) => none
    :neighbor(who) => Story {
      heading: "{who.title}, {who.trade}",
      note: notes.household(who),
      facts: shelter(week, who),
    }
  }
}

fn have_brandls_given(week: Week) -> Bool { week.offers.any(offer => offer.pair.giver == :brandl) }

fn lot_of(week: Week) -> notes.Lot {
  if week.roof(:brandl).reach() == hours_per_week { return :dry }
  if have_brandls_given(week) { :cut_short } else { :short }
}

fn of_price(week: Week, hour: Hour) -> Story {
  prices = week.roof(:brandl).prices
  rise = 100.0 * F64(prices.at(hour) - prices.at(0)) / F64(prices.at(0))
  since = if rise > 0.0 { ", up {rise.to_fixed(1)}% since payday" } else { "" }
  Story {
    heading: "Prices, {hour_text(hour)}",
    note: notes.prices(season_of(week.index)),
    facts: "A loaf costs {with_unit(prices.at(hour), :banknotes)}{since}.",
  }
}

fn of_roof(week: Week, hour: Hour) -> Story {
  purse = week.roof(:brandl).purse_at(hour)
  Story {
    heading: "The roof, {hour_text(hour)}",
    note: if lot_of(week) == :cut_short {
      notes.light_jug
    } else {
      notes.roof(season_of(week.index))
    },
    facts: "{with_unit(purse.notes.saved, :banknotes)} are left, which will buy {with_unit(purse.bread.saved, :bread)}.",
  }
}

fn of_shavings(week: Week, hour: Hour) -> Story {
  spoiled = week.roof(:brandl).purse_at(hour).bread.spoiled
  Story {
    heading: "Spoiled by {hour_text(hour)}",
    note: if spoiled == 0 and lot_of(week) == :cut_short {
      notes.no_shavings
    } else {
      notes.shavings(season_of(week.index))
    },
    facts: "Rising prices have shaved {with_unit(spoiled, :bread)} off the money while it waited to be spent.",
  }
}

fn of_kitchen(week: Week, hour: Hour, unit: Unit) -> Story? {
  heading = "The kitchen, {hour_text(hour)}"
  day = calendar.day_of(hour)
  wait = (hours_per_week - hour).with_noun("hour", "hours")
  match try week.covers(:brandl).get(hour) {
    :roof => Story { heading, note: notes.dry_day(day), facts: of_roof(week, hour).facts }
    :awning(gift) => of_gift(week, gift, unit)
    :rain => Story {
      heading,
      note: notes.wet_day(day),
      facts: "The money is gone, and payday is {wait} away.",
    }
  }
}

fn of_errand(revision: Revision, errand: Errand) -> Story? {
  week = revision.redrawn
  notch = try week.roof(:brandl).notch_for(:errand(errand))
  cost = with_unit(notch.cost(), :banknotes)
  left = notch.before.notes.saved
  outcome = if notch.is_paid_in_full() {
    ""
  } else if left == 0 {
    " There is no money left for it."
  } else {
    " The last {with_unit(left, :banknotes)} buy {with_unit(notch.depth(:bread), :bread)}’ worth."
  }

  is_run_from_gate = errand.hour_in(week.index) < errand.usual_hour
  Story {
    heading: "For {errand.good.label}, {hour_text(notch.purchase.hour)}",
    note: if is_run_from_gate {
      notes.gate(:runaway)
    } else if errand.good == :coal and left == 0 {
      notes.no_coal
    } else {
      notes.purchase(errand.good, notch.is_paid_in_full())
    },
    facts: "It costs {cost}, the price of {errand.loaves} loaves.{outcome}{latest_move_text(revision, errand)}",
  }
}

// How far the errand that ends the unmoved roof can move, whatever has been moved since.
fn latest_move_text(revision: Revision, errand: Errand) -> Text {
  if revision.recorded_hour(errand) != revision.unmoved.roof(:brandl).reach() { return "" }
  basis = if have_brandls_given(revision.unmoved) {
    "with what they’ve given"
  } else {
    "in the week as it was"
  }

  match revision.latest_move(errand) {
    some(latest) =>
      " To make the roof last longer than it did, go by {hour_text(latest)} at the latest."
    none => " It stays fixed: {basis}, going earlier would only empty the purse sooner."
  }
}

fn of_gift(week: Week, gift: Gift, unit: Unit) -> Story? {
  awning = try week.awning(gift)
  (heading, note) = notes.on_gift(gift)
  cut = "{with_unit(awning.notch.depth(unit), unit)} come out of {gift.giver().possessive()} roof on {hour_text(gift.bought())}"
  hours = hours_text(week.hours_of(awning))
  Story {
    heading,
    note,
    facts: "{cut}, and cover {gift.receiver().possessive()} table for {hours}.",
  }
}

fn hours_text(hours: Hours) -> Text {
  Hours { covered, roofed, shared } = hours
  places = [(roofed, "under the roof"), (shared, "under other awnings")].filter(it => it.0 > 0)
  count = if covered == 0 { "no hours" } else { covered.with_noun("hour", "hours") }
  match places {
    [] => count
    [(1, place)] if covered == 0 => "{count}, since its one hour falls {place}"
    [(all, place)] if covered == 0 => "{count}, since all {all} fall {place}"
    [(more, place)] => "{count}, with {more} more {place}"
    else => "{count}, with {roofed} under the roof and {shared} under other awnings"
  }
}
