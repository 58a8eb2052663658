// What the margin says about the year as a whole.
import ../rules/calendar { hours_per_week }
import ../rules/tally { Unit }
import ../rules/week { Week }
import ../rules/year
import ../town/households { Household }
import ./figures { with_unit }
import ./notes
import ./spot { Spot }
import ./story { Story }

pub fn of_year(weeks: [Week], unit: Unit) -> Story {
  Story {
    heading: "The year in Tallow Lane, Varnow",
    note: notes.household(:brandl),
    facts: dealings(weeks, :brandl, unit),
  }
}

pub fn of_spot(weeks: [Week], spot: Spot, unit: Unit) -> Story? {
  match spot {
    :house(index) => story.of_week(weeks, index, unit)
    :neighbor(who) => Story {
      heading: "{who.title}, {who.trade}",
      note: notes.household(who),
      facts: dealings(weeks, who, unit),
    }
    :gift(gift) => of_bond(year.bond(weeks, gift, unit), unit)
    else => none
  }
}

fn dealings(weeks: [Week], household: Household, unit: Unit) -> Text {
  gifts = weeks.flat_map(week => week.awnings().map(it => (it.gift, it.notch.depth(unit))))
  given = gifts.filter(it => it.0.giver() == household).sum(it => it.1)
  received = gifts.filter(it => it.0.receiver() == household).sum(it => it.1)
  short = weeks.count(week => week.roof(household).reach() < hours_per_week)
  "{household.title} fell short in {short} of {weeks.size} weeks, "
    + "gave {with_unit(given, unit)} and received {with_unit(received, unit)}."
}

fn of_bond(bond: year.Bond, unit: Unit) -> Story {
  (heading, note) = notes.on_gift(bond.gift)
  who = "{bond.gift.giver().title} sheltered {bond.gift.receiver().mid_sentence()}"
  weeks = bond.sheltered_weeks.with_noun("week", "weeks")
  why = if bond.gift.is_penciled() { "it covered no hours" } else { "it all fell under the roof" }
  others = if bond.idle_weeks == 0 {
    ""
  } else {
    ", counting {bond.idle_weeks.with_noun("more week", "more weeks")} when {why}"
  }

  Story {
    heading,
    note,
    facts: "{who} in {weeks}, with {with_unit(bond.amount, unit)} in all{others}.",
  }
}
