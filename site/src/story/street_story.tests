import ../rules/calendar { WeekIndex }
import ../rules/year { Year }
import ../testing/plain_book { PlainWeek, Step }
import ../testing/stepping { take_step }
import ../town/errands { Errand }
import ../town/favors { Favor }

test "the street's stories add up everyone's gifts as the plain book has them" {
  unit = each(Unit.all)
  weeks = Year().weeks()
  plain = List.filled_by(52, index => PlainWeek(index))
  gifts = plain.flat_map(week => week.gifts)
  for household in Household.all {
    short = plain.count(week => week.reach(household) < 168)
    given = gifts.filter(it => it.favor.giver == household).sum(it => it.amount(unit))
    received = gifts.filter(it => it.favor.receiver == household).sum(it => it.amount(unit))
    expect of_spot(weeks, :neighbor(household), unit)?.facts
      == "{household.title} fell short in {short} of 52 weeks, "
        + "gave {with_unit(given, unit)} and received {with_unit(received, unit)}."
  }

  for favor in Favor.all {
    amounts = gifts.filter(it => it.favor == favor).map(it => it.amount(unit))
    expect of_spot(weeks, :gift(:recorded(favor)), unit)?.facts
      == "{favor.giver.title} sheltered {favor.receiver.mid_sentence()} "
        + "in {amounts.size.with_noun("week", "weeks")}, "
        + "with {with_unit(amounts.sum(), unit)} in all."
  }
}

test "with all on payday all year, a favor shelters in just the weeks that needed it" {
  var hurried = Year()
  for index in 0..52 {
    for errand in Errand.all { hurried.move(index, errand, 0) }
  }

  plain = List.filled_by(52, index => plain_book.all_on_payday(index))
  for favor in Favor.all {
    hours = plain.flat_map(week => {
      week.gifts.filter(it => it.favor == favor).map(it => week.hours_needed(it))
    })

    (needed, roofed) = (hours.count(it => it > 0), hours.count(it => it == 0))
    facts = of_spot(hurried.weeks(), :gift(:recorded(favor)), :bread)?.facts else panic("untold")
    expect facts.contains(" in {needed} week")
    expect facts.contains(" with {hours.size * favor.loaves}.0 loaves in all")
    expect facts.contains(if roofed == 0 { "in all." } else { "counting {roofed} more week" })
  }
}

type Steps = List<Step> where it.size <= 3

// All of a house's story but its figures.
fn words_of(weeks: [Week], index: WeekIndex) -> Story {
  Story { ..(of_spot(weeks, :house(index), :bread) else panic("untold")), facts: "" }
}

test "a diary keeps its entry, and reads as on a fresh page just until the first redrawn week" (
  one: (WeekIndex, Steps),
  other: (WeekIndex, Steps),
) {
  set_time_limit(300s)
  var year = Year()
  recorded = year.weeks()
  var first = 52
  for (index, steps) in [one, other] {
    for step in steps { take_step(edit year, index, step) }
    all_steps = [one, other].filter(it => it.0 == index).flat_map(it => it.1)
    plain = plain_book.after_steps(index, all_steps)
    has_moved = plain.moves.any((errand, hour) => hour != errand.hour_in(index))
    if has_moved or not plain.offers.is_empty() { first = min(first, index) }
  }

  weeks = year.weeks()
  for index in 0..52 {
    (told, fresh) = (words_of(weeks, index), words_of(recorded, index))
    expect told.note == fresh.note and (told == fresh) == (index < first)
  }
}
