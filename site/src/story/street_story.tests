import ../plain_book { PlainWeek }
import ../rules/year { Year }
import ../town/favors { Favor }

test "the street's stories add up everyone's gifts as the plain book has them" {
  unit = each(Unit.all)
  weeks = Year().weeks()
  plain = List.filled_by(52, index => PlainWeek(index))
  gifts = plain.flat_map(week => week.gifts)
  for household in Household.all {
    short = plain.count(week => week.reach(household) < 168)
    given = gifts.filter(it => it.favor.giver == household).sum(it => it.amount(unit))
    received = gifts.filter(it => it.favor.receiver == household).sum(it => it.amount(unit))
    expect of_spot(weeks, :neighbor(household), unit)?.facts
      == "{household.title} fell short in {short} of 52 weeks, "
        + "gave {with_unit(given, unit)} and received {with_unit(received, unit)}."
  }

  for favor in Favor.all {
    amounts = gifts.filter(it => it.favor == favor).map(it => it.amount(unit))
    expect of_spot(weeks, :favor(favor), unit)?.facts
      == "{favor.giver.title} sheltered {favor.receiver.mid_sentence()} "
        + "in {amounts.size.with_noun("week", "weeks")}, "
        + "with {with_unit(amounts.sum(), unit)} in all."
  }
}
