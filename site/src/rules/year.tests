import ../town/records

fn whole_year() -> List<Week> { List.filled_by(52, index => Week(index)) }

test "the year's wage is the sum of its pay packets" {
  household = each(Household.all)
  packets = List.filled_by(52, index => records.wage(household, index))
  expect tally_for(whole_year(), household, :banknotes).wage == packets.sum()
}

test "savings from the spring have spoiled by New Year, though every note is still there" {
  weeks = whole_year()

  // The club pays out 353,750,409,023 drells, and a slice costs 5,190,000,000.
  expect tally_for(weeks, :brandl, :bread).saved == 68
  expect put_by(weeks, :brandl, :bread) == 1307
  expect tally_for(weeks, :brandl, :banknotes).saved == put_by(weeks, :brandl, :banknotes)
}

test "a bond adds up one direction of a trade" {
  found = bonds(whole_year(), :bread)
  expect found.has(Bond { favor: :coal, weeks: 13, amount: 13 * 50 })
  expect found.has(Bond { favor: :lesson, weeks: 13, amount: 13 * 10 })
  expect found.size == 13
}

expect tally_for([], :brandl, :bread).wage == 0 and bonds([], :bread).all(it => it.amount == 0)
