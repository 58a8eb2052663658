import ../town/errands { Errand }
import ../town/records
import ./calendar { Hour }
import ./revision { Revision }

fn whole_year() -> List<Week> { List.filled_by(52, index => Week(index)) }

test "the year's wage is the sum of its pay packets" {
  household = each(Household.all)
  packets = List.filled_by(52, index => records.wage(household, index))
  expect tally_for(whole_year(), household, :banknotes).wage == packets.sum()
}

test "savings from the spring have spoiled by New Year, though every note is still there" {
  weeks = whole_year()

  // The club pays out 353,750,409,023 drells, and a slice costs 5,190,000,000.
  expect tally_for(weeks, :brandl, :bread).saved == 68
  expect put_by(weeks, :brandl, :bread) == 1307
  expect tally_for(weeks, :brandl, :banknotes).saved == put_by(weeks, :brandl, :banknotes)
}

test "the payout buys the year's saved bread and not a slice more, whatever is moved" (
  errand: Errand,
  hour: Hour,
) {
  weeks = List.filled_by(52, index => {
    var revision = Revision(index)
    revision.move(errand, hour)
    revision.redrawn
  })

  slice_price = 5_190_000_000
  for household in Household.all {
    slices = tally_for(weeks, household, :bread).saved
    payout = tally_for(weeks, household, :banknotes).saved
    expect slices * slice_price <= payout < (slices + 1) * slice_price
  }
}

test "a bond adds up one direction of a trade" {
  found = bonds(whole_year(), :bread)
  expect found.has(Bond { favor: :coal, weeks: 13, amount: 13 * 50 })
  expect found.has(Bond { favor: :lesson, weeks: 13, amount: 13 * 10 })
  expect found.size == 13
}

expect tally_for([], :brandl, :bread).wage == 0 and bonds([], :bread).all(it => it.amount == 0)
