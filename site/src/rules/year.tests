import ../testing/fixtures { offer_of, paydays, week_of }
import ../testing/plain_book { PlainWeek, Step, Sums }
import ../testing/stepping { take_step }
import ./calendar { Hour }

test "the year's wage is the sum of its pay packets" {
  household = each(Household.all)
  packets = List.filled_by(52, index => records.wage(household, index))
  expect Year().tally(household, :banknotes).wage == packets.sum()
}

test "savings from the spring have spoiled by New Year, though every note is still there" {
  year = Year()

  // The club pays out 353,750,409,023 drells, and a slice costs 5,190,000,000.
  expect year.tally(:brandl, :bread).saved == 68
  expect year.put_by(:brandl, :bread) == 1307
  expect year.tally(:brandl, :banknotes).saved == year.put_by(:brandl, :banknotes)
}

test "the payout buys the year's saved bread and not a slice more, whatever is moved" (
  errand: Errand,
  hour: Hour,
) {
  var year = Year()
  for index in 0..52 { year.move(index, errand, hour) }

  slice_price = 5_190_000_000
  for household in Household.all {
    slices = year.tally(household, :bread).saved
    payout = year.tally(household, :banknotes).saved
    expect slices * slice_price <= payout < (slices + 1) * slice_price
  }
}

test "everyone's year matches the plain book, however many of its weeks are hurried" {
  hurried = each(0, Int(week_of("16 November")), paydays.size)
  var year = Year()
  for index in 0..hurried {
    for errand in Errand.all { year.move(index, errand, 0) }
  }

  plain = List.filled_by(52, index => if index < hurried {
    plain_book.all_on_payday(index)
  } else {
    PlainWeek(index)
  })

  for household in Household.all {
    for unit in Unit.all {
      Tally { spent, saved, spoiled, wage } = year.tally(household, unit)
      expect Sums { spent, saved, spoiled, wage } == plain_book.year_sums(plain, household, unit)
    }
  }
}

test "a bond adds up one direction of a trade" {
  found = bonds(Year().weeks(), :bread)
  expect found.has(Bond {
    gift: :recorded(:coal),
    sheltered_weeks: 13,
    idle_weeks: 0,
    amount: 13 * 50,
  })

  expect found.has(Bond {
    gift: :recorded(:lesson),
    sheltered_weeks: 13,
    idle_weeks: 0,
    amount: 13 * 10,
  })

  expect found.size == 13
}

expect bonds([], :bread).all(it => it.amount == 0)

// That leaves the least to spoil, while the odd notes of December's Fridays still add up.
test "the year matches the plain book when everyone gives away all that they can spare" {
  set_time_limit(120s)
  keeps_from = each(Int(week_of("23 November")), paydays.size)
  var year = Year()
  for index in 0..52 {
    for giver in Household.all {
      receiver: Household = if giver == :havel { :brandl } else { :havel }
      left = year.revisions[index].unmoved.roof(giver).friday.bread.saved / 10
      loaves = gift.Loaves.of(if index < keeps_from { 99 } else { left }) else continue
      year.pencil(index, offer_of(giver, receiver, loaves, 0))
    }

    for errand in Errand.all { year.move(index, errand, 0) }
  }

  plain = year.weeks().map(it => PlainWeek(it.index, offers: it.offers, moves: it.moves))
  for household in Household.all {
    for unit in Unit.all {
      Tally { spent, saved, spoiled, wage } = year.tally(household, unit)
      expect Sums { spent, saved, spoiled, wage } == plain_book.year_sums(plain, household, unit)
    }
  }
}

fn expect_repeat_matches(steps: [(WeekIndex, Step)], from: WeekIndex, wanted: Offer) {
  var year = Year()
  for (index, step) in steps { take_step(edit year, index, step) }
  before = copy year
  done = year.repeat(from, wanted)
  expect year.revisions[..from + 1] == before.revisions[..from + 1]

  plain = plain_book.after_repeating(steps, from, wanted)
  for index, revision in year.revisions {
    expect revision.redrawn.offers == plain[index].offers
    for errand in Errand.all {
      expect revision.hour(errand) == (plain[index].moves.get(errand) else errand.hour_in(index))
    }

    expect done.returned[index]
      == Errand.all.filter(it => revision.hour(it) != before.revisions[index].hour(it))
  }

  (later, Pair { giver, receiver }) = (plain[from + 1..], wanted.pair)
  were = plain_book.after_repeating(steps, week_of("28 December"), wanted)[from + 1..]
  for (household, was_wet) in [(giver, done.giver_was_wet), (receiver, done.receiver_was_wet)] {
    expect was_wet == were.sum(it => it.wet_hours(household).size)
    expect year.wet_hours_after(from, household) == later.sum(it => it.wet_hours(household).size)
  }

  var bread = Copies { weeks: 0, amount: 0, short: 0, missing: 0 }, notes = 0
  for index in from + 1..52 {
    made = plain[index].offers.first_where(it => it.pair == wanted.pair) else {
      bread.missing += 1
      continue
    }

    bread.weeks += 1
    bread.amount += made.loaves * 10
    notes += made.loaves * records.friday_prices[index]
    if made != wanted { bread.short += 1 }
  }

  expect year.copies_after(from, wanted, :bread) == bread
  expect year.copies_after(from, wanted, :banknotes) == Copies { ..bread, amount: notes }

  once = copy year
  _ = year.repeat(from, wanted)
  expect year == once
}

// These copies change older gifts, follow others, stop short, aren't made, and send purchases back.
test "a repeat from either end of the year matches the plain book, among other gifts and moves" {
  set_time_limit(120s)
  from = week_of(each("5 January", "5 October", "21 December", "28 December"))
  wanted = each(offer_of(:brandl, :havel, 8, 45), offer_of(:havel, :brandl, 7, 167))
  steps: List<(WeekIndex, Step)> = [
    (week_of("12 October"), :drag(:coal_yard, 0)),
    (week_of("12 October"), :drag(:market, 3)),
    (week_of("19 October"), :drag(:coal_yard, 0)),
    (week_of("26 October"), :pencil(Offer { ..wanted, loaves: 1, brought: 0 })),
    (week_of("26 October"), :pencil(offer_of(:lenz, :havel, 2, 9))),
    (week_of("2 November"), :pencil(offer_of(:havel, :tull, 99, 9))),
    (week_of("9 November"), :pencil(offer_of(:brandl, :tull, 99, 9))),
    (week_of("28 December"), :pencil(Offer { ..wanted, loaves: 99 })),
  ]

  expect_repeat_matches(steps, from, wanted)
}

// The steps and the repeat fall in the last six weeks, so that they meet, and the plain book is
// quick.
type LateWeek = Int where 46 <= it < 52
type LateSteps = List<(LateWeek, Step)> where it.size <= 8

test "a repeat matches the plain book, whatever was done before" (
  steps: LateSteps,
  from: LateWeek,
  wanted: Offer,
) {
  set_time_limit(120s)
  expect_repeat_matches(steps.map(((index, step)) => (WeekIndex(index), step)), from, wanted)
}
