import ../../testing/fixtures { offer_of, week_of }
import ../tally { Unit }

test "every favor in the records is paid in full, and lands in a gap of its own" {
  week = Week(each(0..52))
  favors = Favor.all.filter(it => records.is_done_in(it, week.index))
  expect week.awnings().map(it => it.gift) == favors.map(it => Gift.recorded(it))
  for i, awning in week.awnings() {
    favor = favors[i]
    expect awning.notch.depth(:bread) == favor.loaves * 10 and favor.bought <= favor.brought
    expect week.covers(favor.receiver).count(it => it == :awning(awning.gift)) == favor.loaves * 4
  }
}

test "the lane receives just what it gives" {
  week = Week(each(0..52))
  for unit in Unit.all {
    notches = Household.all.flat_map(household => week.roof(household).notches)
    given = notches.filter(it => it.purchase.purpose is :gift(_)).sum(it => it.depth(unit))
    awnings = Household.all.flat_map(household => week.awnings_over(household))
    expect given == awnings.sum(it => it.notch.depth(unit))
  }
}

test "rain falls wherever there's neither roof nor awning" {
  covers = Week(week_of("12 October")).covers(:brandl)
  expect covers[76] == :roof and covers[77] == :rain and covers[92] == :rain
  expect covers[93] == :awning(:recorded(:soup))
    and covers[108] == :awning(:recorded(:soup))
    and covers[109] == :rain
  expect covers.count(it => it == :rain) == 168 - 77 - (16 + 20 + 12 + 12)
}

test "an hour goes to the roof, then to a recorded gift, then to the oldest penciled one" {
  week = Week(week_of("12 October"), offers: [
    offer_of(:sabo, :brandl, 3, 73), offer_of(:lenz, :brandl, 6, 73),
  ])
  (older, newer) = (Gift.penciled(week.offers[0].pair), Gift.penciled(week.offers[1].pair))
  covers = week.covers(:brandl)
  expect covers[76] == :roof and covers[77] == :awning(older) and covers[84] == :awning(older)
  expect covers[85] == :awning(newer) and covers[93] == :awning(:recorded(:soup))
  expect week.awnings()[week.awnings().size - 2..].map(it => week.hours_of(it))
    == [Hours { covered: 8, roofed: 4, shared: 0 }, Hours { covered: 8, roofed: 4, shared: 12 }]
}

test "a penciled gift is cut at payday's price, and its awning stops at the next payday" {
  week = Week(week_of("12 October"), offers: [offer_of(:lenz, :brandl, 4, 167)])
  awning = week.awning(:penciled(week.offers[0].pair)) else panic("no awning")
  expect week.roof(:lenz).notches[0] == awning.notch and awning.notch.purchase.hour == 0
  expect awning.notch.depth(:banknotes) == 4 * 6_850_000
  expect (awning.brought, awning.until()) == (167, 168)
}
