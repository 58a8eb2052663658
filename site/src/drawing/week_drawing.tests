// These measure what's drawn for each week, and compare it with the plain book.
import test_tabs { BrowserTab, css, open_tab, wait }
import ../rules/tally { Unit }
import ../testing/driving { give, open_week, turn_to }
import ../testing/fixtures { a_crowd_of_offers, paydays, week_of }
import ../testing/plain_book { PlainWeek, RecordedGift, Step }
import ../testing/reading { corners, curve, house_of, outline, printed, x_of }
import ../town/households { Household }

with test_tabs

// Where a house's week lies, and how thick a slice is there.
type Scale { left: F64, width: F64, slice: F64 }

const large = Scale { left: 136.0, width: 756.0, slice: 0.32 }

fn week_scale(household: Household) -> Scale {
  if household == :brandl { return large }
  Scale { left: 40.0 + 200.0 * F64(household.place()), width: 120.0, slice: 0.075 }
}

fn street_scale(household: Household, index: Int) -> Scale {
  if household == :brandl {
    Scale { left: 22.0 + 37.0 * F64(index % 26), width: 32.0, slice: 0.055 }
  } else {
    Scale { left: 40.0 + 190.0 * F64(household.place()), width: 72.0, slice: 0.055 }
  }
}

// January's scale has 40 drells to a slice, and a roof is cut off far above the sheet.
fn Scale.thickness(self, amount: Int, unit: Unit) -> F64 {
  slices = if unit == :bread { F64(amount) } else { F64(amount) / 40.0 }
  min(slices * @slice, 2000.0)
}

fn Scale.hour_at(self, x: F64) -> Int { ((x - @left) * 168.0 / @width).round().to_int_clamped() }

// A layer's path runs along its top and back along its bottom. This is its thickness at the end of
// each hour where it has corners.
fn profile(tab: BrowserTab, selector: Str, scale: Scale) -> Map<Int, F64> {
  points = corners(tab, selector)
  var found = Map<Int, F64>()
  for i, (x, top) in points[..points.size / 2] {
    found[scale.hour_at(x)] = points[points.size - 1 - i].1 - top
  }

  found
}

fn expect_layers(
  tab: BrowserTab,
  saved: Str,
  spoiled: Str,
  scale: Scale,
  week: PlainWeek,
  household: Household,
  unit: Unit = :bread,
) {
  roof = profile(tab, saved, scale)
  expect roof.keys().min() == 0 and roof.keys().max() == week.reach(household)
  for hour, thickness in roof {
    amount = week.sums(household, unit, hour: hour).saved
    expect thickness.is_near(scale.thickness(amount, unit), 0.11)
  }

  shavings = profile(tab, spoiled, scale)
  expect shavings.has(0) and shavings.has(168)
  for hour, thickness in shavings {
    amount = week.sums(household, unit, hour: hour).spoiled
    expect thickness.is_near(scale.thickness(amount, unit), 0.11)
  }
}

// A streak falls in the middle of its hour.
fn rainy_hours(tab: BrowserTab, selector: Str, scale: Scale) -> List<Int> {
  outline(tab, selector).split('M').list()[1..].map(streak => {
    x = streak.cut(' ').0.to_float() else panic("{streak} isn't a streak")
    scale.hour_at(x - scale.width / 168.0 / 2.0)
  })
}

// A small house only has room for a streak every `step` hours, but no shower may go unseen.
fn expect_showers(streaks: [Int], wet_hours: [Int], step: Int) {
  expect streaks.all(streak => wet_hours.has(streak))
  for hour in wet_hours {
    near = streaks.filter(it => (it - hour).abs() < step and is_one_shower(wet_hours, it, hour))
    if streaks.has(hour) { expect near == [hour] } else { expect not near.is_empty() }
  }
}

fn is_one_shower(wet_hours: [Int], a: Int, b: Int) -> Bool {
  wet_hours.count(hour => min(a, b) <= hour <= max(a, b)) == (a - b).abs() + 1
}

fn expect_house(tab: BrowserTab, week: PlainWeek) {
  expect_layers(tab, "#roof", "#shavings", large, week, :brandl)
  friday = week.sums(:brandl, :bread)
  expect tab.texts(css(".dimension .amount"))
    == [friday.wage, friday.spent, friday.saved, friday.spoiled].map(it => printed(it, :bread))
  expect rainy_hours(tab, "#rain", large) == week.wet_hours(:brandl)

  expect tab.count(css(".awning")) == week.gifts_to(:brandl).size
  for gift in week.gifts_to(:brandl) {
    awning = "#awning-{gift.favor.name}"
    expect tab.attribute(css(awning), "transform")
      == "translate({x_of(F64(gift.favor.brought)).to_fixed(1)} 292.2)"
    expect (tab.attribute(css("{awning} .dry"), "width") else "").to_float()
      == 4.5 * F64(gift.hours())
  }

  offers = week.offers.filter(it => it.pair.receiver == :brandl)
  expect tab.count(css(".cloth")) == offers.size
  for offer in offers {
    awning = "#awning-{offer.pair.giver.name}-to-brandl"
    place = tab.attribute(css(awning), "transform") else ""
    expect place.starts_with("translate({x_of(F64(offer.brought)).to_fixed(1)} ")
    expect (tab.attribute(css("{awning} .dry"), "width") else "").to_float()
      == 4.5 * F64(min(4 * offer.loaves, 168 - offer.brought))
  }
}

fn expect_cottage(
  tab: BrowserTab,
  id: Str,
  scale: Scale,
  rain_step: Int,
  week: PlainWeek,
  household: Household,
) {
  expect_layers(tab, "{id} .saved", "{id} .spoiled", scale, week, household)
  expect_showers(rainy_hours(tab, "{id} .drizzle", scale), week.wet_hours(household), rain_step)

  given = week.gifts.filter(gift => gift.favor.giver == household)
  offered = week.offers.filter(it => it.pair.giver == household)
  expect tab.count(css("{id} .gift")) == given.size + offered.size
  for offer in offered {
    piece =
      profile(tab, "{id} .penciled.piece-{household.name}-to-{offer.pair.receiver.name}", scale)
    expect piece.keys().min() == 0
    expect piece.all(
      (_, thickness) => thickness.is_near(F64(offer.loaves * 10) * scale.slice, 0.11)
    )
  }

  for gift in given {
    piece = profile(tab, "{id} .piece-{gift.favor.name}", scale)
    expect piece.keys().min() == gift.favor.bought
    expect piece.all((_, thickness) => thickness.is_near(F64(gift.slices) * scale.slice, 0.11))
  }

  spans = List.filled_by(tab.count(css("{id} .shelter")), i => {
    ends = corners(tab, "{id} :nth-child({i + 1} of .shelter)")
    (scale.hour_at(ends[0].0), scale.hour_at(ends[1].0))
  })

  recorded =
    week.gifts_to(household).map(it => (Int(it.favor.brought), it.favor.brought + it.hours()))
  penciled = week.offers
    .filter(it => it.pair.receiver == household)
    .map(it => (Int(it.brought), min(it.brought + 4 * it.loaves, 168)))
  expect spans.sorted() == (recorded + penciled).sorted()
  expect tab.count(css("{id} .shelter.penciled")) == penciled.size
}

test "every week's roofs, rain and awnings are drawn to their figures" {
  set_time_limit(300s)
  is_hurried = each(false, true)
  tab = open_tab("/")
  for index, date in paydays {
    turn_to(tab, date)
    if is_hurried { tab.click("All on payday") }
    week = if is_hurried { plain_book.all_on_payday(index) } else { PlainWeek(index) }
    expect_house(tab, week)
    for neighbor in households.neighbors {
      expect_cottage(tab, "#neighbor-{neighbor.name}", week_scale(neighbor), 5, week, neighbor)
    }
  }
}

test "penciled gifts are drawn to their figures, in the week and in the street" {
  set_time_limit(300s)
  date = each("5 January", "2 November")
  index = week_of(date)
  tab = open_week(date)
  var steps = List<Step>()
  for offer in a_crowd_of_offers() {
    give(tab, offer.pair.giver, offer.pair.receiver, offer.loaves, offer.brought)
    steps.push(:pencil(offer))
  }

  week = plain_book.after_steps(index, steps)
  expect_house(tab, week)
  for neighbor in households.neighbors {
    expect_cottage(tab, "#neighbor-{neighbor.name}", week_scale(neighbor), 5, week, neighbor)
  }

  tab.click("Pull back")
  expect_cottage(tab, house_of(date), street_scale(:brandl, index), 16, week, :brandl)
}

test "every house in the street is drawn to its own week's figures" {
  set_time_limit(120s)
  tab = open_tab("/")
  tab.click("All on payday")
  tab.click("Pull back")
  for index, date in paydays {
    week = if date == "12 October" { plain_book.all_on_payday(index) } else { PlainWeek(index) }
    expect_cottage(tab, house_of(date), street_scale(:brandl, index), 16, week, :brandl)
  }

  chosen = week_of("12 October")
  for neighbor in households.neighbors {
    scale = street_scale(neighbor, chosen)
    expect_cottage(tab, "#neighbor-{neighbor.name}", scale, 7, PlainWeek(chosen), neighbor)
  }
}

test "in banknotes, every roof is as thick as the notes that are left" {
  set_time_limit(300s)
  tab = open_tab("/")
  tab.click("Banknotes")
  wait(2s)
  var weeks = List<PlainWeek>()
  for index, date in paydays {
    turn_to(tab, date)
    is_hurried = index % 5 == 0
    if is_hurried { tab.click("All on payday") }
    week = if is_hurried { plain_book.all_on_payday(index) } else { PlainWeek(index) }
    expect_layers(tab, "#roof", "#shavings", large, week, :brandl, unit: :banknotes)
    for neighbor in households.neighbors {
      (id, scale) = ("#neighbor-{neighbor.name}", week_scale(neighbor))
      expect_layers(tab, "{id} .saved", "{id} .spoiled", scale, week, neighbor, unit: :banknotes)
    }

    weeks.push(week)
  }

  tab.click("Pull back")
  for index, week in weeks {
    (id, scale) = (house_of(paydays[index]), street_scale(:brandl, index))
    expect_layers(tab, "{id} .saved", "{id} .spoiled", scale, week, :brandl, unit: :banknotes)
  }
}

// It leaves its giver's house at the hour of the notch, and comes to the middle of the awning.
fn expect_line(tab: BrowserTab, selector: Str, gift: RecordedGift, giver: Scale, receiver: Scale) {
  [(from, _), _, _, (to, _)] = curve(tab, selector)
  expect giver.hour_at(from) == gift.favor.bought
  expect receiver.hour_at(to) == gift.favor.brought + gift.hours() / 2
}

test "every gift's line runs from its notch to its awning, in its week and in the street" {
  set_time_limit(300s)
  tab = open_tab("/")
  tab.click(each("Bread", "Banknotes"))
  wait(2s)
  weeks = List.filled_by(52, index => PlainWeek(index))
  for index, week in weeks {
    turn_to(tab, paydays[index])
    expect tab.count(css(".gift-line")) == week.gifts.size
    for gift in week.gifts {
      line = "#gift-{gift.favor.name} :is(.thread, .between)"
      expect_line(tab, line, gift, week_scale(gift.favor.giver), week_scale(gift.favor.receiver))
    }
  }

  tab.click("Pull back")
  for index, week in weeks {
    for gift in week.gifts.filter(it => [it.favor.giver, it.favor.receiver].has(:brandl)) {
      favor = gift.favor
      place = weeks[..index + 1].count(it => it.gifts.any(other => other.favor == favor))
      line = "#bond-{favor.name} :nth-child({place} of .line) .thread"
      (giver, receiver) = (street_scale(favor.giver, index), street_scale(favor.receiver, index))
      expect_line(tab, line, gift, giver, receiver)
    }
  }
}

test "the days are named under their own hours" {
  tab = open_tab("/")
  expect tab.texts(css(".days text")) == ["Fri", "Sat", "Sun", "Mon", "Tue", "Wed", "Thu", "Fri"]
  expect tab.attribute(css(".days text", text: "Mon"), "x") == "460"
}
