import ../testing/fixtures { offer_of, paydays, week_of }
import ../testing/plain_book { PlainWeek, Step, Sums }
import ../testing/stepping { take_step }
import ./year { Year }

test "coal bought on payday carries October's roof from Monday into Tuesday" {
  var revision = Revision(week_of("12 October"))
  revision.move(:coal_yard, 0)

  // A loaf was 6,850,000 on payday, and 10,240,890 on Monday morning. The coal costs eight.
  expect revision.saving(:banknotes) == 8 * (10_240_890 - 6_850_000)
  expect revision.hours_gained() == 93 - 77
}

test "an errand stops at payday and at its recorded hour" {
  var revision = Revision(week_of("12 October"))
  revision.move(:market, -5)
  expect revision.hour(:market) == 0
  revision.move(:market, 500)
  expect revision == Revision(week_of("12 October"))
}

test "on 12 October, neither the errand that ends the roof nor a later one can be moved" {
  var revision = Revision(week_of("12 October"))
  revision.move(each(Errand.monday_bread, Errand.soap), 0)
  expect revision == Revision(week_of("12 October"))
}

test "what was paid in full can be moved, and in ten weeks so can what ends the roof" {
  ten_weeks = [
    "1 June", "22 June", "3 August", "24 August", "7 September", "21 September", "5 October",
    "2 November", "9 November", "16 November",
  ]

  index = each(0..52)
  revision = Revision(index)
  for errand in Errand.all {
    notch = notch_of(errand, revision.unmoved)
    is_freed = notch.depth(:banknotes) > 0 and ten_weeks.has(paydays[index])
    expect revision.can_move(errand) == (notch.is_paid_in_full() or is_freed)
  }
}

test "every errand's latest hour is the plain book's, whatever else has been moved" {
  index = each(0..52)
  var revision = Revision(index)
  for errand in Errand.all {
    just_before = Hour(errand.hour_in(index) - 1)
    revision.move(errand, just_before)
    expect revision.hour(errand) == plain_book.dragged(index, [(errand, just_before)]).moves[errand]
    revision.move(errand, 0)
  }
}

test "no moves make the week worse, or touch a gift" (
  index: WeekIndex,
  moves: List<(Errand, Hour)>,
) {
  var revision = Revision(index)
  for (errand, hour) in moves { revision.move(errand, hour) }

  expect revision.saving(:bread) >= 0 and revision.saving(:banknotes) >= 0
  expect revision.hours_gained() >= 0
  for errand in Errand.all {
    if revision.redrawn.moves.has(errand) or notch_of(errand, revision.unmoved).is_paid_in_full() {
      expect notch_of(errand, revision.redrawn).is_paid_in_full()
    }
  }

  expect gifts(revision.redrawn) == gifts(revision.unmoved)
}

fn gifts(week: Week) -> List<Int> { week.awnings().map(awning => awning.notch.depth(:bread)) }

test "every week matches the plain book, as recorded and with all on payday" {
  index = each(0..52)
  var revision = Revision(index)
  for errand in Errand.all { revision.move(errand, 0) }
  expect_match(revision.unmoved, PlainWeek(index))
  expect_match(revision.redrawn, plain_book.all_on_payday(index))
}

test "a week matches the plain book after any drags" (
  index: WeekIndex,
  drags: List<(Errand, Hour)>,
) {
  var revision = Revision(index)
  for (errand, hour) in drags { revision.move(errand, hour) }
  expect_match(revision.redrawn, plain_book.dragged(index, drags))
}

fn expect_match(week: Week, plain: PlainWeek) {
  for household in Household.all {
    for hour in 0..=168 {
      for unit in Unit.all {
        tally.Tally { spent, saved, spoiled, wage } =
          week.roof(household).purse_at(hour).tally(unit)
        expect Sums { spent, saved, spoiled, wage } == plain.sums(household, unit, hour: hour)
      }
    }

    expect week.roof(household).reach() == plain.reach(household)
    wet_hours = plain.wet_hours(household)
    for hour, cover in week.covers(household) { expect (cover is :rain) == wet_hours.has(hour) }
  }

  expect week.awnings()
      .filter(it => it.gift is :recorded(_))
      .map(it => (it.gift, Int(it.notch.depth(:bread)), Int(it.notch.depth(:banknotes))))
    == plain.gifts
      .sorted_by(it => Int(it.favor))
      .map(it => (Gift.recorded(it.favor), it.slices, it.notes))

  expect week.offers == plain.offers
  for offer in plain.offers {
    awning = week.awning(:penciled(offer.pair)) else panic("no awning")
    hours = week.hours_of(awning)
    expect (hours.covered, hours.roofed, hours.shared) == plain.hours_of(offer)
  }
}

test "single steps visit each of an errand's hours once, out to payday and back" {
  var revision = Revision(each(0..52))
  reach = revision.unmoved.roof(:brandl).reach()
  errand = Errand.all.filter(it => revision.recorded_hour(it) <= reach).last() else panic("none")
  count = revision.latest_move(errand).map(latest => latest + 1) else 0
  hours = List.filled_by(count, hour => hour) + [Int(revision.recorded_hour(errand))]
  for hour in reverse hours[..count] {
    revision.move(errand, revision.hour_after_step(errand, -1))
    expect revision.hour(errand) == hour
  }

  for hour in hours[1..] {
    revision.move(errand, revision.hour_after_step(errand, 1))
    expect revision.hour(errand) == hour
  }
}

// Every gift is paid in full, no hour is credited twice, and penciled gifts make nobody wetter but
// their givers. All three are read from the week itself, and not from the plain book.
fn expect_no_harm(revision: Revision) {
  (shown, unpenciled) = (revision.redrawn, revision.unpenciled())
  for household in Household.all {
    notches = shown.roof(household).notches
    expect notches.all(it => it.purchase.purpose is not :gift(_) or it.is_paid_in_full())

    covered = shown.awnings_over(household).sum(it => shown.hours_of(it).covered)
    expect shown.roof(household).reach() + covered + shown.wet_hours(household) == 168

    if shown.offers.any(it => it.pair.giver == household) { continue }
    without = unpenciled.covers(household)
    for hour, cover in shown.covers(household) { expect cover != :rain or without[hour] == :rain }
  }
}

fn expect_steps_match(index: WeekIndex, steps: [Step]) {
  var year = Year()
  for step in steps {
    take_step(edit year, index, step)
    expect_no_harm(year.revisions[index])
  }

  expect_match(year.revisions[index].redrawn, plain_book.after_steps(index, steps))
}

type Steps = List<Step> where it.size <= 12

test "a week matches the plain book, whatever is penciled, moved or rubbed out" (
  index: WeekIndex,
  steps: Steps,
) {
  set_time_limit(120s)
  expect_steps_match(index, steps)
}

test "in every week, a hurried week matches the plain book as the Brandls give more and more" {
  set_time_limit(120s)
  (index, loaves) = (each(0..52), each(3, 8, 20, 99))
  hurry = Errand.all.map(errand => Step.drag(errand, errand.usual_hour / 2))
  expect_steps_match(index, hurry + [Step.pencil(offer_of(:brandl, :havel, loaves, 45))])
}

test "in every week, everyone can give as much as the plain book allows, and then no more" {
  set_time_limit(120s)
  offers = Household.all.flat_map(giver => {
    others = Household.all.filter(it => it != giver)
    [
      offer_of(giver, others[0], 2, 100),
      offer_of(giver, others[1], 99, 0),
      offer_of(giver, others[2], 1, 0),
    ]
  })

  expect_steps_match(each(0..52), offers.map(offer => Step.pencil(offer)))
}

test "a changed gift keeps its place, and one that's rubbed out and made again goes last" {
  (lenz, gorse) =
    (Pair { giver: :lenz, receiver: :brandl }, Pair { giver: :gorse, receiver: :brandl })
  var revision = Revision(week_of("12 October"))
  revision.pencil(offer_of(:lenz, :brandl, 4, 77))
  revision.pencil(offer_of(:gorse, :brandl, 6, 89))
  revision.pencil(offer_of(:lenz, :brandl, 5, 9))
  expect revision.redrawn.offers.map(it => it.pair) == [lenz, gorse]
  revision.rub_out(lenz)
  revision.pencil(offer_of(:lenz, :brandl, 4, 77))
  expect revision.redrawn.offers.map(it => it.pair) == [gorse, lenz]
  for pair in [lenz, gorse] { revision.rub_out(pair) }
  expect revision == Revision(week_of("12 October"))
}
