import ../plain_book { PlainWeek, Sums }

test "coal bought on payday carries October's roof from Monday into Tuesday" {
  var revision = Revision(40)
  revision.move(:coal_yard, 0)

  // A loaf was 6,850,000 on payday, and 10,240,890 on Monday morning. The coal costs eight.
  expect revision.saving(:banknotes) == 8 * (10_240_890 - 6_850_000)
  expect revision.hours_gained() == 93 - 77
}

test "an errand stops at payday and at its recorded hour" {
  var revision = Revision(40)
  revision.move(:market, -5)
  expect revision.hour(:market) == 0
  revision.move(:market, 500)
  expect revision == Revision(40)
}

test "on 12 October, neither the errand that ends the roof nor a later one can be moved" {
  var revision = Revision(40)
  revision.move(each(Errand.monday_bread, Errand.soap), 0)
  expect revision == Revision(40)
}

test "what was paid in full can be moved, and in ten weeks so can what ends the roof" {
  ten_weeks = [
    "1 June", "22 June", "3 August", "24 August", "7 September", "21 September", "5 October",
    "2 November", "9 November", "16 November",
  ]

  index = each(0..52)
  revision = Revision(index)
  for errand in Errand.all {
    notch = notch_of(errand, revision.unmoved)
    is_freed = notch.depth(:banknotes) > 0 and ten_weeks.has(calendar.date_text(index))
    expect revision.can_move(errand) == (notch.is_paid_in_full() or is_freed)
  }
}

test "every errand's latest hour is the plain book's, whatever else has been moved" {
  index = each(0..52)
  var revision = Revision(index)
  for errand in Errand.all {
    just_before = Hour(errand.hour_in(index) - 1)
    revision.move(errand, just_before)
    expect revision.hour(errand) == plain_book.dragged(index, [(errand, just_before)]).moves[errand]
    revision.move(errand, 0)
  }
}

test "no moves make the week worse, or touch a gift" (
  index: WeekIndex,
  moves: List<(Errand, Hour)>,
) {
  var revision = Revision(index)
  for (errand, hour) in moves { revision.move(errand, hour) }

  expect revision.saving(:bread) >= 0 and revision.saving(:banknotes) >= 0
  expect revision.hours_gained() >= 0
  for errand in Errand.all {
    if revision.redrawn.moves.has(errand) or notch_of(errand, revision.unmoved).is_paid_in_full() {
      expect notch_of(errand, revision.redrawn).is_paid_in_full()
    }
  }

  expect gifts(revision.redrawn) == gifts(revision.unmoved)
}

fn gifts(week: Week) -> List<Int> { week.awnings().map(awning => awning.notch.depth(:bread)) }

test "every week matches the plain book, as recorded and with all on payday" {
  index = each(0..52)
  var revision = Revision(index)
  for errand in Errand.all { revision.move(errand, 0) }
  expect_match(revision.unmoved, PlainWeek(index))
  expect_match(revision.redrawn, plain_book.all_on_payday(index))
}

test "a week matches the plain book after any drags" (
  index: WeekIndex,
  drags: List<(Errand, Hour)>,
) {
  var revision = Revision(index)
  for (errand, hour) in drags { revision.move(errand, hour) }
  expect_match(revision.redrawn, plain_book.dragged(index, drags))
}

fn expect_match(week: Week, plain: PlainWeek) {
  for household in Household.all {
    for hour in 0..=168 {
      for unit in Unit.all {
        tally.Tally { spent, saved, spoiled, wage } =
          week.roof(household).purse_at(hour).tally(unit)
        expect Sums { spent, saved, spoiled, wage } == plain.sums(household, unit, hour: hour)
      }
    }

    expect week.roof(household).reach() == plain.reach(household)
    wet_hours = plain.wet_hours(household)
    for hour, cover in week.covers(household) { expect (cover is :rain) == wet_hours.has(hour) }
  }

  expect week.awnings()
      .map(it => (it.gift, Int(it.notch.depth(:bread)), Int(it.notch.depth(:banknotes))))
    == plain.gifts
      .sorted_by(it => Int(it.favor))
      .map(it => (Gift.recorded(it.favor), it.slices, it.notes))
}

test "single steps visit each of an errand's hours once, out to payday and back" {
  var revision = Revision(each(0..52))
  reach = revision.unmoved.roof(:brandl).reach()
  errand = Errand.all.filter(it => revision.recorded_hour(it) <= reach).last() else panic("none")
  count = revision.latest_move(errand).map(latest => latest + 1) else 0
  hours = List.filled_by(count, hour => hour) + [Int(revision.recorded_hour(errand))]
  for hour in reverse hours[..count] {
    revision.move(errand, revision.hour_after_step(errand, -1))
    expect revision.hour(errand) == hour
  }

  for hour in hours[1..] {
    revision.move(errand, revision.hour_after_step(errand, 1))
    expect revision.hour(errand) == hour
  }
}
