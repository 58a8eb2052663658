test "coal bought on payday carries October's roof from Monday into Tuesday" {
  var revision = Revision(40)
  revision.move(:coal_yard, 0)

  // A loaf was 6,850,000 on payday, and 10,240,890 on Monday morning. The coal costs eight.
  expect revision.saving(:banknotes) == 8 * (10_240_890 - 6_850_000)
  expect revision.hours_gained() == 93 - 77
}

test "an errand stops at payday and at its recorded hour" {
  var revision = Revision(40)
  revision.move(:market, -5)
  expect revision.hour(:market) == 0
  revision.move(:market, 500)
  expect revision == Revision(40)
}

test "an errand that wasn't paid for in full can't be moved" {
  var revision = Revision(40)
  revision.move(each(Errand.monday_bread, Errand.soap), 0)
  expect revision == Revision(40)
}

test "in every week, the errands that can be moved are those that were paid in full" {
  revision = Revision(each(0..52))
  for errand in Errand.all {
    expect revision.can_move(errand) == notch_of(errand, revision.recorded).is_paid_in_full()
  }
}

test "no moves make the week worse, or touch a gift" (
  index: WeekIndex,
  moves: List<(Errand, Hour)>,
) {
  var revision = Revision(index)
  for (errand, hour) in moves { revision.move(errand, hour) }

  expect revision.saving(:bread) >= 0 and revision.saving(:banknotes) >= 0
  expect revision.hours_gained() >= 0
  for errand in Errand.all {
    expect was_bought(errand, revision.redrawn) or not revision.can_move(errand)
  }

  expect gifts(revision.redrawn) == gifts(revision.recorded)
}

fn gifts(week: Week) -> List<Int> { week.awnings().map(awning => awning.notch.depth(:bread)) }
