import ./tally { Unit }

test "in January the Brandls' roof spans the week easily" {
  roof = Week(each(0..4)).roof(:brandl)
  expect roof.reach() == 168 and roof.friday.bread.saved >= 100
}

test "from October to late November their roof ends on Monday" {
  reach = Week(each(39..=46)).roof(:brandl).reach()
  expect calendar.day_names[calendar.day_of(reach)] == "Monday"
}

test "every favor in the records is paid in full, and lands in a gap of its own" {
  week = Week(each(0..52))
  favors = Favor.all.filter(it => records.is_done_in(it, week.index))
  expect week.awnings().map(it => it.gift) == favors.map(it => Gift.recorded(it))
  for i, awning in week.awnings() {
    favor = favors[i]
    expect awning.notch.depth(:bread) == favor.loaves * 10 and favor.bought <= favor.brought
    expect week.covers(favor.receiver).count(it => it == :awning(awning.gift)) == favor.loaves * 4
  }
}

test "the lane receives just what it gives" {
  week = Week(each(0..52))
  for unit in Unit.all {
    notches = Household.all.flat_map(household => week.roof(household).notches)
    given = notches.filter(it => it.purchase.purpose is :gift(_)).sum(it => it.depth(unit))
    awnings = Household.all.flat_map(household => week.awnings_over(household))
    expect given == awnings.sum(it => it.notch.depth(unit))
  }
}

test "rain falls wherever there's neither roof nor awning" {
  covers = Week(40).covers(:brandl)
  expect covers[76] == :roof and covers[77] == :rain and covers[92] == :rain
  expect covers[93] == :awning(:recorded(:soup))
    and covers[108] == :awning(:recorded(:soup))
    and covers[109] == :rain
  expect covers.count(it => it == :rain) == 168 - 77 - (16 + 20 + 12 + 12)
}
