import ../testing/fixtures { week_of }

test "in January the Brandls' roof spans the week easily" {
  roof = Week(each(week_of("5 January")..=week_of("26 January"))).roof(:brandl)
  expect roof.reach() == 168 and roof.friday.bread.saved >= 100
}

test "from October to late November their roof ends on Monday" {
  reach = Week(each(week_of("5 October")..=week_of("23 November"))).roof(:brandl).reach()
  expect calendar.day_names[calendar.day_of(reach)] == "Monday"
}
