import test_tabs { css, open_tab }
import ../testing/driving { turn_to }
import ../testing/reading { outline, x_of }

with test_tabs

test "rain reaches the floor in just the hours that nothing covers" {
  tab = open_tab("/")
  gaps = [(77, 93), (109, 114), (134, 139), (151, 155), (167, 168)]
  wet_hours = gaps.flat_map(((from, to)) => List.filled_by(to - from, i => from + i))
  streaks = outline(tab, "#rain").split('M').list()[1..]
  expect streaks.size == wet_hours.size
  for i, streak in streaks {
    expect streak.starts_with("{x_of(F64(wet_hours[i]) + 0.5).to_fixed(1)} ")
    expect streak.ends_with("V452.0")
  }

  turn_to(tab, "5 January")
  expect tab.attribute(css("#rain"), "d") == ""
}
