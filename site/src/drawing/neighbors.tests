import test_tabs { open_tab }
import ../testing/reading { corners, outline, x_of }

with test_tabs

test "a neighbor's cottage has its own rain, and the Brandls' gift to it" {
  tab = open_tab("/")

  // Mr Gorse's roof ends at hour 117, and the lesson covers hours 158 to 162. A streak is drawn for
  // every fifth hour.
  expect corners(tab, "#neighbor-gorse .shelter").map(it => it.0) == [552.9, 555.7]
  expect outline(tab, "#neighbor-gorse .drizzle").starts_with("M523.9 ")
  line = outline(tab, "#gift-lesson .thread")
  expect line.starts_with("M{x_of(9.0)} ") and line.ends_with(" 554.3 570.4")
}
