import test_tabs { BoundingBox, BrowserTab, css, open_tab, wait }

with test_tabs

// Presses the slider that lies over a bar, at a fraction of the way across that bar.
fn press_bar(tab: BrowserTab, bar: BoundingBox, across: F64) {
  tab.point_at("Week", bar.x + bar.width * across - tab.bounding_box("Week").x, 8.0)
  tab.pointer_down()
  tab.pointer_up()
}

test "on a phone, the bar that's marked Feb opens February" {
  tab = open_tab("/")
  tab.resize(360, 700)
  wait(1s)
  press_bar(tab, tab.bounding_box(css(".week", text: "Feb")), 0.5)
  expect tab.texts(css("#date")) == ["Week 5 2 February"]
}
