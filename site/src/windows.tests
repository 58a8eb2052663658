// These measure the page in windows that are wider than they're tall.
import test_tabs { BoundingBox, BrowserTab, css, open_blank_tab, wait }
import ./reading { heading, x_of }

with test_tabs

fn open_window(width: Int, height: Int) -> (BrowserTab, BoundingBox) {
  tab = open_blank_tab()

  // A touch screen has larger buttons, which leave less room.
  tab.add_touch_screen()
  tab.resize(width, height)
  tab.visit("/")
  wait(1s)
  (tab, BoundingBox { x: 0.0, y: 0.0, width: F64(width), height: F64(height) })
}

fn is_inside(inner: BoundingBox, outer: BoundingBox) -> Bool {
  outer.x <= inner.x <= outer.x + outer.width - inner.width
    and outer.y <= inner.y <= outer.y + outer.height - inner.height
}

// The story's heading and note are in the window with these parts, and cover none of them.
fn expect_in_sight(tab: BrowserTab, window: BoundingBox, parts: Str) {
  told = tab.bounding_boxes(css("#story :is(h2, blockquote)"))
  margins = tab.bounding_boxes(css("aside, #story"))
  expect told.size == 2
  expect not tab.bounding_box(css(".drawing")).overlaps(tab.bounding_box(css(".ruler")))
  for box in told {
    expect is_inside(box, window) and margins.all(it => is_inside(box, it))
  }

  for box in tab.bounding_boxes(css("{parts}, .ruler")) {
    expect is_inside(box, window) and not told.any(it => it.overlaps(box))
  }
}

test "in a small window, the story is in sight beside the week and the street" {
  set_time_limit(120s)
  (width, height) = each((900, 600), (844, 390), (667, 375))
  (tab, window) = open_window(width, height)
  tab.point_at(css("#week"), x_of(36.5), 200.0)
  expect heading(tab) == "The roof, Sunday 12 am"
  expect_in_sight(tab, window, "#week, #week .hotspot")

  tab.click("Pull back")
  wait(1s)
  tab.point_at(css("#street"), 40.0, 120.0)
  expect heading(tab) == "Ilka Brandl’s diary, 5 January"
  expect_in_sight(tab, window, "#street, #street :is(.house, .hotspot, .month)")
}
