import test_tabs { BoundingBox, BrowserTab, css, wait }
import ../testing/driving { ask_for, open_week, pencil }
import ../testing/reading { outline, x_of }

with test_tabs

fn boxes(tab: BrowserTab, selector: Str) -> List<BoundingBox> {
  if tab.count(css(selector)) == 0 { [] } else { tab.bounding_boxes(css(selector)) }
}

test "however early the roof ends, its labels are on the sheet and clear of each other" {
  set_time_limit(300s)
  tab = open_week(each("5 January", "16 November"))
  tab.resize(each(390, 1440), 900)
  wait(1s)
  pencil(tab, :brandl, :havel)
  for loaves in [1, 6, 12, 18, 24, 30, 40, 50, 99] {
    ask_for(tab, loaves)
    sheet = tab.bounding_box(css("#week"))
    end = boxes(tab, "#end + .hand")
    others = boxes(tab, "#week :is(.tone-spoiled, .scenery, .hint) .hand")
    for box in end + others {
      expect box.x >= sheet.x and box.y >= sheet.y and box.x + box.width <= sheet.x + sheet.width
    }

    expect not end.any(box => others.any(it => it.overlaps(box)))
  }

  expect boxes(tab, "#end + .hand").size == 1
}

test "the hint goes to a tag that can move, and there's none if no tag can" {
  tab = open_week("5 January")
  pencil(tab, :brandl, :havel)
  ask_for(tab, 42)
  expect tab.count(css(".movable")) == 2
  expect outline(tab, "#week .hint > path").starts_with("M{x_of(21.0) - 56.0} ")
  ask_for(tab, 57)
  expect tab.count(css(".movable, #week .hint")) == 0 and tab.is_disabled("All on payday")
  expect tab.texts(css("#what-if p"))
    == ["Their gifts leave so little that no purchase can be made earlier."]
}
