import test_tabs { BrowserTab, css, open_tab, wait }
import ../reading { give, heading, open_crowded_week, outline, x_of }
import ../story/notes

with test_tabs

fn heading_in_middle(tab: BrowserTab, selector: Str) -> Text {
  (drawing, box) = (tab.bounding_box(css("#week")), tab.bounding_box(css(selector)))
  scale = min(drawing.width / 1000.0, drawing.height / 640.0)
  x = 500.0 + (box.x + box.width / 2.0 - drawing.x - drawing.width / 2.0) / scale
  y = 320.0 + (box.y + box.height / 2.0 - drawing.y - drawing.height / 2.0) / scale
  tab.point_at(css("#week"), x, y)
  heading(tab)
}

test "over the Brandls, no awning hides another, and each tells its own story" {
  set_time_limit(120s)
  tab = open_crowded_week()
  wait(1s)
  boxes = tab.bounding_boxes(css(".cloth, .awning .hand"))
  for i, box in boxes { expect not boxes[..i].any(it => it.overlaps(box)) }

  for awning in Week(40, offers: reading.a_crowd_of_offers()).awnings_over(:brandl) {
    told = heading_in_middle(tab, "#awning-{awning.gift.name()} :is(.cloth, .canvas)")
    expect told == notes.on_gift(awning.gift).0
  }
}

test "over a cottage with penciled awnings, each of its awnings tells its own story" {
  set_time_limit(120s)
  tab = open_crowded_week()
  for i, awning in Week(40, offers: reading.a_crowd_of_offers()).awnings_over(:havel) {
    told = heading_in_middle(tab, "#neighbor-havel :nth-child({i + 1} of .shelter)")
    expect told == notes.on_gift(awning.gift).0
  }
}

test "an awning hangs in the top row unless it overlaps one, and the rain stops on it" {
  tab = open_tab("/")
  give(tab, :lenz, :brandl, 4, 77)
  expect tab.attribute(css("#awning-lenz-to-brandl"), "transform") == "translate(482.5 292.2)"
  tab.click("An hour later")
  expect tab.attribute(css("#awning-lenz-to-brandl"), "transform") == "translate(487.0 332.2)"
  streaks = outline(tab, ".rain:not(#rain)").split('M').list()
  expect streaks.count(it => it.ends_with("V332.2")) == 93 - 78
}
