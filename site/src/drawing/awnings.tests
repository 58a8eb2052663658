import test_tabs { BrowserTab, css, open_tab, wait }
import ../story/notes
import ../testing/driving { give, hold, open_crowded_week, turn_to }
import ../testing/fixtures { a_crowd_of_offers, week_of }
import ../testing/reading { facts, heading, outline, tag_y, thickness, x_of }

with test_tabs

test "each awning is as long as its gift, which is missing from the giver's roof" {
  tab = open_tab("/")
  expect tab.count(css(".awning")) == 4
  expect tab.attribute(css("#awning-coal"), "transform") == "translate(649.0 292.2)"
  expect tab.attribute(css("#awning-coal .dry"), "width") == "90"

  // Mr Gorse's cottage is 120 wide and starts at 440, and he pays for the coal at hour 5.
  expect thickness(tab, "#neighbor-gorse .piece-coal", 443.6).is_near(50.0 * 0.075, 0.11)
  line = outline(tab, "#gift-coal .thread")
  expect line.starts_with("M443.6 ") and line.ends_with(" {x_of(124.0).to_fixed(1)} 455.0")

  turn_to(tab, "5 January")
  expect tab.count(css(".awning, .gift, .shelter, .gift-line")) == 0
}

fn heading_in_middle(tab: BrowserTab, selector: Str) -> Text {
  (drawing, box) = (tab.bounding_box(css("#week")), tab.bounding_box(css(selector)))
  scale = min(drawing.width / 1000.0, drawing.height / 640.0)
  x = 500.0 + (box.x + box.width / 2.0 - drawing.x - drawing.width / 2.0) / scale
  y = 320.0 + (box.y + box.height / 2.0 - drawing.y - drawing.height / 2.0) / scale
  tab.point_at(css("#week"), x, y)
  heading(tab)
}

test "over the Brandls, no awning hides another, and each tells its own story" {
  set_time_limit(120s)
  tab = open_crowded_week()
  wait(1s)
  boxes = tab.bounding_boxes(css(".cloth, .awning .hand"))
  for i, box in boxes { expect not boxes[..i].any(it => it.overlaps(box)) }

  for awning in Week(week_of("12 October"), offers: a_crowd_of_offers()).awnings_over(:brandl) {
    told = heading_in_middle(tab, "#awning-{awning.gift.name()} :is(.cloth, .canvas)")
    expect told == notes.on_gift(awning.gift).0
  }
}

test "over a cottage with penciled awnings, each of its awnings tells its own story" {
  set_time_limit(120s)
  tab = open_crowded_week()
  for i, awning in Week(week_of("12 October"), offers: a_crowd_of_offers()).awnings_over(:havel) {
    told = heading_in_middle(tab, "#neighbor-havel :nth-child({i + 1} of .shelter)")
    expect told == notes.on_gift(awning.gift).0
  }
}

test "an awning hangs in the top row unless it overlaps one, and the rain stops on it" {
  tab = open_tab("/")
  give(tab, :lenz, :brandl, 4, 77)
  expect tab.attribute(css("#awning-lenz-to-brandl"), "transform") == "translate(482.5 292.2)"
  tab.click("An hour later")
  expect tab.attribute(css("#awning-lenz-to-brandl"), "transform") == "translate(487.0 332.2)"
  streaks = outline(tab, ".rain:not(#rain)").split('M').list()
  expect streaks.count(it => it.ends_with("V332.2")) == 93 - 78
}

const top_row = 300.0

fn open_with_gift() -> BrowserTab {
  tab = open_tab("/")
  give(tab, :lenz, :brandl, 4, 77)
  tab
}

fn brought(tab: BrowserTab) -> Text? { tab.attribute("Your gift from Mrs Lenz", "aria-valuetext") }

test "an awning is dragged either way, and Escape returns it" {
  tab = open_with_gift()
  hold(tab, top_row, 80.0, 72.0)
  expect brought(tab) == "Monday 9 am"
  expect facts(tab).ends_with("for 8 hours, with 8 more under the roof.")
  tab.point_at(css("#week"), x_of(167.0), 600.0)
  expect brought(tab) == "next Friday 8 am"
  expect facts(tab).ends_with("for 1 hour, with 3 more under other awnings.")
  tab.press("escape")
  tab.point_at(css("#week"), x_of(10.0), top_row)
  tab.pointer_up()
  expect brought(tab) == "Monday 5 pm"
}

test "a dropped awning stays put, at either end of the week, whatever else changes" {
  (to, hour) = each((-25.0, "Friday noon"), (72.0, "Monday 9 am"), (190.0, "next Friday 11 am"))
  tab = open_with_gift()
  hold(tab, top_row, 80.0, to)
  tab.pointer_up()
  tab.press("escape")
  tab.click("All on payday")
  give(tab, :brandl, :havel, 20, 0)
  expect brought(tab) == hour
}

test "a finger drags an awning past another, and an interrupted drag is undone" {
  tab = open_with_gift()
  tab.finger_down(css("#week"), x_of(80.0), top_row)
  for hour in [90.0, 104.0] { tab.finger_move(css("#week"), x_of(hour), top_row) }
  expect brought(tab) == "Tuesday 5 pm"
  tab.cancel_touch()
  expect brought(tab) == "Monday 5 pm"
}

test "a finger on a tag doesn't take over an awning's drag" {
  tab = open_with_gift()
  hold(tab, top_row, 80.0, 72.0)
  tab.finger_down(css("#week"), x_of(68.0), tag_y)
  tab.finger_move(css("#week"), x_of(24.0), tag_y)
  tab.finger_up()
  expect brought(tab) == "Monday 9 am" and tab.is_disabled("Put back")
}

test "turning the week in the middle of an awning's drag changes neither week" {
  tab = open_with_gift()
  hold(tab, top_row, 80.0, 72.0)
  tab.press("]")
  tab.point_at(css("#week"), x_of(10.0), top_row)
  tab.pointer_up()
  expect tab.count(css(".cloth")) == 0
  tab.press("[")
  expect brought(tab) == "Monday 5 pm"
}

test "a tag's keys move an awning" {
  tab = open_with_gift()
  tab.focus("Your gift from Mrs Lenz")
  for (key, hour) in [
    ("right", "Monday 6 pm"), ("pageup", "Tuesday 6 pm"), ("left", "Tuesday 5 pm"),
    ("pagedown", "Monday 5 pm"), ("end", "next Friday 11 am"), ("home", "Friday noon"),
  ] {
    tab.press(key)
    expect brought(tab) == hour
  }
}
