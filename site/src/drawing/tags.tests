import test_tabs { css, open_tab }
import ../testing/driving { hold, open_week }
import ../testing/reading {
  account, chosen_week, coal_time, corners, facts, outline, tag_y, verdict, x_of,
}

with test_tabs

const stays_fixed =
  "It stays fixed: in the week as it was, going earlier would only empty the purse sooner."

test "dragging the coal past the other tags to payday lengthens the roof" {
  tab = open_tab("/")
  hold(tab, tag_y, 68.0, 24.0)
  expect coal_time(tab) == "Saturday noon"
  tab.point_at(css("#week"), 20.0, 600.0)
  tab.pointer_up()
  tab.point_at(css("#week"), x_of(50.0), tag_y)
  tab.hover(css("h1"))
  expect coal_time(tab) == "Friday noon"
  expect verdict(tab) == "2.4 loaves of roof saved. It now ends Tuesday 9 am, 16 hours later."
  expect account(tab) == ["31.1", "0.0", "5.1", "36.2"]
  expect corners(tab, "#roof").map(it => it.0).max() == x_of(93.0)
  expect corners(tab, "#unmoved").map(it => it.0).max() == x_of(77.0)
  tab.click("Banknotes")
  expect verdict(tab).starts_with("27,127,120 drells of roof saved.")
}

test "a purchase can't be dragged later than it was made" {
  tab = open_tab("/")
  hold(tab, tag_y, 68.0, 120.0)
  tab.pointer_up()
  expect coal_time(tab) == "Monday 8 am" and tab.is_disabled("Put back")
}

test "what they couldn't afford stays where it is, and says why" {
  tab = open_tab("/")
  hold(tab, tag_y, 93.0, 10.0)
  expect facts(tab)
    == "It costs 23,745,220 drells, the price of 2 loaves. There is no money left for it."
  tab.pointer_up()
  expect tab.is_disabled("Put back")
}

test "Escape abandons a drag" {
  tab = open_tab("/")
  hold(tab, tag_y, 68.0, 24.0)
  tab.press("escape")
  tab.point_at(css("#week"), x_of(10.0), tag_y)
  tab.pointer_up()
  expect coal_time(tab) == "Monday 8 am"
}

test "a finger drags too, and an interrupted drag is undone" {
  tab = open_tab("/")
  tab.finger_down(css("#week"), x_of(68.0), tag_y)
  tab.finger_move(css("#week"), x_of(24.0), tag_y)
  expect coal_time(tab) == "Saturday noon"
  tab.cancel_touch()
  expect coal_time(tab) == "Monday 8 am"
}

test "the keys move a purchase by an hour, a day or all the way" {
  tab = open_tab("/")
  tab.press_in(css("#tag-coal_yard"), "left")
  expect coal_time(tab) == "Monday 7 am"
  tab.press("pagedown")
  expect coal_time(tab) == "Sunday 7 am"
  tab.press("home")
  expect facts(tab) == "It costs 54,800,000 drells, the price of 8 loaves."
  tab.press("end")
  expect coal_time(tab) == "Monday 8 am" and tab.is_disabled("Put back")
}

test "each week keeps its own moves until they're put back" {
  tab = open_tab("/")
  tab.click("All on payday")
  tab.click("Next week")
  expect coal_time(tab) == "Monday 8 am"
  tab.click("Previous week")
  expect verdict(tab) == "3.8 loaves of roof saved. It now ends Tuesday 6 pm, 25 hours later."
  expect tab.is_disabled("All on payday")
  tab.click("Put back")
  expect account(tab) == ["28.7", "0.0", "7.5", "36.2"]
}

test "turning the week in the middle of a drag changes neither week" {
  tab = open_tab("/")
  hold(tab, tag_y, 68.0, 24.0)
  tab.press("]")
  tab.point_at(css("#week"), x_of(10.0), tag_y)
  tab.pointer_up()
  expect chosen_week(tab) == "19 October" and coal_time(tab) == "Monday 8 am"
  tab.press("[")
  expect coal_time(tab) == "Monday 8 am"
}

test "a tag in a crowded row is the one that's picked up" {
  tab = open_tab("/")
  tab.click("All on payday")
  tab.point_at(css("#week"), 184.0, 246.0)
  tab.pointer_down()
  tab.point_at(css("#week"), 184.0 + 45.0, 246.0)
  tab.pointer_up()
  expect tab.attribute(css("#tag-market"), "aria-valuetext") == "Friday 10 pm"
}

test "the purchase that ends the roof says how much of it they got" {
  tab = open_tab("/")
  tab.focus(css("#tag-monday_bread"))
  expect facts(tab)
    == "It costs 32,402,166 drells, the price of 3 loaves. "
      + "The last 18,460,693 drells buy 1.7 loaves’ worth. "
      + stays_fixed
}

test "a second finger on another tag doesn't end a drag" {
  tab = open_tab("/")
  tab.finger_down(css("#week"), x_of(68.0), tag_y)
  tab.finger_move(css("#week"), x_of(55.0), tag_y)
  tab.finger_down(css("#week"), x_of(116.0), tag_y, finger: 2)
  tab.finger_up(finger: 2)
  tab.finger_move(css("#week"), x_of(24.0), tag_y)
  expect coal_time(tab) == "Saturday noon"
  tab.cancel_touch()
  expect coal_time(tab) == "Monday 8 am"
}

// The finger lands on a white tag, a tag that can't move, or no tag.
test "a drag follows its own pointer, whatever another one does meanwhile" {
  set_time_limit(120s)
  tab = open_tab("/")
  hold(tab, tag_y, 68.0, 55.0)
  hour = each(21.0, 116.0, 110.0)
  tab.finger_down(css("#week"), x_of(hour), tag_y)
  tab.finger_move(css("#week"), x_of(hour - 10.0), tag_y)
  if each(false, true) { tab.cancel_touch() } else { tab.finger_up() }
  expect coal_time(tab) == "Sunday 7 pm"
  tab.point_at(css("#week"), x_of(24.0), tag_y)
  expect coal_time(tab) == "Saturday noon"
  tab.press("escape")
  expect tab.is_disabled("Put back")
}

test "a finger that rests on a tag that can't move doesn't hold up the others" {
  tab = open_tab("/")
  tab.finger_down(css("#week"), x_of(116.0), tag_y)
  hold(tab, tag_y, 68.0, 24.0)
  expect coal_time(tab) == "Saturday noon"
}

test "the coal that ends the roof of 16 November can be dragged to payday" {
  tab = open_week("16 November")
  expect tab.count(css("#tag-coal_yard.movable")) == 1
  hold(tab, tag_y, 68.0, 0.0)
  tab.pointer_up()
  tab.hover(css("h1"))
  expect verdict(tab) == "3.2 loaves of roof saved. It now ends Monday 5 pm, 9 hours later."
  expect account(tab) == ["29.5", "0.0", "5.9", "35.4"]
  tab.click("Banknotes")
  expect verdict(tab).starts_with("12,824,863,856 drells of roof saved.")
}

test "a drag to an hour that would only empty the purse lands on the latest that wouldn't" {
  tab = open_week("16 November")
  hold(tab, tag_y, 68.0, 58.0)
  expect coal_time(tab) == "Sunday 9 pm"
  tab.point_at(css("#week"), x_of(67.0), tag_y)
  expect coal_time(tab) == "Sunday 9 pm"
  if each(false, true) {
    tab.press("escape")
  } else {
    tab.point_at(css("#week"), x_of(68.0), tag_y)
  }

  expect coal_time(tab) == "Monday 8 am" and tab.is_disabled("Put back")
}

test "All on payday takes the coal of 16 November too" {
  tab = open_week("16 November")
  tab.click("All on payday")
  expect verdict(tab) == "4.9 loaves of roof saved. It now ends Tuesday 9 am, 25 hours later."
  expect outline(tab, "#rain").bytes.count(it => it == 'M') == 15
  expect tab.is_disabled("All on payday") and tab.count(css("#tag-monday_bread.movable")) == 0
}

test "the keys step straight between the latest hour and the recorded one" {
  tab = open_week("16 November")
  tab.press_in(css("#tag-coal_yard"), "left")
  expect coal_time(tab) == "Sunday 9 pm"
  expect verdict(tab) == "0.7 loaves of roof saved. It now ends Monday 5 pm, 9 hours later."
  tab.press("right")
  expect coal_time(tab) == "Monday 8 am" and tab.is_disabled("Put back")
}

test "the Page keys cross a gap of more than a day" {
  tab = open_week("5 October")
  tab.press_in(css("#tag-monday_bread"), "pagedown")
  expect tab.attribute(css("#tag-monday_bread"), "aria-valuetext") == "Sunday 1 pm"
  tab.press("pageup")
  expect tab.is_disabled("Put back")
}

test "Monday's bread on 12 October stays fixed after All on payday, and says why" {
  tab = open_tab("/")
  tab.click("All on payday")
  tab.press_in(css("#tag-monday_bread"), "home")
  expect tab.attribute(css("#tag-monday_bread:not(.movable)"), "aria-valuetext") == "Monday 5 pm"
  expect facts(tab) == "It costs 32,402,166 drells, the price of 3 loaves. {stays_fixed}"
}

test "a white tag that ends the roof gives its latest hour, before and after the moves" {
  (date, errand, latest) =
    each(("5 October", "monday_bread", "Sunday 1 pm"), ("16 November", "coal_yard", "Sunday 9 pm"))
  limit = " To make the roof last longer than it did, go by {latest} at the latest."
  tab = open_week(date)
  tab.focus(css("#tag-{errand}.movable"))
  expect facts(tab).ends_with("worth.{limit}")
  tab.click("All on payday")
  tab.focus(css("#tag-{errand}.moved"))
  expect facts(tab).ends_with("loaves.{limit}")
}
