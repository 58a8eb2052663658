// These measure the page in windows of many shapes.
import test_tabs { BoundingBox, BrowserTab, css, open_tab, wait }
import ./testing/driving { ask_for, open_window, pencil, pencil_in_may, turn_to }
import ./testing/fixtures { every_week, paydays, redrawn_words }
import ./testing/reading { heading, house_of, preface, tag_y, x_of }

with test_tabs

fn is_inside(inner: BoundingBox, outer: BoundingBox) -> Bool {
  outer.x <= inner.x <= outer.x + outer.width - inner.width
    and outer.y <= inner.y <= outer.y + outer.height - inner.height
}

// The story's heading and note are in the window with these parts, and cover none of them. So is
// any preface, which lies between the two.
fn expect_in_sight(tab: BrowserTab, window: BoundingBox, parts: Str) {
  told = tab.bounding_boxes(css("#story :is(h2, blockquote)"))
  margins = tab.bounding_boxes(css("aside, #story"))
  expect told.size == 2
  expect not tab.bounding_box(css(".drawing")).overlaps(tab.bounding_box(css(".ruler")))
  for box in told {
    expect is_inside(box, window) and margins.all(it => is_inside(box, it))
  }

  for box in tab.bounding_boxes(css("{parts}, .ruler")) {
    expect is_inside(box, window) and not told.any(it => it.overlaps(box))
  }
}

test "in a small window, the story is in sight beside the week and the street" {
  set_time_limit(120s)
  (width, height) = each((900, 600), (844, 390), (667, 375))
  (tab, window) = open_window(width, height)
  tab.point_at(css("#week"), x_of(36.5), 200.0)
  expect heading(tab) == "The roof, Sunday 12 am"
  expect_in_sight(tab, window, "#week, #week .hotspot")

  tab.click("Pull back")
  wait(1s)
  tab.point_at(css("#street"), 40.0, 120.0)
  expect heading(tab) == "Ilka Brandl’s diary, 5 January"
  expect_in_sight(tab, window, "#street, #street :is(.house, .hotspot, .month)")
}

test "a phone's drawing, which has no bakery, is for up to 640 pixels" {
  (width, has_bakery) = each((640, false), (641, true))
  (tab, _) = open_window(width, 900)
  expect tab.is_visible("The bakery") == has_bakery
}

test "the story is beside the drawing from 667 pixels, and below it until then" {
  (width, is_beside) = each((666, false), (667, true))
  (tab, _) = open_window(width, 375)
  (drawing, story) = (tab.bounding_box(css("#week")), tab.bounding_box(css("#story")))
  expect (story.x >= drawing.x + drawing.width) == is_beside
  expect (story.y >= drawing.y + drawing.height) != is_beside
}

test "the line under the title is dropped on a phone on its side, up to 960 by 450" {
  (width, height, is_shown) = each((960, 450, false), (961, 450, true), (960, 451, true))
  (tab, _) = open_window(width, height)
  expect tab.is_visible(css("hgroup p")) == is_shown
}

// These are the extremes, and either side of the sizes in shapes.stet.
const sizes = [
  (667, 375), (667, 666), (961, 375), (960, 959), (961, 624), (961, 625), (1100, 450), (1280, 600),
  (2560, 375), (2560, 625), (2560, 1440),
]

test "in any wide window, the longest notes are in sight, even after the panels have been used" {
  set_time_limit(300s)
  (width, height) = each(sizes)
  (tab, window) = open_window(width, height)
  tab.click("All on payday")
  tab.hover(css("#account .total"))
  tab.point_at(css("#week"), 70.0, 420.0)
  expect heading(tab) == "The factory gate, Friday noon"
  expect_in_sight(tab, window, "#week, h1, .controls")

  tab.click("Pull back")
  wait(1s)
  tab.point_at(css("#street"), 963.0, 560.0)
  expect heading(tab) == "Ilka Brandl’s diary, 28 December"
  expect_in_sight(tab, window, "#street, h1, .controls")
  expect not tab.overflows_horizontally(css("html, aside"))
  buttons = tab.bounding_boxes(css(".stage button"))
  for house in tab.bounding_boxes(css("#street :is(.room, .month)")) {
    expect not buttons.any(button => button.overlaps(house))
  }
}

test "in the smallest window, every week's diary fits, and the panels below it stay still" {
  set_time_limit(300s)
  (tab, window) = open_window(667, 375)
  panel_top = tab.bounding_box(css("#what-if")).y
  expect panel_top + 60.0 <= tab.bounding_box(css(".ruler")).y
  for date in paydays {
    turn_to(tab, date)
    expect_in_sight(tab, window, "#week, #what-if h2")
    expect tab.bounding_box(css("#what-if")).y == panel_top
  }
}

test "in a small window, a finger can still drag a tag" {
  set_time_limit(120s)
  (width, height) = each((900, 600), (844, 390), (667, 375))
  (tab, window) = open_window(width, height)
  tab.finger_down(css("#week"), x_of(68.0), tag_y)
  tab.finger_move(css("#week"), x_of(24.0), tag_y)
  tab.finger_up()
  expect heading(tab) == "For coal, Saturday noon"
  expect_in_sight(tab, window, "#week")
}

test "on a phone the whole week fits, and a finger can still drag" {
  tab = open_tab("/")
  tab.resize(375, 740)
  wait(1s)
  expect not tab.overflows_horizontally(css("html"))
  tab.finger_down(css("#week"), 8.0 + 3.0 * 68.0, tag_y)
  tab.finger_move(css("#week"), 8.0 + 3.0 * 24.0, tag_y)
  tab.finger_up()
  expect heading(tab) == "For coal, Saturday noon"
  tab.click("Pull back")
  expect not tab.overflows_horizontally(css("html"))
}

test "on an upright phone, the story is still below the drawing" {
  (tab, _) = open_window(390, 844)
  drawing = tab.bounding_box(css("#week"))
  expect tab.bounding_box(css("#story")).y >= drawing.y + drawing.height
}

// The part and the whole drawing are both in the window, and nothing lies over the part.
fn expect_beside_drawing(tab: BrowserTab, window: BoundingBox, part: Str) {
  (drawing, box) = (tab.bounding_box(css("#week")), tab.bounding_box(css(part)))
  expect is_inside(drawing, window) and is_inside(box, window)
  expect not [drawing, tab.bounding_box(css(".ruler"))].any(it => it.overlaps(box))
  expect box.y >= tab.bounding_box(css(".figures")).y
}

test "in any window, a finger makes a gift and reads why it stops, with the drawing in sight" {
  set_time_limit(300s)
  (width, height) = each((320, 568), (390, 844), (768, 1024), (667, 375), (961, 625), (1440, 900))
  (tab, window) = open_window(width, height)
  tab.tap("Pencil in a gift")
  wait(1s)
  expect_beside_drawing(tab, window, "#giver")
  expect_beside_drawing(tab, window, "#pencil-in")
  tab.type("Giver", "havel")
  tab.tap("Pencil it in")
  wait(1s)
  button = tab.bounding_box("A loaf more")
  for _ in 1..5 { tab.tap("A loaf more") }

  // A button that's been pressed shrinks a little, about its middle.
  expect tab.value("Loaves") == "5" and is_inside(tab.bounding_box("A loaf more"), button)
  expect_beside_drawing(tab, window, "#more-loaves")
  tab.tap("A loaf more")
  wait(1s)
  expect_beside_drawing(tab, window, "#caveats p")
  expect not tab.overflows_horizontally(css("html, aside, .figures"))
}

test "in any wide window, the longest note is still in sight while the pad is open" {
  set_time_limit(300s)
  (width, height) = each(sizes)
  (tab, window) = open_window(width, height)
  tab.click("Pencil in a gift")
  tab.point_at(css("#week"), 70.0, 420.0)
  expect heading(tab) == "The factory gate, Friday noon"
  expect_in_sight(tab, window, "#week, #giver")
}

// The part is in sight in the panels, which scroll by themselves.
fn expect_in_panels(tab: BrowserTab, window: BoundingBox, part: Str) {
  expect_beside_drawing(tab, window, part)
  expect is_inside(tab.bounding_box(css(part)), tab.bounding_box(css(".figures")))
}

test "in the smallest window, the pad opens with its slider in sight, whatever the hour" {
  set_time_limit(300s)
  (tab, window) = open_window(667, 375)
  pencil_in_may(tab)
  expect tab.texts(css("#arrival")) == ["Brought Wednesday 9 am"]
  expect_in_panels(tab, window, "#gifts [type=range]")
  slider = tab.bounding_box("When it’s brought")
  for hour in 0..168 {
    tab.type("When it’s brought", "{hour}")
    expect tab.bounding_box("When it’s brought") == slider

    // These tests have no scroll bar, which on a desktop takes 15 pixels.
    expect tab.bounding_box(css("#arrival")).width <= slider.width - 15.0
  }

  // A notice that's left from before doesn't take the controls' place.
  ask_for(tab, 99)
  for button in ["Done", "Pencil in a gift"] {
    tab.tap(button)
    wait(1s)
  }

  expect tab.texts(css("#arrival")) == ["Brought next Friday 11 am"]
  for part in ["#giver", "#arrival", "#gifts [type=range]"] { expect_in_panels(tab, window, part) }
}

test "in any window, a finger repeats a gift and reads the report, with the drawing in sight" {
  set_time_limit(300s)
  (width, height) = each((320, 568), (390, 844), (667, 375), (961, 625), (1440, 900))
  (tab, window) = open_window(width, height)
  pencil_in_may(tab)
  ask_for(tab, 9)
  tab.press_in("Done", "b")
  tab.tap(every_week)
  wait(2s)
  expect tab.has_text(css("#report"), "1,991,503,727,910 drells")
  expect_in_panels(tab, window, "#report")
  expect not tab.overflows_horizontally(css("html, aside, .figures"))
}

test "in the smallest window, every redrawn diary fits with its preface, in both scenes" {
  set_time_limit(600s)
  (tab, window) = open_window(667, 375)
  tab.set_reduced_motion(true)
  turn_to(tab, "5 January")
  pencil(tab, :brandl, :havel)
  ask_for(tab, 35)
  tab.click(every_week)
  way = each("pad open", "pad shut", "street")
  if way != "pad open" {
    tab.click(if way == "street" { "Pull back" } else { "Done" })
  }

  for date in reverse paydays {
    if way == "street" { tab.focus(css(house_of(date))) } else { turn_to(tab, date) }
    expect preface(tab) == redrawn_words
    expect_in_sight(tab, window, ".drawing")
  }
}

test "in any wide window, the longest diary is in sight with its preface" {
  set_time_limit(300s)

  // A small laptop has the largest handwriting for the narrowest margin.
  (width, height) = each(sizes[..] + [(1366, 650), (1366, 741)])
  (tab, window) = open_window(width, height)
  tab.click("All on payday")
  turn_to(tab, "28 December")
  expect preface(tab) == redrawn_words
  expect_in_sight(tab, window, "#week")
  tab.click("Pencil in a gift")
  expect preface(tab) == redrawn_words
  expect_in_sight(tab, window, "#week, #giver")
}
