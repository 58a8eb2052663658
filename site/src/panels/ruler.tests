import test_tabs { BoundingBox, BrowserTab, css, open_tab, wait }
import ../testing/driving { give, open_week, turn_to }
import ../testing/fixtures { paydays, week_of }
import ../testing/plain_book { PlainWeek }
import ../testing/reading { chosen_week }

with test_tabs

test "the weeks can be stepped through, as far as the year's ends" {
  tab = open_week("12 January")
  tab.click("Previous week")
  expect tab.texts(css("#date")) == ["Week 1 5 January"] and tab.is_disabled("Previous week")
  turn_to(tab, "21 December")
  tab.click("Next week")
  expect tab.texts(css("#date")) == ["Week 52 28 December"] and tab.is_disabled("Next week")
}

test "a week's bar shows its hours under the roof and under awnings" {
  tab = open_tab("/")
  expect tab.attribute(css(".current .roofed"), "style") == "height: 45.8%;"
  expect tab.attribute(css(".current .helped"), "style") == "height: 35.7%;"
}

// Presses the slider that lies over a bar, at a fraction of the way across that bar.
fn press_bar(tab: BrowserTab, bar: BoundingBox, across: F64) {
  tab.point_at("Week", bar.x + bar.width * across - tab.bounding_box("Week").x, 8.0)
  tab.pointer_down()
  tab.pointer_up()
}

test "on a phone, the bar that's marked Feb opens February" {
  tab = open_tab("/")
  tab.resize(360, 700)
  wait(1s)
  press_bar(tab, tab.bounding_box(css(".week", text: "Feb")), 0.5)
  expect tab.texts(css("#date")) == ["Week 5 2 February"]
}

// The slider's steps are even, so if it's right at both ends then it's right between them.
test "either side of a bar opens that bar's week, at any width" {
  set_time_limit(120s)
  tab = open_tab("/")
  tab.resize(each(320, 390, 700, 1000, 1440, 2560), 800)
  wait(1s)
  bars = tab.bounding_boxes(css(".weeks .week"))
  for across in [0.2, 0.8] {
    for date in ["5 January", "21 December", "12 January", "28 December", "29 June"] {
      press_bar(tab, bars[week_of(date)], across)
      expect chosen_week(tab) == date
    }
  }
}

fn hours_of(tab: BrowserTab, selector: Str) -> Int {
  style = tab.attribute(css(selector), "style") else panic("{selector} has no style")
  percent = style.replace("height: ", "").replace("%;", "").to_float() else panic("no height")
  (percent * 1.68).round().to_int_clamped()
}

test "every bar has its own week's hours under the roof and under awnings" {
  set_time_limit(120s)
  tab = open_tab("/")
  tab.click("All on payday")
  for index, date in paydays {
    week = if date == "12 October" { plain_book.all_on_payday(index) } else { PlainWeek(index) }
    bar = ".weeks > :nth-child({index + 1})"
    expect hours_of(tab, "{bar} .roofed") == week.reach(:brandl)
    expect hours_of(tab, "{bar} .helped")
      == 168 - week.reach(:brandl) - week.wet_hours(:brandl).size
  }
}

test "a bar shows the hours that penciled gifts cover apart from the recorded ones" {
  tab = open_tab("/")
  give(tab, :gorse, :brandl, 6, 89)
  expect ["roofed", "helped", "penciled"].map(it => hours_of(tab, ".current .{it}")) == [77, 60, 8]
}
