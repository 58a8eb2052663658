// A press does its control's job, whatever story is showing.
import test_tabs { BrowserTab, becomes_true, css, wait }
import ./testing/driving { open_window, turn_to }
import ./testing/fixtures { paydays, week_of }
import ./testing/reading { chosen_week, heading, house_of, verdict }

with test_tabs

const tablets = [(1024, 768), (768, 1024)]

test "on a tablet, the first tap after a cottage's story opens the pad" {
  set_time_limit(120s)
  (width, height) = each(tablets)
  (tab, _) = open_window(width, height)
  tab.tap(css("#neighbor-lenz"))
  expect heading(tab) == "Mrs Lenz, baker"
  tab.tap("Pencil in a gift")
  expect tab.is_visible("Giver") and heading(tab) == "Ilka Brandl’s diary, 12 October"
}

test "on a tablet, the first tap after a tag's story buys all on payday" {
  set_time_limit(120s)
  (width, height) = each(tablets)
  (tab, _) = open_window(width, height)
  tab.tap(css("#tag-payday_bread circle"))
  expect heading(tab).starts_with("For bread")
  tab.tap("All on payday")
  expect verdict(tab) == "3.8 loaves of roof saved. It now ends Tuesday 6 pm, 25 hours later."
}

const windows = [(1024, 768), (768, 1024), (700, 900), (390, 844), (667, 375), (1440, 900)]

// The first week is redrawn, so that the street has a button to put it back.
fn open_redrawn(width: Int, height: Int) -> BrowserTab {
  (tab, _) = open_window(width, height)
  tab.set_reduced_motion(true)
  turn_to(tab, "5 January")
  tab.tap("All on payday")
  tab
}

// The press is on the title, so that it has no job of its own.
fn expect_still_while_pressed(tab: BrowserTab) {
  controls = css("button, input, select")
  tab.hover(css("h1"))
  before = tab.bounding_boxes(controls)
  tab.pointer_down()
  wait(1s)
  expect tab.bounding_boxes(controls) == before
  tab.pointer_up()
}

test "no control moves during a press, and the story that had the focus goes at the release" {
  set_time_limit(600s)
  (width, height) = each(windows)
  tab = open_redrawn(width, height)
  turn_to(tab, "12 October")
  in_week: List<Text> = [
    "Prices",
    "The roof",
    "Pim",
    "When to buy the coal",
    "A gift from Mrs Tull",
    "Mrs Lenz",
  ]
  in_street: List<Text> = [css(house_of("12 October")), css("#bond-soup"), css("#neighbor-lenz")]
  for (scene, spots) in [("One week", in_week), ("Pull back", in_street)] {
    tab.click(scene)
    whole = heading(tab)
    for spot in spots {
      tab.focus(spot)
      expect heading(tab) != whole
      expect_still_while_pressed(tab)
      expect heading(tab) == whole
    }
  }
}

test "no control moves during a press while the year plays, and it plays on afterward" {
  set_time_limit(300s)
  (width, height) = each(tablets)
  (tab, _) = open_window(width, height)
  tab.click("Play the year")
  for _ in 0..6 {
    wait(5100ms)
    week = chosen_week(tab)
    expect_still_while_pressed(tab)
    expect becomes_true(5100ms, () => chosen_week(tab) != week)
  }
}

// A finger brings up a house's story as it lands. If that shortened the page, it would scroll.
test "no house moves from under a finger, at the foot of an upright page" {
  set_time_limit(600s)
  (width, height) = each(windows.filter(it => it.0 < it.1))
  tab = open_redrawn(width, height)
  tab.tap("Pull back")
  length = tab.bounding_box(css("main")).height
  for date in paydays[week_of("6 July")..] {
    tab.scroll_by(css(".ruler"), 0.0, 2000.0)
    house = css(house_of(date))
    before = tab.bounding_box(house)
    tab.finger_down(house, before.width / 2.0, before.height - 8.0)
    expect heading(tab).ends_with(date)
    expect tab.bounding_box(css("main")).height == length

    // The test browser itself scrolls to a house that's partly above the window.
    expect before.y < 0.0 or tab.bounding_box(house) == before
    tab.cancel_touch()
  }
}
