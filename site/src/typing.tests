// Loaves that are typed, and left without pressing Enter.
import test_tabs { BrowserTab, css, open_tab, wait }
import ./reading {
  notices, offers, offers_on, open_week, open_window, pencil, pencil_in_may, turn_to, verdict,
}

with test_tabs

const every_week = "Every week from here"

type Device = mouse | finger

fn her_gift(loaves: Str) -> List<Text> { ["Mrs Lenz to Mr Havel {loaves}, Wednesday 9 am"] }

// Presses on the first of these weeks on the ruler, and slides through the rest. Weeks count
// from 1.
fn press_ruler(tab: BrowserTab, device: Device, weeks: [Int]) {
  ruler = css(".weeks")
  width = tab.bounding_box(ruler).width
  for i, week in weeks {
    x = width * (F64(week) - 0.5) / 52.0
    match device {
      :mouse => {
        tab.point_at(ruler, x, 10.0)
        if i == 0 { tab.pointer_down() }
      }
      :finger => if i == 0 {
        tab.finger_down(ruler, x, 10.0)
      } else {
        tab.finger_move(ruler, x, 10.0)
      }
    }
  }

  if device == :mouse { tab.pointer_up() } else { tab.finger_up() }
}

// Mrs Lenz gives Mr Havel a loaf in every week from 11 May, which is open on the pad.
fn repeat_in_window(width: Int, height: Int) -> BrowserTab {
  (tab, _) = open_window(width, height)
  pencil_in_may(tab)
  tab.tap(every_week)
  wait(1s)
  tab
}

test "9 loaves that are typed on 11 May stay there, when the ruler goes to 12 October" {
  set_time_limit(300s)
  (device, is_slide) = each((Device.mouse, false), (Device.finger, false), (Device.finger, true))
  tab = if device == :mouse { repeat_in_window(1440, 900) } else { repeat_in_window(390, 844) }
  tab.type("Loaves", "9")
  if is_slide { press_ruler(tab, device, [19, 25, 33, 41]) } else { press_ruler(tab, device, [41]) }
  expect tab.texts(css("#date")) == ["Week 41 12 October"]
  expect tab.value("Loaves") == "1" and offers(tab) == her_gift("1 loaf")
  tab.tap("Done")
  expect offers(tab) == her_gift("1 loaf")
  expect offers_on(tab, "11 May") == her_gift("9 loaves")
}

test "they aren't lost when the ruler goes to 9 March, which has no such gift" {
  set_time_limit(120s)
  tab = repeat_in_window(1440, 900)
  tab.type("Loaves", "9")
  press_ruler(tab, :mouse, [10])
  expect tab.texts(css("#date")) == ["Week 10 9 March"] and offers(tab) == []
  expect offers_on(tab, "11 May") == her_gift("9 loaves")
}

test "30 loaves that are typed on 11 May send back none of October's moves" {
  set_time_limit(120s)
  (tab, _) = open_window(1440, 900)
  tab.click("All on payday")
  turn_to(tab, "11 May")
  pencil(tab, :brandl, :havel)
  tab.click(every_week)
  tab.type("Loaves", "30")
  press_ruler(tab, :mouse, [41])
  expect offers(tab) == ["The Brandls to Mr Havel 1 loaf, Wednesday 9 am"] and notices(tab) == []
  expect verdict(tab) == "3.9 loaves of roof saved. It now ends Tuesday 9 am, 16 hours later."
  expect offers_on(tab, "11 May") == ["The Brandls to Mr Havel 30 loaves, Wednesday 9 am"]
}

test "going into the field pauses the year, so the loaves go to that week's gift" {
  set_time_limit(120s)
  tab = open_week("5 January")
  pencil(tab, :lenz, :havel)
  for button in [every_week, "Play the year"] { tab.click(button) }
  wait(5500ms)
  tab.click("Loaves")
  wait(1s)
  tab.type("Loaves", "12")
  wait(2s)
  tab.press("enter")
  expect tab.texts(css("#date")) == ["Week 3 19 January"] and tab.is_visible("Play on")
  for week in 1..=52 {
    tab.type("Week", "{week}")
    expect tab.value("Loaves") == if week == 3 { "12" } else { "1" }
  }
}
