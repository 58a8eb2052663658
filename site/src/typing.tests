// Loaves that are typed, and left without pressing Enter.
import test_tabs { BrowserTab, css, wait }
import ./testing/driving {
  ask_for, offers_on, open_week, open_window, pencil, pencil_in_may, turn_to,
}
import ./testing/fixtures { every_week, paydays, week_of }
import ./testing/reading { heading, notices, offers, report, verdict }
import ./town/households { Household }

with test_tabs

type Device = mouse | finger

fn her_gift(loaves: Str) -> List<Text> { ["Mrs Lenz to Mr Havel {loaves}, Wednesday 9 am"] }

// Presses on the first of these weeks on the ruler, and slides through the rest.
fn press_ruler(tab: BrowserTab, device: Device, dates: [Text]) {
  ruler = css(".weeks")
  width = tab.bounding_box(ruler).width
  for i, date in dates {
    x = width * (F64(week_of(date)) + 0.5) / 52.0
    match device {
      :mouse => {
        tab.point_at(ruler, x, 10.0)
        if i == 0 { tab.pointer_down() }
      }
      :finger => if i == 0 {
        tab.finger_down(ruler, x, 10.0)
      } else {
        tab.finger_move(ruler, x, 10.0)
      }
    }
  }

  if device == :mouse { tab.pointer_up() } else { tab.finger_up() }
}

// Mrs Lenz gives Mr Havel a loaf in every week from 11 May, which is open on the pad.
fn repeat_in_window(width: Int, height: Int) -> BrowserTab {
  (tab, _) = open_window(width, height)
  pencil_in_may(tab)
  tab.tap(every_week)
  wait(1s)
  tab
}

test "9 loaves that are typed on 11 May stay there, when the ruler goes to 12 October" {
  set_time_limit(300s)
  (device, is_slide) = each((Device.mouse, false), (Device.finger, false), (Device.finger, true))
  tab = if device == :mouse { repeat_in_window(1440, 900) } else { repeat_in_window(390, 844) }
  tab.type("Loaves", "9")
  if is_slide {
    press_ruler(tab, device, ["11 May", "22 June", "17 August", "12 October"])
  } else {
    press_ruler(tab, device, ["12 October"])
  }

  expect tab.texts(css("#date")) == ["Week 41 12 October"]
  expect tab.value("Loaves") == "1" and offers(tab) == her_gift("1 loaf")
  tab.tap("Done")
  expect offers(tab) == her_gift("1 loaf")
  expect offers_on(tab, "11 May") == her_gift("9 loaves")
}

test "they aren't lost when the ruler goes to 9 March, which has no such gift" {
  set_time_limit(120s)
  tab = repeat_in_window(1440, 900)
  tab.type("Loaves", "9")
  press_ruler(tab, :mouse, ["9 March"])
  expect tab.texts(css("#date")) == ["Week 10 9 March"] and offers(tab) == []
  expect offers_on(tab, "11 May") == her_gift("9 loaves")
}

test "30 loaves that are typed on 11 May send back none of October's moves" {
  set_time_limit(120s)
  (tab, _) = open_window(1440, 900)
  tab.click("All on payday")
  turn_to(tab, "11 May")
  pencil(tab, :brandl, :havel)
  tab.click(every_week)
  tab.type("Loaves", "30")
  press_ruler(tab, :mouse, ["12 October"])
  expect offers(tab) == ["The Brandls to Mr Havel 1 loaf, Wednesday 9 am"] and notices(tab) == []
  expect verdict(tab) == "3.9 loaves of roof saved. It now ends Tuesday 9 am, 16 hours later."
  expect offers_on(tab, "11 May") == ["The Brandls to Mr Havel 30 loaves, Wednesday 9 am"]
}

test "going into the field pauses the year, so the loaves go to that week's gift" {
  set_time_limit(120s)
  tab = open_week("5 January")
  pencil(tab, :lenz, :havel)
  for button in [every_week, "Play the year"] { tab.click(button) }
  wait(5500ms)
  tab.click("Loaves")
  wait(1s)
  tab.type("Loaves", "12")
  wait(2s)
  tab.press("enter")
  expect tab.texts(css("#date")) == ["Week 3 19 January"] and tab.is_visible("Play on")
  for date in paydays {
    turn_to(tab, date)
    expect tab.value("Loaves") == if date == "19 January" { "12" } else { "1" }
  }
}

fn press(tab: BrowserTab, device: Device, control: Str) {
  if device == :mouse { tab.click(control) } else { tab.tap(control) }
}

// The ways to go on from the field. All but the first two put something else on the pad.
type WayOn =
  | arrival
  | tag
  | later_week
  | earlier_week
  | slide
  | next
  | previous
  | key
  | play
  | account_book
  | giver
  | receiver
  | list
  | done
  | street
  | bare_click

fn go_on(tab: BrowserTab, device: Device, way: WayOn) {
  match way {
    :arrival => press(tab, device, "When it’s brought")
    :tag => press(tab, device, css("#tag-market circle"))
    :later_week => press_ruler(tab, device, ["28 December"])
    :earlier_week => press_ruler(tab, device, ["9 March"])
    :slide => press_ruler(tab, device, ["14 December", "28 December", "9 March", "21 December"])
    :next => press(tab, device, "Next week")
    :previous => press(tab, device, "Previous week")
    :key => for key in ["tab", "]"] { tab.press(key) }
    :play => press(tab, device, "Play the year")
    :account_book => for control in ["The account book", "12 January"] {
      press(tab, device, control)
    }
    :giver => tab.type("Giver", "gorse")
    :receiver => tab.type("Receiver", "tull")
    :list => press(tab, device, "Mr Gorse to Mr Havel")
    :done => for control in ["Done", "Pencil in a gift"] { press(tab, device, control) }
    :street => for control in ["Pull back", "One week"] { press(tab, device, control) }

    // Some browsers leave the focus in the field when a button is tapped.
    :bare_click => tab.fire_event("Mr Gorse to Mr Havel", "click")
  }

  wait(1s)
}

// The loaves that the list gives for the pair that's on the pad.
fn listed_loaves(tab: BrowserTab) -> Text? {
  (giver, receiver) =
    (try Household.from_name(tab.value("Giver")), try Household.from_name(tab.value("Receiver")))
  listed =
    try offers(tab).filter_map(it => it.strip_prefix("{giver.title} to {receiver.title} ")).first()
  listed.cut(' ').0
}

test "however the reader goes on, the typed loaves go to their own gift and no other" {
  set_time_limit(600s)
  (way, device) = (each(WayOn.all), each(Device.all))
  (tab, _) = open_window(1440, 900)
  tab.set_reduced_motion(true)
  turn_to(tab, "7 December")
  for giver in [Household.gorse, Household.lenz] {
    pencil(tab, giver, :havel)
    tab.click(every_week)
  }

  turn_to(tab, "14 December")
  tab.type("Loaves", "9")
  go_on(tab, device, way)
  expect listed_loaves(tab) == if tab.is_visible("Loaves") { tab.value("Loaves") } else { none }

  // Nothing is left over to land later.
  for control in ["Done", "Pencil in a gift"] { tab.click(control) }
  for date in ["7 December", "14 December", "21 December", "28 December"] {
    loaves = offers_on(tab, date).map(it => Text(it.cut(',').0))
    hers = if date == "14 December" { "9 loaves" } else { "1 loaf" }
    expect loaves == ["Mr Gorse to Mr Havel 1 loaf", "Mrs Lenz to Mr Havel {hers}"]
  }

  tab.click("Pull back")
  expect tab.is_visible("Put back 4 redrawn weeks")
}

test "a blank, or text that isn't a whole number, leaves the gift as it was" {
  set_time_limit(120s)
  tab = repeat_in_window(1440, 900)
  ask_for(tab, 4)
  tab.type("Loaves", each("", "2.5", "9".repeat(20)))
  tab.press("tab")
  expect tab.value("Loaves") == "4" and offers(tab) == her_gift("4 loaves")
}

test "the up arrow in the field adds a loaf at once" {
  set_time_limit(120s)
  tab = repeat_in_window(1440, 900)
  tab.press_in("Loaves", "up")
  expect tab.is_focused("Loaves") and offers(tab) == her_gift("2 loaves")
}

const windows = [(1440, 900, Device.mouse), (390, 844, Device.finger), (667, 375, Device.finger)]

test "one press takes the typed loaves and repeats them, and another rubs them out" {
  set_time_limit(300s)
  (width, height, device) = each(windows)
  (tab, _) = open_window(width, height)
  pencil_in_may(tab)
  ask_for(tab, 99)
  tab.type("Loaves", "9")
  press(tab, device, every_week)
  expect report(tab).first()
    == "33 later weeks now have Mrs Lenz’s gift to Mr Havel, 297.0 loaves in all."

  tab.type("Loaves", "6")
  press(tab, device, "Rub out Mrs Lenz to Mr Havel")
  expect offers(tab) == [] and offers_on(tab, "18 May") == her_gift("9 loaves")
}

test "one press stops 99 typed loaves at 48, repeats those, and brings the report into sight" {
  set_time_limit(300s)
  (width, height, device) = each(windows)
  (tab, window) = open_window(width, height)
  pencil_in_may(tab)
  tab.type("Loaves", "99")
  press(tab, device, every_week)
  wait(2s)
  expect offers(tab) == her_gift("48 loaves") and tab.value("Loaves") == "48"
  expect report(tab).first()
    == "33 later weeks now have Mrs Lenz’s gift to Mr Havel, 1,208.0 loaves in all."
  last_line = tab.bounding_box(css("#report p:nth-child(4)"))
  expect last_line.overlaps(window) and last_line.overlaps(tab.bounding_box(css(".figures")))
}

// Every button that's beside the field, on a week with a move and a gift.
const buttons: List<Text> = [
  "One week", "Pull back", "Bread", "Banknotes", "The account book", "How to read this",
  "All on payday", "Put back", "A loaf fewer", "A loaf more", "Done", "An hour earlier",
  "An hour later", every_week, "Mrs Lenz to Mr Havel", "Rub out Mrs Lenz to Mr Havel",
  "Play the year", "Previous week", "Next week",
]

// The number drops a repeat's report and brings a notice, so the buttons round those move.
fn type_too_many() -> BrowserTab {
  (tab, _) = open_window(1440, 900)
  tab.set_reduced_motion(true)
  turn_to(tab, "30 November")
  tab.press_in(css("#tag-market"), "left")
  pencil(tab, :lenz, :havel)
  tab.click(every_week)
  tab.type("Loaves", "99")
  tab
}

test "a press on any button, after typing, leaves the page as Enter and that press would" {
  set_time_limit(600s)
  button = each(buttons)
  entered = type_too_many()
  expect entered.count(css("main button")) == buttons.size
  entered.press("enter")
  expect notices(entered).size == 1 and report(entered) == []
  entered.click(button)
  wanted = entered.screen()
  entered.close()

  for device in Device.all {
    tab = type_too_many()
    press(tab, device, button)
    expect tab.screen() == wanted
    tab.close()
  }
}

test "a tap for a story takes the typed loaves, and tells that story" {
  set_time_limit(120s)
  tab = repeat_in_window(1024, 768)
  tab.type("Loaves", "3")
  tab.tap(css("#neighbor-lenz"))
  expect offers(tab) == her_gift("3 loaves") and heading(tab) == "Mrs Lenz, baker"
}

test "after a finger's slide has taken the loaves, the field goes on from those" {
  set_time_limit(120s)
  (text, key, loaves) = each(("", "tab", "5 loaves"), ("1", "enter", "1 loaf"))
  tab = repeat_in_window(390, 844)
  tab.type("Loaves", "5")
  tab.finger_down("When it’s brought", 20.0, 10.0)
  tab.finger_move("When it’s brought", 120.0, 10.0)
  tab.finger_up()
  expect tab.is_focused("Loaves") and offers(tab)[0].contains("5 loaves")

  tab.press("backspace")
  if not text.is_empty() { tab.press(text) }
  tab.press(key)
  expect offers(tab)[0].contains(loaves) and loaves.starts_with("{tab.value("Loaves")} ")
}
