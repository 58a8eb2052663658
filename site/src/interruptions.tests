// What one action does to whatever else is going on.
import test_tabs { css, wait }
import ./testing/driving { ask_for, hold, open_week, pencil }
import ./testing/fixtures { every_week }
import ./testing/reading { chosen_week, coal_time, notices, offers, tag_y }

with test_tabs

test "putting back, opening the pad, and switching the unit or the scene let the year play on" {
  set_time_limit(120s)
  tab = open_week("5 January")
  for button in [
    "All on payday", "Play the year", "Put back", "Pencil in a gift", "Banknotes", "Pull back",
  ] {
    tab.click(button)
  }

  expect chosen_week(tab) == "5 January"
  wait(5100ms)
  expect chosen_week(tab) == "12 January" and tab.is_visible("Pause")
  expect tab.is_visible(css("#legend")) and tab.count(css("#legend button")) == 0
}

test "a notice of moves that went back outlasts a smaller gift and the street, until Put back" {
  set_time_limit(120s)
  tab = open_week("12 October")
  tab.click("All on payday")
  pencil(tab, :brandl, :havel)
  ask_for(tab, 99)
  [stopped, returned] = notices(tab) else panic("there should be two notices")
  expect stopped
    == "The Brandls can give at most 31 loaves, since the lesson must still be paid for."
  expect returned.starts_with("The gift leaves too little for 4 of your moves")

  ask_for(tab, 1)
  expect notices(tab) == [returned] and coal_time(tab) == "Monday 8 am"
  for button in ["Pull back", "One week"] { tab.click(button) }
  expect notices(tab) == [returned]
  tab.click("Put back")
  expect notices(tab) == []
  expect offers(tab).size == 1 and offers(tab)[0].starts_with("The Brandls to Mr Havel 1 loaf,")
}

test "turning the week takes the typed loaves, and drops the notice that they were cut down" {
  tab = open_week("11 May")
  pencil(tab, :lenz, :havel)
  tab.type("Loaves", "99")
  tab.click("Next week")
  expect chosen_week(tab) == "18 May" and offers(tab) == [] and notices(tab) == []
  tab.click("Previous week")
  expect offers(tab) == ["Mrs Lenz to Mr Havel 48 loaves, Wednesday 9 am"] and notices(tab) == []
}

test "pulling back in the middle of a drag abandons it" {
  set_time_limit(120s)
  tab = open_week("12 October")
  hold(tab, tag_y, 68.0, 24.0)
  expect coal_time(tab) == "Saturday noon"
  tab.press("s")
  tab.pointer_up()
  expect tab.is_visible(css("#legend")) and tab.count(css("#legend button")) == 0
  tab.click("One week")
  expect coal_time(tab) == "Monday 8 am"
}

test "adding to a gift, repeating it or rubbing it out abandons a drag, and a later hour doesn't" {
  set_time_limit(120s)
  (button, hour) = each(
    ("A loaf more", "Monday 8 am"),
    (every_week, "Monday 8 am"),
    ("Rub out Mrs Lenz to Mr Havel", "Monday 8 am"),
    ("An hour later", "Saturday noon"),
  )

  tab = open_week("12 October")
  pencil(tab, :lenz, :havel)
  hold(tab, tag_y, 68.0, 24.0)
  tab.press_in(button, "enter")
  tab.pointer_up()
  expect coal_time(tab) == hour
}
