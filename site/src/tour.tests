import test_tabs { css, open_tab, wait }
import ./testing/reading { chosen_week }

with test_tabs

test "the year plays from January to its end, and can be paused on the way" {
  tab = open_tab("/")
  tab.click("Play the year")
  expect chosen_week(tab) == "5 January"
  wait(5.5s)
  tab.click("Pause")
  wait(10s)
  expect chosen_week(tab) == "19 January"
  tab.click("Play on")
  expect chosen_week(tab) == "19 January"
  wait(80s)
  expect chosen_week(tab) == "28 December" and tab.is_visible("Play the year")
}

test "choosing a week or moving a purchase pauses the year" {
  tab = open_tab("/")
  tab.click("Play the year")
  tab.click(each("Next week", "All on payday"))
  date = tab.texts(css("#date"))
  wait(10s)
  expect tab.texts(css("#date")) == date and tab.is_visible("Play on")
}
