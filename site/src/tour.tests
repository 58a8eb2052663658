import test_tabs { css, open_tab, wait }

with test_tabs

test "the year plays from January to its end, and can be paused on the way" {
  tab = open_tab("/")
  tab.click("Play the year")
  expect tab.value("Week") == "1"
  wait(5.5s)
  tab.click("Pause")
  wait(10s)
  expect tab.value("Week") == "3"
  tab.click("Play on")
  expect tab.value("Week") == "3"
  wait(80s)
  expect tab.value("Week") == "52" and tab.is_visible("Play the year")
}

test "choosing a week or moving a purchase pauses the year" {
  tab = open_tab("/")
  tab.click("Play the year")
  tab.click(each("Next week", "All on payday"))
  date = tab.texts(css("#date"))
  wait(10s)
  expect tab.texts(css("#date")) == date and tab.is_visible("Play on")
}
