// These use the page with only a keyboard.
import test_tabs { BrowserTab, css, open_tab }
import ./reading { account, facts, heading }

with test_tabs

fn tab_to(tab: BrowserTab, wanted: Str) {
  for _ in 0..60 {
    if heading(tab) != wanted { tab.press("tab") }
  }

  expect heading(tab) == wanted
}

test "the keys read the roof and the account at any hour" {
  set_time_limit(120s)
  tab = open_tab("/")
  tab_to(tab, "The roof, Friday noon")
  tab.press("pageup")
  for _ in 0..13 { tab.press("right") }
  tab.press("left")
  expect heading(tab) == "The roof, Sunday 12 am"
  expect account(tab) == ["17.0", "13.9", "5.3", "36.2"]
  expect tab.texts(css(".plumb")) == ["Sunday 12 am"]
  expect tab.attribute(css(":focus"), "aria-valuetext") == "Sunday 12 am"
  tab.press("end")
  expect heading(tab) == "The roof, next Friday 11 am"
  tab.press("home")
  expect heading(tab) == "The roof, Friday noon"
}

test "the Tab key reaches a week's gift from one neighbor to another" {
  set_time_limit(120s)
  tab = open_tab("/")
  tab_to(tab, "Rolls for the postmaster")
  expect facts(tab)
    == "4.0 loaves come out of Mrs Lenz’s roof on Saturday 6 pm, and cover Mr Havel’s table for 16 hours."
  expect tab.count(css("#gift-rolls.lit")) == 1
}
