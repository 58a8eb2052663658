// These use the page with only a keyboard.
import test_tabs { BrowserTab, css, open_tab }
import ./rules/calendar { Hour }
import ./rules/revision { Revision }
import ./story/story
import ./testing/driving { choose, pencil, turn_to }
import ./testing/fixtures { every_spot, week_of }
import ./testing/reading { account, chosen_week, facts, heading }

with test_tabs

test "the keys do what the guide says" {
  tab = open_tab("/")
  tab.click("How to read this")
  expect tab.is_visible("Bread or banknotes") and tab.has_text(css("dialog"), "Pencil in a gift")
  expect tab.has_text(css("dialog"), "Every week from here")
  tab.click("Close")
  for key in ["]", "]", "[", "b", "s"] { tab.press(key) }
  expect chosen_week(tab) == "19 October" and tab.is_visible(css("#street"))
  expect tab.attribute("Banknotes", "aria-pressed") == "true"
  tab.press("p")
  expect tab.is_visible("Pause")
}

fn tab_to(tab: BrowserTab, wanted: Str) {
  for _ in 0..60 {
    if heading(tab) != wanted { tab.press("tab") }
  }

  expect heading(tab) == wanted
}

test "the keys read the roof and the account at any hour" {
  set_time_limit(120s)
  tab = open_tab("/")
  tab_to(tab, "The roof, Friday noon")
  tab.press("pageup")
  for _ in 0..13 { tab.press("right") }
  tab.press("left")
  expect heading(tab) == "The roof, Sunday 12 am"
  expect account(tab) == ["17.0", "13.9", "5.3", "36.2"]
  expect tab.texts(css(".plumb")) == ["Sunday 12 am"]
  expect tab.attribute(css(":focus"), "aria-valuetext") == "Sunday 12 am"
  tab.press("end")
  expect heading(tab) == "The roof, next Friday 11 am"
  tab.press("home")
  expect heading(tab) == "The roof, Friday noon"
}

test "the Tab key reaches a week's gift from one neighbor to another" {
  set_time_limit(120s)
  tab = open_tab("/")
  tab_to(tab, "Rolls for the postmaster")
  expect facts(tab)
    == "4.0 loaves come out of Mrs Lenz’s roof on Saturday 6 pm, and cover Mr Havel’s table for 16 hours."
  expect tab.count(css("#gift-rolls.lit")) == 1
}

fn margin(tab: BrowserTab) -> (Text, Text) { (heading(tab), facts(tab)) }

// Tabs through the drawing, and at each stop goes as far through the days as it will, and back.
// Every stop has to have a name, and a story of its own.
fn stories_by_keyboard(tab: BrowserTab) -> List<(Text, Text)> {
  var told = List<(Text, Text)>()
  tab.focus("How to read this")
  untouched = margin(tab)
  while not tab.is_focused("Play the year") {
    tab.press("tab")
    if tab.count(css(".drawing :focus")) == 0 { continue }
    expect margin(tab) != untouched and tab.attribute(css(":focus"), "aria-label") is not none
    var days = List<(Text, Text)>()
    while days.last() != margin(tab) {
      days.push(margin(tab))
      tab.press("pageup")
    }

    for _ in 1..days.size { tab.press("pagedown") }
    told += days
  }

  told
}

// These four weeks have all of the favors between them.
test "the keyboard reaches every story that a week has" {
  set_time_limit(300s)
  date = each("16 February", "13 April", "2 November", "28 December")
  revision = Revision(week_of(date))
  tab = open_tab("/")
  choose(tab, :bread)
  turn_to(tab, date)
  told = stories_by_keyboard(tab)
  for spot in every_spot().filter(it => it != :neighbor(:brandl)) {
    for day in 0..=7 {
      wanted = story.of_spot(revision, spot, Hour(min(day * 24, 167)), :bread) else continue
      expect told.has((wanted.heading, wanted.facts))
    }
  }
}

test "in the street, the keyboard reaches the chosen house, each cottage and each favor" {
  set_time_limit(300s)
  tab = open_tab("/")
  choose(tab, :bread)
  tab.click("Pull back")
  expect Set.of(stories_by_keyboard(tab)).size == 1 + 5 + 13
}

test "the keyboard reaches each penciled gift in the drawing" {
  set_time_limit(300s)
  tab = open_tab("/")
  pencil(tab, :lenz, :brandl)
  pencil(tab, :brandl, :tull)
  pencil(tab, :gorse, :sabo)
  tab.focus("How to read this")
  var told = List<Text>()
  while not tab.is_focused("All on payday") {
    tab.press("tab")
    if tab.count(css(".drawing :focus")) > 0 { told.push(heading(tab)) }
  }

  for pair in ["Mrs Lenz to the Brandls", "the Brandls to Mrs Tull", "Mr Gorse to Miss Sabo"] {
    expect told.has("Your gift, {pair}")
  }
}
