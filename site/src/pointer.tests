import test_tabs { BrowserTab, css, open_tab }
import ./testing/driving { choose, open_week, turn_to }
import ./testing/reading { account, facts, heading, x_of }

with test_tabs

test "pointing at the roof reads the account and the price at that hour" {
  tab = open_tab("/")
  tab.point_at(css("#week"), x_of(36.5), 200.0)
  expect heading(tab) == "The roof, Sunday 12 am"
  expect facts(tab) == "118,264,863 drells are left, which will buy 13.9 loaves."
  expect account(tab) == ["17.0", "13.9", "5.3", "36.2"]
  expect tab.texts(css("#price")) == ["8,475,217"]

  tab.point_at(css("#week"), x_of(36.5), 108.0)
  expect facts(tab).starts_with("Rising prices have shaved 5.3 loaves")
  tab.point_at(css("#week"), x_of(36.5), 20.0)
  expect facts(tab) == "A loaf costs 8,475,217 drells, up 23.7% since payday."

  tab.hover(css("h1"))
  expect heading(tab) == "Ilka Brandl’s diary, 12 October"
  expect account(tab) == ["28.7", "0.0", "7.5", "36.2"]
}

test "the rain, the awnings and the gate each tell their own story" {
  tab = open_tab("/")
  tab.point_at(css("#week"), x_of(111.5), 330.0)
  expect facts(tab) == "The money is gone, and payday is 57 hours away."
  tab.point_at(css("#week"), x_of(100.0), 298.0)
  expect heading(tab) == "Soup from downstairs"
  expect facts(tab)
    == "4.0 loaves come out of Mrs Tull’s roof on Friday 8 pm, and cover the Brandls’ table for 16 hours."
  expect tab.count(css(".lit")) == 1 and tab.count(css("#gift-soup.lit")) == 1
  tab.point_at(css("#week"), 70.0, 420.0)
  expect tab.has_text(css("#story"), "I run it to the baker")
  expect facts(tab)
    == "Anton is paid 248,000,000 drells, which at that moment will buy 36.2 loaves."
}

test "the keyboard reaches a neighbor, whose own account is then shown" {
  tab = open_week("5 January")
  tab.focus(css("#neighbor-sabo"))
  expect tab.texts(css("#account h2")) == ["Miss Sabo, by next payday"]
  expect account(tab) == ["28.0", "7.5", "0.5", "36.0"]
  tab.focus("Week")
  expect heading(tab) == "Ilka Brandl’s diary, 5 January"
}

test "a story stays after a finger lifts, until the week is turned" {
  tab = open_tab("/")
  tab.finger_down(css("#week"), x_of(36.5), 200.0)
  tab.finger_up()
  expect heading(tab) == "The roof, Sunday 12 am"
  tab.tap("Next week")
  expect heading(tab) == "Ilka Brandl’s diary, 19 October"
}

test "a gift's line tells the same story as its awning" {
  tab = open_tab("/")
  tab.point_at(css("#week"), 851.0, 492.0)
  expect heading(tab) == "Bread on the step"
  expect facts(tab)
    == "3.0 loaves come out of Mrs Lenz’s roof on Friday 3 pm, and cover the Brandls’ table for 12 hours."
  expect tab.count(css(".lit")) == 1 and tab.count(css("#gift-bread.lit")) == 1
}

test "after a key turns the week, the mouse goes on reading the kitchen" {
  tab = open_tab("/")
  tab.point_at(css("#week"), x_of(20.5), 300.0)
  tab.press("]")
  expect heading(tab) == "Ilka Brandl’s diary, 19 October"
  tab.point_at(css("#week"), x_of(24.5), 300.0)
  expect heading(tab) == "The kitchen, Saturday noon"
}

// Turns to the next week and back, which drops the story, and returns the heading that it had.
fn drop_story(tab: BrowserTab) -> Text {
  told = heading(tab)
  for key in ["]", "["] { tab.press(key) }
  expect heading(tab) != told
  told
}

test "the least move of the mouse brings back the story of whatever it's on" {
  set_time_limit(120s)
  tab = open_tab("/")
  choose(tab, :bread)
  for (scene, x, y) in [
    ("One week", 300.0, 20.0),    // The sky
    ("One week", 300.0, 200.0),   // The roof
    ("One week", 442.0, 256.0),   // A tag
    ("One week", 586.0, 340.0),   // An awning
    ("One week", 30.0, 320.0),    // The gate
    ("One week", 851.0, 492.0),   // A gift's line
    ("One week", 300.0, 590.0),   // A cottage
    ("Pull back", 44.0, 120.0),   // A house
    ("Pull back", 245.0, 384.0),  // A favor's line
  ] {
    tab.click(scene)
    tab.point_at(css(".drawing"), x, y)
    told = drop_story(tab)
    tab.point_at(css(".drawing"), x + 0.3, y)
    expect heading(tab) == told
  }
}

test "an arrow key brings back the story of whatever it moves along" {
  tab = open_tab("/")
  tab.focus(each("Prices", "The roof", "What has spoiled", "The kitchen", "When to buy the coal"))
  tab.press("home")
  told = drop_story(tab)
  tab.press("right")
  expect heading(tab) == told.replace("noon", "1 pm")
}

// What an awning's story says, after where it came from.
fn hours_told(tab: BrowserTab, giver: Str) -> Text {
  tab.focus("A gift from {giver}")
  facts(tab).cut_text(", and ").1 else panic("that isn't an awning's story")
}

test "an awning takes no credit for the hours that a longer roof covers" {
  tab = open_tab("/")
  table = "cover the Brandls’ table for"
  expect hours_told(tab, "Mrs Tull") == "{table} 16 hours."
  tab.click("All on payday")
  expect hours_told(tab, "Mrs Tull") == "{table} 7 hours, with 9 more under the roof."

  turn_to(tab, "28 September")
  tab.click("All on payday")
  expect facts(tab).ends_with("Neighbors cover 42 of them.")
  expect hours_told(tab, "Mrs Tull") == "{table} no hours, since all 16 fall under the roof."
  expect hours_told(tab, "Mr Gorse") == "{table} 18 hours, with 2 more under the roof."
  expect hours_told(tab, "Miss Sabo") == "{table} 12 hours."
  expect hours_told(tab, "Mrs Lenz") == "{table} 12 hours."
}
