// The hours here count from Friday noon, so 45 is Sunday 9 am, 77 Monday 5 pm and 117 Wednesday 9
// am.
import test_tabs { BrowserTab, css, open_tab, role, wait }
import ../testing/driving { ask_for, choose, give, offers_on, open_week, pencil, turn_to }
import ../testing/fixtures { every_week }
import ../testing/reading {
  account, chosen_week, facts, heading, notices, offers, report, verdict, wet_hours,
}

with test_tabs

fn account_of(tab: BrowserTab, neighbor: Household) -> List<Text> {
  tab.focus(css("#neighbor-{neighbor.name}"))
  account(tab)
}

// The pad brings up a gift's story whenever it's asked for a change.
fn story_of(tab: BrowserTab, giver: Household, receiver: Household) -> Text {
  pencil(tab, giver, receiver)
  tab.click("An hour later")
  tab.click("An hour earlier")
  facts(tab)
}

test "on 11 May, Mrs Lenz's spare loaves keep Mr Havel dry" {
  tab = open_week("11 May")
  his_account = account_of(tab, :havel)
  pencil(tab, :lenz, :havel)
  expect offers(tab) == ["Mrs Lenz to Mr Havel 1 loaf, Wednesday 9 am"]
  ask_for(tab, 9)
  expect heading(tab) == "Your gift, Mrs Lenz to Mr Havel"
  choose(tab, :banknotes)
  expect facts(tab)
    == "9,630 drells come out of Mrs Lenz’s roof on Friday noon, and cover Mr Havel’s table for 36 hours."
  choose(tab, :bread)
  expect wet_hours(tab) == ["Mr Havel: 39 without, 3 with", "Mrs Lenz: 0 without, 0 with"]
  expect account_of(tab, :havel) == his_account
  expect account_of(tab, :lenz) == ["44.0", "1.8", "2.5", "48.3"]

  tab.click("A loaf more")
  expect facts(tab).ends_with("for 37 hours, with 3 more under other awnings.")
  tab.focus("A gift to Mr Havel")
  expect heading(tab) == "A fifth plate" and facts(tab).ends_with("for 12 hours.")
}

test "on 12 October, Mrs Lenz's gift to the Brandls gets her wet" {
  tab = open_tab("/")
  give(tab, :lenz, :brandl, 4, 77)
  choose(tab, :banknotes)
  expect facts(tab).starts_with("27,400,000 drells come out of Mrs Lenz’s roof")
  expect wet_hours(tab) == ["The Brandls: 31 without, 15 with", "Mrs Lenz: 19 without, 43 with"]
  tab.focus(css("#neighbor-lenz"))
  expect facts(tab).starts_with("The roof ends Wednesday 9 am")
  tab.type("When it’s brought", "164")
  expect tab.texts(css("#arrival")) == ["Brought next Friday 8 am"]
  expect facts(tab).ends_with("for 1 hour, with 3 more under other awnings.")
}

test "on 9 November, one gift lies under the roof, in the rain and under other awnings" {
  set_time_limit(120s)
  tab = open_week("9 November")
  give(tab, :lenz, :brandl, 7, 64)
  expect offers(tab) == ["Mrs Lenz to the Brandls 7 loaves, Monday 4 am"]
  expect facts(tab).ends_with("for 20 hours, with 4 under the roof and 4 under other awnings.")
  expect wet_hours(tab) == ["The Brandls: 36 without, 16 with", "Mrs Lenz: 43 without, 67 with"]
  choose(tab, :banknotes)
  for words in ["43 km thick", "higher than any mountain"] {
    expect tab.is_visible(role(:img, words))
  }
}

test "of two penciled gifts the older has the credit, until it's rubbed out" {
  tab = open_tab("/")
  give(tab, :lenz, :brandl, 4, 77)
  give(tab, :gorse, :brandl, 6, 89)
  expect facts(tab).ends_with("for 4 hours, with 20 more under other awnings.")
  expect wet_hours(tab)[0] == "The Brandls: 31 without, 11 with"

  tab.click("All on payday")
  expect story_of(tab, :lenz, :brandl).ends_with("no hours, since all 16 fall under the roof.")
  expect story_of(tab, :gorse, :brandl)
    .ends_with("for 4 hours, with 13 under the roof and 7 under other awnings.")
  tab.click("Put back")
  expect offers(tab) == [
    "Mrs Lenz to the Brandls 4 loaves, Monday 5 pm",
    "Mr Gorse to the Brandls 6 loaves, Tuesday 5 am",
  ]

  tab.click("Rub out Mrs Lenz to the Brandls")
  expect story_of(tab, :gorse, :brandl).contains("for 8 hours")
  expect wet_hours(tab)[0] == "The Brandls: 31 without, 23 with" and wet_hours(tab).size == 2
  tab.focus(css("#neighbor-lenz"))
  expect facts(tab).ends_with("27 hours short. Neighbors cover 8 of them.")
}

test "on 2 November, Mr Havel's gifts stop where his tea would go unpaid" {
  tab = open_week("2 November")
  give(tab, :havel, :brandl, 4, 68)
  expect notices(tab) == []
  for _ in 0..2 {
    ask_for(tab, 5)
    expect tab.value("Loaves") == "4"
    expect notices(tab)
      == ["Mr Havel can give at most 4 loaves, since the tea must still be paid for."]
  }

  tab.focus("A gift from Mr Havel")
  expect heading(tab) == "A twist of tea" and facts(tab).starts_with("1.0 loaves")
  tab.focus(css("#neighbor-havel"))
  expect facts(tab).starts_with("The roof ends Friday 6 pm")
  expect wet_hours(tab)[1] == "Mr Havel: 95 without, 134 with"

  pencil(tab, :havel, :tull)
  expect offers(tab).size == 1
  expect notices(tab) == [
    "No gift is made. Mr Havel can’t spare a loaf, "
      + "since the tea and the gift to the Brandls must still be paid for.",
  ]
  tab.click("Next week")
  expect notices(tab) == [] and offers(tab) == []
}

test "a gift from the Brandls narrows where the coal can go, and then sends it back" {
  tab = open_tab("/")
  tab.click("All on payday")
  give(tab, :brandl, :havel, 5, 45)
  tab.focus(css("#tag-coal_yard.moved"))
  expect heading(tab) == "For coal, Friday noon"
  expect facts(tab).ends_with("go by Saturday 7 pm at the latest.")
  expect verdict(tab).starts_with("4.2 loaves of roof saved.") and notices(tab) == []

  if each(false, true) {
    ask_for(tab, 8)
  } else {
    for _ in 5..8 { tab.click("A loaf more") }
  }

  expect notices(tab)
    == ["The gift leaves too little for one of your moves, so the coal went back to Monday 8 am."]
  expect tab.attribute(css("#tag-coal_yard:not(.movable)"), "aria-valuetext") == "Monday 8 am"
  tab.focus(css("#tag-coal_yard"))
  expect facts(tab).contains("It stays fixed: with what they’ve given,")
  tab.focus("Week")
  expect tab.count(css(".moved[aria-valuenow='0']")) == 4
  expect verdict(tab) == "1.7 loaves of roof saved. It still ends Monday 8 am."
  expect account(tab) == ["33.1", "0.0", "3.1", "36.2"]
  expect wet_hours(tab) == ["The Brandls: 15 without, 40 with", "Mr Havel: 95 without, 63 with"]
  choose(tab, :banknotes)
  expect verdict(tab).starts_with("17,087,723 drells")
}

test "on 12 October, the Brandls can give 31 loaves and still pay for the lesson" {
  tab = open_tab("/")
  give(tab, :brandl, :havel, 1_000_000_000_000, 45)
  expect offers(tab) == ["The Brandls to Mr Havel 31 loaves, Sunday 9 am"]
  expect wet_hours(tab) == ["The Brandls: 31 without, 87 with", "Mr Havel: 95 without, 0 with"]
  tab.focus("A gift to Mr Gorse")
  expect facts(tab).starts_with("1.0 loaves")
  tab.focus("Pim")
  expect facts(tab).starts_with("The roof ends Saturday 9 am")
}

test "on 5 January, Miss Sabo can give her whole wage to someone who doesn't need it" {
  tab = open_week("5 January")
  pencil(tab, :sabo, :tull)
  expect offers(tab) == ["Miss Sabo to Mrs Tull 1 loaf, Friday noon"]
  ask_for(tab, 37)
  expect notices(tab) == ["Miss Sabo can give at most 36 loaves, since the wage will buy no more."]
  expect facts(tab).ends_with("for no hours, since all 144 fall under the roof.")
  expect account_of(tab, :sabo) == ["36.0", "0.0", "0.0", "36.0"]
  expect wet_hours(tab) == ["Mrs Tull: 0 without, 0 with", "Miss Sabo: 0 without, 168 with"]
}

test "a gift stops at one loaf, and at either end of the week" {
  tab = open_tab("/")
  give(tab, :lenz, :havel, each(0, -3), 0)
  tab.click("A loaf fewer")
  tab.click("An hour earlier")
  expect offers(tab) == ["Mrs Lenz to Mr Havel 1 loaf, Friday noon"]
  tab.press_in("When it’s brought", "end")
  tab.click("An hour later")
  expect offers(tab) == ["Mrs Lenz to Mr Havel 1 loaf, next Friday 11 am"]
}

test "choosing the receiver as the giver turns the pair round" {
  tab = open_tab("/")
  tab.click("Pencil in a gift")
  tab.type("Giver", "havel")
  expect tab.value("Receiver") == "lenz" and tab.count(css("[aria-label=Receiver] option")) == 5
}

test "the keyboard alone makes a gift, changes it and rubs it out" {
  tab = open_tab("/")
  tab.press_in("Pencil in a gift", "enter")
  expect tab.is_focused("Giver")
  for key in ["tab", "tab", "enter", "enter", "tab", "tab", "tab", "pageup", "left"] {
    tab.press(key)
  }

  expect offers(tab) == ["Mrs Lenz to Mr Havel 2 loaves, Monday 8 am"]
  for key in ["tab", "tab", "tab", "tab", "enter"] { tab.press(key) }
  expect offers(tab) == [] and tab.is_focused("Pencil it in")
}

test "each week lists its own gifts, which open on the pad, until a reload" {
  tab = open_tab("/")
  give(tab, :tull, :sabo, 2, 100)
  turn_to(tab, "11 May")
  pencil(tab, :lenz, :havel)
  tab.click("Done")
  turn_to(tab, "12 October")
  expect offers(tab) == ["Mrs Tull to Miss Sabo 2 loaves, Tuesday 4 pm"]
  tab.click("Mrs Tull to Miss Sabo")
  expect [tab.value("Giver"), tab.value("Receiver"), tab.value("Loaves")] == ["tull", "sabo", "2"]
  tab.reload()
  expect offers(tab) == [] and tab.is_visible("Pencil in a gift")
}

test "penciling pauses the year" {
  tab = open_tab("/")
  tab.click("Play the year")
  pencil(tab, :lenz, :havel)
  wait(10s)
  expect tab.is_visible("Play on") and offers(tab).size == 1
}

fn repeat_from_may() -> BrowserTab {
  tab = open_week("11 May")
  give(tab, :lenz, :havel, 9, 117)
  tab.click(every_week)
  tab
}

test "the pad reports a repeat in either unit, and a second press changes nothing" {
  set_time_limit(120s)
  tab = repeat_from_may()
  first: List<Text> = [
    "33 later weeks now have Mrs Lenz’s gift to Mr Havel, 297.0 loaves in all.",
    "Wet hours in all later weeks:",
    "Mrs Lenz: from 459 to 1,029",
    "Mr Havel: from 2,351 to 1,828",
  ]
  expect report(tab) == first
  choose(tab, :banknotes)
  expect report(tab) == first.map(line => line.replace("297.0 loaves", "1,991,503,727,910 drells"))
  choose(tab, :bread)
  tab.click(every_week)
  expect report(tab)
    == [first[0], first[1], "Mrs Lenz: from 1,029 to 1,029", "Mr Havel: from 1,828 to 1,828"]
}

test "a gift that's repeated from 11 May counts in every view, until the year is put back" {
  set_time_limit(120s)
  tab = repeat_from_may()
  expect tab.texts(css("#date")) == ["Week 19 11 May"]
  turn_to(tab, "4 May")
  expect offers(tab) == [] and not tab.is_visible(every_week)
  turn_to(tab, "12 October")
  choose(tab, :banknotes)
  expect story_of(tab, :lenz, :havel)
    == "61,650,000 drells come out of Mrs Lenz’s roof on Friday noon, "
      + "and cover Mr Havel’s table for 15 hours, with 21 more under other awnings."

  choose(tab, :bread)
  tab.click("Pull back")
  tab.focus("Your gift from Mrs Lenz to Mr Havel")
  expect facts(tab) == "Mrs Lenz sheltered Mr Havel in 34 weeks, with 306.0 loaves in all."
  expect account_of(tab, :lenz) == ["2,061.3", "3.5", "464.1", "2,528.9"]
  expect facts(tab).contains("gave 505.0 loaves")
  tab.click("Put back 34 redrawn weeks")
  expect account_of(tab, :lenz) == ["1,894.4", "20.9", "613.6", "2,528.9"]
  expect tab.count(css(".line.penciled")) == 0
}

test "changing or rubbing out a copy affects no other, until it's repeated in its turn" {
  set_time_limit(120s)
  (two, nine) = (
    "Mrs Lenz to Mr Havel 2 loaves, Wednesday 9 am",
    "Mrs Lenz to Mr Havel 9 loaves, Wednesday 9 am",
  )
  tab = repeat_from_may()
  turn_to(tab, "12 October")
  ask_for(tab, 2)
  expect offers_on(tab, "19 October") == [nine]
  turn_to(tab, "12 October")
  tab.click(every_week)
  expect report(tab) == [
    "11 later weeks now have Mrs Lenz’s gift to Mr Havel, 22.0 loaves in all.",
    "Wet hours in all later weeks:",
    "Mrs Lenz: from 490 to 307",
    "Mr Havel: from 664 to 771",
  ]
  expect offers_on(tab, "5 October") == [nine] and offers_on(tab, "19 October") == [two]

  tab.click("Rub out Mrs Lenz to Mr Havel")
  expect offers_on(tab, "12 October") == [two] and offers_on(tab, "26 October") == [two]
}

test "a copy keeps the place of the gift that it changes, and is otherwise the newest" {
  set_time_limit(120s)
  hers = "Mrs Lenz to the Brandls 4 loaves, Monday 5 pm"
  his = "Mr Gorse to the Brandls 6 loaves, Monday 5 pm"
  tab = open_week("19 October")
  give(tab, :lenz, :brandl, 1, 68)
  for date in ["19 October", "26 October"] {
    turn_to(tab, date)
    give(tab, :gorse, :brandl, 6, 77)
  }

  turn_to(tab, "12 October")
  give(tab, :lenz, :brandl, 4, 77)
  tab.click(every_week)
  expect offers_on(tab, "19 October") == [hers, his]
  expect story_of(tab, :lenz, :brandl).contains("for 16 hours")
  expect story_of(tab, :gorse, :brandl).contains("for no hours")
  expect offers_on(tab, "26 October") == [his, hers]
  expect story_of(tab, :gorse, :brandl).contains("for 16 hours")
  expect story_of(tab, :lenz, :brandl).contains("for no hours")
}

test "the keyboard repeats a gift into the last week, which has no button" {
  tab = open_week("21 December")
  give(tab, :brandl, :havel, 2, 117)
  for key in ["tab", "tab"] { tab.press(key) }
  expect tab.is_focused(every_week)
  tab.press("enter")
  expect report(tab) == [
    "1 later week now has the Brandls’ gift to Mr Havel, 2.0 loaves in all.",
    "Wet hours in all later weeks:",
    "The Brandls: from 0 to 0",
    "Mr Havel: from 15 to 15",
  ]
  tab.press("b")
  expect report(tab)[0].ends_with(", 103,800,000,000 drells in all.")
  tab.press("]")
  expect report(tab) == []
  expect offers(tab) == ["The Brandls to Mr Havel 2 loaves, Wednesday 9 am"]
  expect tab.value("Loaves") == "2" and not tab.is_visible(every_week)
  tab.press("[")
  expect tab.is_visible(every_week)
}

// The groceries have been moved, and the gift is one loaf on Friday noon.
fn repeat_after_a_move() -> BrowserTab {
  tab = open_week("30 November")
  tab.press_in(css("#tag-market"), "left")
  give(tab, :lenz, :brandl, 1, 0)
  tab.click(every_week)
  expect report(tab).size == 4
  tab
}

test "the report goes when a gift is changed, a purchase is moved or the week is turned" {
  set_time_limit(300s)
  tab = repeat_after_a_move()
  match each(0..9) {
    0 => tab.click("A loaf more")
    1 => tab.click("An hour later")
    2 => pencil(tab, :gorse, :tull)
    3 => tab.click("Rub out Mrs Lenz to the Brandls")
    4 => tab.press_in(css("#tag-market"), "left")
    5 => tab.click("Put back")
    6 => for button in ["Previous week", "Next week"] { tab.click(button) }
    7 => for button in ["Pull back", "Put back 5 redrawn weeks", "One week"] { tab.click(button) }
    else => tab.click("Play the year")
  }

  expect report(tab) == []
}

test "the report stays through whatever changes nothing" {
  set_time_limit(120s)
  tab = repeat_after_a_move()
  told = report(tab)
  for button in ["A loaf fewer", "An hour earlier", "Done", "Pencil in a gift", "Pull back"] {
    tab.click(button)
  }

  tab.press_in("Open the week of 30 November", "enter")
  tab.press_in(css("#tag-butcher"), "right")
  tab.type("Giver", "gorse")
  expect report(tab) == told
}

test "repeating pauses the year, and playing on drops the report" {
  tab = open_week("5 January")
  pencil(tab, :lenz, :havel)
  for button in ["Play the year", every_week] { tab.click(button) }
  wait(10s)
  expect report(tab)[0].starts_with("51 later weeks")
  tab.click("Play on")
  wait(5100ms)
  expect chosen_week(tab) == "12 January" and report(tab) == []
}

// His wage always buys 5 loaves, but from 2 to 23 November it doesn't buy 6, and the tea takes one.
// On 16 November the rest go to Mrs Tull.
test "the report tells of the weeks in which a copy stops short or isn't made" {
  set_time_limit(120s)
  tab = open_week("16 November")
  give(tab, :havel, :tull, 99, 0)
  turn_to(tab, "5 October")
  give(tab, :havel, :brandl, 5, 68)
  tab.click(every_week)
  expect report(tab)[0]
    == "11 later weeks now have Mr Havel’s gift to the Brandls, 52.0 loaves in all."
  expect report(tab)[4..] == [
    "In 3 weeks it stops short of 5 loaves, since Mr Havel can spare no more.",
    "In 1 week it isn’t made, since Mr Havel can’t spare a loaf.",
  ]
  expect offers_on(tab, "9 November") == ["Mr Havel to the Brandls 4 loaves, Monday 8 am"]
  expect offers_on(tab, "16 November") == ["Mr Havel to Mrs Tull 4 loaves, Friday noon"]
  expect offers_on(tab, "30 November") == ["Mr Havel to the Brandls 5 loaves, Monday 8 am"]
}

test "the report tells of each purchase that a copy sends back" {
  set_time_limit(120s)
  tab = open_tab("/")
  tab.click("All on payday")
  turn_to(tab, "5 October")
  give(tab, :brandl, :havel, 8, 45)
  tab.click(every_week)
  expect report(tab)[4..]
    == ["In the week of 12 October it leaves too little, so the coal went back to Monday 8 am."]
  turn_to(tab, "12 October")
  expect tab.attribute(css("#tag-coal_yard"), "aria-valuetext") == "Monday 8 am"
  expect tab.count(css(".moved[aria-valuenow='0']")) == 4
}
