import test_tabs { css, open_tab, role, wait }
import ./testing/driving { open_crowded_week, open_week, turn_to }
import ./testing/fixtures { paydays }
import ./testing/reading { account, chosen_week, corners, facts, heading, outline, thickness, x_of }

with test_tabs

test "the handwritten title can be read as text" {
  expect open_tab("/").texts(css("h1")) == ["A Roof Until Friday"]
}

test "October's roof is as thick as what's left, and ends on Monday" {
  tab = open_tab("/")
  expect tab.texts(css("#date")) == ["Week 41 12 October"]
  expect account(tab) == ["28.7", "0.0", "7.5", "36.2"]
  expect tab.texts(css(".dimension .amount")) == ["36.2", "28.7", "0.0", "7.5"]
  expect thickness(tab, "#roof", x_of(0.0)).is_near(36.2 * 3.2, 0.11)
  expect thickness(tab, "#roof", x_of(36.0)).is_near(13.9 * 3.2, 0.11)
  expect thickness(tab, "#shavings", x_of(36.0)).is_near(5.3 * 3.2, 0.11)
  expect corners(tab, "#roof").all(it => it.0 <= x_of(77.0))
  expect thickness(tab, "#roof", x_of(77.0)) > 0.0
  expect outline(tab, "#end").starts_with("M{x_of(77.0)} ")
  expect corners(tab, "#january")[0].1.is_near(236.0 - 57.7 * 3.2, 0.06)
}

test "January's roof reaches the far wall" {
  tab = open_week("5 January")
  expect account(tab) == ["46.0", "11.1", "0.6", "57.7"]
  expect thickness(tab, "#roof", x_of(168.0)).is_near(11.1 * 3.2, 0.11)
}

test "the weeks can be stepped through, as far as the year's ends" {
  tab = open_week("12 January")
  tab.click("Previous week")
  expect tab.texts(css("#date")) == ["Week 1 5 January"] and tab.is_disabled("Previous week")
  turn_to(tab, "21 December")
  tab.click("Next week")
  expect tab.texts(css("#date")) == ["Week 52 28 December"] and tab.is_disabled("Next week")
}

test "a week's bar shows its hours under the roof and under awnings" {
  tab = open_tab("/")
  expect tab.attribute(css(".current .roofed"), "style") == "height: 45.8%;"
  expect tab.attribute(css(".current .helped"), "style") == "height: 35.7%;"
}

test "rain reaches the floor in just the hours that nothing covers" {
  tab = open_tab("/")
  gaps = [(77, 93), (109, 114), (134, 139), (151, 155), (167, 168)]
  wet_hours = gaps.flat_map(((from, to)) => List.filled_by(to - from, i => from + i))
  streaks = outline(tab, "#rain").split('M').list()[1..]
  expect streaks.size == wet_hours.size
  for i, streak in streaks {
    expect streak.starts_with("{x_of(F64(wet_hours[i]) + 0.5).to_fixed(1)} ")
    expect streak.ends_with("V452.0")
  }

  turn_to(tab, "5 January")
  expect tab.attribute(css("#rain"), "d") == ""
}

test "each awning is as long as its gift, which is missing from the giver's roof" {
  tab = open_tab("/")
  expect tab.count(css(".awning")) == 4
  expect tab.attribute(css("#awning-coal"), "transform") == "translate(649.0 292.2)"
  expect tab.attribute(css("#awning-coal .dry"), "width") == "90"

  // Mr Gorse's cottage is 120 wide and starts at 440, and he pays for the coal at hour 5.
  expect thickness(tab, "#neighbor-gorse .piece-coal", 443.6).is_near(50.0 * 0.075, 0.11)
  line = outline(tab, "#gift-coal .thread")
  expect line.starts_with("M443.6 ") and line.ends_with(" {x_of(124.0).to_fixed(1)} 455.0")

  turn_to(tab, "5 January")
  expect tab.count(css(".awning, .gift, .shelter, .gift-line")) == 0
}

test "the margin has the week's diary and its figures" {
  tab = open_tab("/")
  expect heading(tab) == "Ilka Brandl’s diary, 12 October"
  expect tab.has_text(css("#story"), "Paid on Friday, penniless on Monday.")
  expect facts(tab)
    == "A loaf goes from 6,850,000 to 18,500,000 drells. "
      + "The roof ends Monday 5 pm, 91 hours short. Neighbors cover 60 of them."
  turn_to(tab, "28 December")
  expect facts(tab) == "A loaf stays at 51,900,000,000 drells. The roof holds until payday."
}

test "in banknotes nothing spoils, and the roof swells off the sheet" {
  tab = open_tab("/")
  tab.click("Banknotes")
  expect account(tab) == ["248,000,000", "0", "0", "248,000,000"]
  wait(2s)
  expect corners(tab, "#roof").any(it => it.1 < -1000.0)
  expect tab.is_visible(role(:img, "536 meters thick"))

  // On the first payday, the two units give the same roof.
  turn_to(tab, "5 January")
  expect account(tab) == ["18,557", "4,543", "0", "23,100"]
  expect thickness(tab, "#roof", x_of(0.0)).is_near(57.75 * 3.2, 0.11)
  expect tab.count(css("#off-the-sheet")) == 0
}

test "switching back while the roof is swelling brings it down again" {
  tab = open_tab("/")
  tab.click("Banknotes")
  wait(600ms)
  tab.click("Bread")
  wait(2s)
  expect thickness(tab, "#roof", x_of(0.0)).is_near(36.2 * 3.2, 0.11)
}

test "the keys do what the guide says" {
  tab = open_tab("/")
  tab.click("How to read this")
  expect tab.is_visible("Bread or banknotes") and tab.has_text(css("dialog"), "Pencil in a gift")
  expect tab.has_text(css("dialog"), "Every week from here")
  tab.click("Close")
  for key in ["]", "]", "[", "b", "s"] { tab.press(key) }
  expect chosen_week(tab) == "19 October" and tab.is_visible(css("#street"))
  expect tab.attribute("Banknotes", "aria-pressed") == "true"
  tab.press("p")
  expect tab.is_visible("Pause")
}

test "the account book lists the weeks, and opens the one that's chosen" {
  tab = open_tab("/")
  tab.click("The account book")
  expect tab.texts(css("tbody tr")).has("5 January 46.0 11.1 0.6 57.7 0.0 0")
  tab.click("= Wage")
  expect tab.texts(css("tbody tr")).has("12 October 28.7 0.0 7.5 36.2 15.0 31")
  tab.click("2 November")
  expect tab.texts(css("#date")) == ["Week 44 2 November"] and tab.count(css("dialog")) == 0
}

test "on a phone the whole week fits, and a finger can still drag" {
  tab = open_tab("/")
  tab.resize(375, 740)
  wait(1s)
  expect not tab.overflows_horizontally(css("html"))
  tab.finger_down(css("#week"), 8.0 + 3.0 * 68.0, 256.0)
  tab.finger_move(css("#week"), 8.0 + 3.0 * 24.0, 256.0)
  tab.finger_up()
  expect heading(tab) == "For coal, Saturday noon"
  tab.click("Pull back")
  expect not tab.overflows_horizontally(css("html"))
}

test "random use doesn't break the page" {
  set_time_limit(120s)
  open_tab("/").run_random_steps(40)
}

test "random use doesn't break a week that's full of penciled gifts" {
  set_time_limit(120s)
  open_crowded_week().run_random_steps(40)
}

test "a neighbor's cottage has its own rain, and the Brandls' gift to it" {
  tab = open_tab("/")

  // Mr Gorse's roof ends at hour 117, and the lesson covers hours 158 to 162. A streak is drawn for
  // every fifth hour.
  expect corners(tab, "#neighbor-gorse .shelter").map(it => it.0) == [552.9, 555.7]
  expect outline(tab, "#neighbor-gorse .drizzle").starts_with("M523.9 ")
  line = outline(tab, "#gift-lesson .thread")
  expect line.starts_with("M{x_of(9.0)} ") and line.ends_with(" 554.3 570.4")
}

test "the days are named under their own hours" {
  tab = open_tab("/")
  expect tab.texts(css(".days text")) == ["Fri", "Sat", "Sun", "Mon", "Tue", "Wed", "Thu", "Fri"]
  expect tab.attribute(css(".days text", text: "Mon"), "x") == "460"
}

test "the account's figures and its bar add up to the wage, in every week and both units" {
  set_time_limit(120s)
  tab = open_tab("/")
  tab.click(each("Bread", "Banknotes"))
  for date in paydays {
    turn_to(tab, date)
    amounts = account(tab).filter_map(it => it.replace(",", "").replace(".", "").to_int())
    expect amounts.size == 4 and amounts[..3].sum() == amounts[3]
    for i, part in ["spent", "saved", "spoiled"] {
      style = tab.attribute(css(".bar .swatch-{part}"), "style") else ""
      percent = style.replace("width: ", "").replace("%;", "").to_float() else panic("no width")
      expect percent.is_near(100.0 * F64(amounts[i]) / F64(amounts[3]), 0.001)
    }
  }
}
