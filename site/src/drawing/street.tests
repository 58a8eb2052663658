import test_tabs { css, open_tab, role }
import ../testing/driving { give, open_street, open_week, turn_to }
import ../testing/plain_book { PlainWeek, Step }
import ../testing/reading { account, corners, facts, heading, house_of, outline, thickness }
import ../testing/stepping { take_step }
import ../town/errands { Errand }

with test_tabs

test "the street has each week's roof, and the year's account" {
  tab = open_street()
  expect tab.count(css(".house")) == 52
  expect thickness(tab, "{house_of("5 January")} .saved", 22.0).is_near(577.0 * 0.055, 0.11)
  expect thickness(tab, "{house_of("5 January")} .saved", 54.0).is_near(111.0 * 0.055, 0.11)
  expect corners(tab, "{house_of("12 October")} .saved").map(it => it.0).max() == 554.7
  expect tab.count(css("{house_of("12 October")} .shelter")) == 4
  expect account(tab) == ["2,122.2", "6.8", "326.2", "2,455.2"]
  expect facts(tab)
    == "The Brandls fell short in 31 of 52 weeks, gave 56.0 loaves and received 241.0 loaves."
  expect tab.has_text(css("#thrift"), "put by 130.7 loaves")
    and tab.has_text(css("#thrift"), "buys 6.8.")
  tab.click("Banknotes")
  expect account(tab) == ["9,773,073,731,877", "353,750,409,023", "0", "10,126,824,140,900"]
}

test "a line runs from each giver to each week that they sheltered" {
  tab = open_street()
  expect tab.count(css(".from-tull.to-brandl")) == 10
    and tab.count(css(".from-brandl.to-tull")) == 4
  line = outline(tab, ".from-brandl.to-sabo .thread")
  expect line.starts_with("M963.2 ") and line.ends_with(" 676.0 358.0")

  tab.focus(css("#neighbor-tull"))
  expect tab.count(css(".line:not(.faded)")) == 10 + 4 + 1
  expect facts(tab).ends_with("gave 127.0 loaves and received 12.0 loaves.")
  tab.focus(css("#bond-broth"))
  expect facts(tab) == "Mrs Tull sheltered Mr Havel in 29 weeks, with 87.0 loaves in all."
}

test "a house tells its week's story, and opens at a click" {
  tab = open_street()
  tab.point_at(css("#street"), 40.0, 120.0)
  expect heading(tab) == "Ilka Brandl’s diary, 5 January"
  expect account(tab) == ["46.0", "11.1", "0.6", "57.7"]
  tab.pointer_down()
  tab.pointer_up()
  expect tab.is_visible(css("#week")) and tab.texts(css("#date")) == ["Week 1 5 January"]
}

test "the year counts a redrawn week, until it's put back" {
  tab = open_tab("/")
  tab.click("All on payday")
  tab.click("Pull back")
  expect account(tab) == ["2,126.0", "6.8", "322.4", "2,455.2"]
  tab.click("Put back 1 redrawn week")
  expect account(tab) == ["2,122.2", "6.8", "326.2", "2,455.2"]
}

test "hurrying in December leaves more in the thrift club" {
  tab = open_week("21 December")
  tab.click("All on payday")
  tab.click("Pull back")
  expect account(tab) == ["2,122.2", "7.1", "325.9", "2,455.2"]
  tab.click("Banknotes")
  expect account(tab)[1] == "373,600,067,888"
}

test "a cottage shows its household's account for the year" {
  tab = open_street()
  tab.hover(css("#neighbor-tull"))
  expect account(tab) == ["1,127.0", "10.7", "292.6", "1,430.3"]
  tab.hover(css("#neighbor-gorse"))
  expect account(tab) == ["1,796.9", "22.5", "469.8", "2,289.2"]
  tab.hover(css("#neighbor-lenz"))
  expect account(tab) == ["1,894.4", "20.9", "613.6", "2,528.9"]
  tab.hover(css("#neighbor-havel"))
  expect account(tab) == ["627.5", "0.0", "186.3", "813.8"]
}

test "the keyboard opens a house too" {
  tab = open_street()
  tab.press_in("Open the week of 3 August", "enter")
  expect heading(tab) == "Ilka Brandl’s diary, 3 August" and tab.is_visible(css("#week"))
}

test "the space bar opens the house that has the focus, wherever the ruler has gone" {
  tab = open_street()
  tab.focus("Open the week of 12 October")
  for key in ["]", "]"] { tab.press(key) }
  expect tab.texts(css("#date")) == ["Week 43 26 October"]
  tab.press("space")
  expect tab.is_visible(css("#week")) and tab.texts(css("#date")) == ["Week 41 12 October"]
}

test "an arch rises from the giver's cottage, and comes down on the receiver's" {
  tab = open_street()

  // The cottages are 72 wide, and start at 40, 230, 420, 610 and 800.
  for (favor, from, to) in [
    ("kindling", 428, 650), ("broth", 238, 78), ("rolls", 808, 84), ("washing", 618, 842),
  ] {
    arch = outline(tab, "#bond-{favor} [stroke-linecap]")
    expect arch.starts_with("M{from}.0 ") and arch.ends_with(" {to}.0 286.0")
  }
}

test "a line to the Brandls tells its favor's year, and the other favors fade" {
  tab = open_street()
  tab.point_at(css("#street"), 245.0, 384.0)
  expect heading(tab) == "Soup from downstairs"
  expect tab.has_text(css("#story"), "bangs on her ceiling with the ladle")
  expect facts(tab) == "Mrs Tull sheltered the Brandls in 10 weeks, with 40.0 loaves in all."
  expect tab.count(css(".line:not(.faded)")) == 10
  expect tab.count(css(".from-tull.to-brandl.faded")) == 0
  tab.press("b")
  expect facts(tab).ends_with("with 139,353,772,936 drells in all.")
}

test "a finger gets a line's story, even if the keyboard was on that favor" {
  tab = open_street()
  if each(false, true) { tab.focus(css("#bond-soup")) }
  tab.finger_down(css("#street"), 245.0, 384.0)
  tab.finger_up()
  expect heading(tab) == "Soup from downstairs"
}

test "the Tab key stops once at each favor" {
  set_time_limit(120s)
  tab = open_street()
  var stops = List<(Text, Text)>()
  for _ in 0..30 {
    tab.press("tab")
    if facts(tab).contains(" sheltered ") { stops.push((heading(tab), facts(tab))) }
  }

  expect stops.size == 9 + 4 and Set.of(stops).size == stops.size
  goose = "The Brandls sheltered Miss Sabo in 1 week, with 4.0 loaves in all."
  expect stops.has(("A share of a goose", goose))
}

test "it rains in the house that's captioned as the first rain" {
  tab = open_street()
  expect outline(tab, "{house_of("11 May")} .drizzle") == ""
  expect outline(tab, "{house_of("18 May")} .drizzle") != ""
}

test "a week whose gift fell wholly under the roof isn't counted as sheltered" {
  tab = open_week("28 September")
  tab.click("All on payday")
  tab.click("Pull back")
  tab.focus(css("#bond-soup"))
  expect facts(tab)
    == "Mrs Tull sheltered the Brandls in 9 weeks, with 40.0 loaves in all, "
      + "counting 1 more week when it all fell under the roof."
}

test "the year counts penciled gifts, apart from the recorded favors, until they're put back" {
  set_time_limit(120s)
  tab = open_tab("/")
  give(tab, :lenz, :brandl, 4, 77)
  for (date, loaves) in [("11 May", 9), ("18 May", 5)] {
    turn_to(tab, date)
    give(tab, :lenz, :havel, loaves, 117)
  }

  tab.click("Pull back")
  tab.focus("Your gift from Mrs Lenz to Mr Havel")
  expect facts(tab) == "Mrs Lenz sheltered Mr Havel in 2 weeks, with 14.0 loaves in all."
  tab.press("b")
  expect facts(tab).ends_with("with 15,630 drells in all.")
  tab.press("b")
  tab.focus(css("#bond-rolls"))
  expect facts(tab).ends_with("with 124.0 loaves in all.")
  tab.focus(css("#neighbor-lenz"))
  expect facts(tab).contains("gave 217.0 loaves")
  expect account(tab) == ["1,910.4", "20.9", "597.6", "2,528.9"]
  tab.focus(css("#neighbor-havel"))
  expect facts(tab).ends_with("received 252.0 loaves.")
  tab.click("The account book")
  expect facts(tab).ends_with("received 245.0 loaves.")
  tab.click("= Wage")
  expect tab.texts(css("tbody tr")).has("12 October 28.7 0.0 7.5 36.2 19.0 15")
  tab.click("Close")

  tab.click("Put back 3 redrawn weeks")
  expect facts(tab).ends_with("received 241.0 loaves.") and tab.count(css(".line.penciled")) == 0
  tab.focus(css("#neighbor-lenz"))
  expect account(tab) == ["1,894.4", "20.9", "613.6", "2,528.9"]
}

test "a week with both a gift and a move is put back as one, and its idle gift is still totaled" {
  set_time_limit(120s)
  tab = open_tab("/")
  give(tab, :tull, :brandl, 2, 95)
  tab.click("All on payday")
  tab.click("Pull back")
  tab.focus("Your gift from Mrs Tull to the Brandls")
  expect facts(tab)
    == "Mrs Tull sheltered the Brandls in 0 weeks, with 2.0 loaves in all, "
      + "counting 1 more week when it covered no hours."
  tab.click("Put back 1 redrawn week")
  tab.click("One week")
  expect tab.is_disabled("Put back") and tab.count(css("#offers")) == 0
}

test "a caption that a gift makes untrue is left off" {
  set_time_limit(120s)
  tab = open_street()
  captions = ["roof to spare", "the first rain", "it ends on Monday"]
  expect captions.all(it => tab.is_visible(role(:img, it)))
  tab.click("One week")
  for date in ["19 January", "26 October"] {
    turn_to(tab, date)
    give(tab, :brandl, :havel, 99, 0)
  }

  tab.click("Pull back")
  expect not captions.any(it => tab.is_visible(role(:img, it)))
}

type Steps = List<Step> where it.size <= 6

// What a caption says, in the plain book's terms. Monday is from hour 60 to hour 83.
fn holds(caption: Caption, plain: [PlainWeek]) -> Bool {
  week = plain[caption.week]
  match caption {
    :roof_to_spare => week.sums(:brandl, :banknotes).saved > 0
    :still_giving => week.gifts.any(it => it.favor.giver == :brandl and it.slices > 0)
    :first_rain => plain.find_where(it => not it.wet_hours(:brandl).is_empty()) == caption.week
    :at_the_gate =>
      (week.moves.get(:payday_bread) else Errand.payday_bread.hour_in(caption.week)) <= 1
    :monday => 60 <= week.reach(:brandl) < 84
  }
}

const recorded = List.filled_by(52, index => PlainWeek(index))

test "a caption is shown just if it's true of the plain book, whatever is done to its week" (
  caption: Caption,
  is_week_before: Bool,
  is_hurried: Bool,
  later_steps: Steps,
) {
  set_time_limit(300s)
  index = if is_week_before { caption.week - 1 } else { caption.week }
  hurry = Errand.all.filter(_ => is_hurried).map(errand => Step.drag(errand, 0))
  steps = hurry + later_steps
  var year = Year(), plain = recorded
  for step in steps { take_step(edit year, index, step) }
  plain[index] = plain_book.after_steps(index, steps)
  expect Caption.all.filter(it => it.is_true_of(year)) == Caption.all.filter(it => holds(it, plain))
}
