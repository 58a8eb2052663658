// A test can't read the colors of an SVG, so these check what the picture is made of.
import test_tabs { BrowserTab, css, open_tab, wait }
import ../testing/driving { turn_to }
import ../testing/fixtures { paydays, week_of }
import ../testing/reading { corners, house_of, thickness }
import ../town/households { neighbors }

with test_tabs

fn open_banknotes(scene: Str) -> BrowserTab {
  tab = open_tab("/")
  tab.click("Banknotes")
  wait(2s)
  tab.click(scene)
  tab
}

test "October's house and Mrs Tull's cottage carry banknotes off the top of the street" {
  tab = open_banknotes("Pull back")
  for house in [house_of("12 October"), "#neighbor-tull"] {
    expect tab.count(css("{house} .saved.paper")) == 1
    expect corners(tab, "{house} .saved").any(it => it.1 < 0.0)
  }

  // On 6 July the wage is 192,000 drells, and January's scale has 40 of them to a slice.
  expect thickness(tab, "{house_of("6 July")} .saved", 22.0).is_near(192_000.0 / 40.0 * 0.055, 0.11)
}

test "every roof that rises behind something is of banknotes, and clear where it stands" {
  set_time_limit(120s)
  scene = each("One week", "Pull back")
  tab = open_banknotes(scene)
  turn_to(tab, each("5 January", "6 July", "28 December"))
  var houses = neighbors.map(it => "#neighbor-{it.name}")
  if scene == "Pull back" {
    houses += paydays[week_of("6 July")..].map(date => house_of(date))
  }

  expect tab.count(css("svg:has(pattern#small-notes)")) == 1
  for house in houses {
    expect tab.count(css("{house} .saved.paper ~ .haze")) == 1

    // The haze is measured from this house's own eaves, and leaves 30 units above them clear.
    fill = tab.attribute(css("{house} .haze"), "fill") else panic("no fill")
    haze = "[id='{fill.replace("url(#", "").replace(")", "")}']"
    eaves = corners(tab, "{house} .saved").map(it => it.1).max() else panic("no roof")
    expect number(tab, haze, "y1") == eaves
    expect number(tab, "{haze} :first-child", "stop-opacity") == 0.0
    expect number(tab, "{haze} :first-child", "offset") * (eaves - number(tab, haze, "y2")) >= 30.0
  }
}

fn number(tab: BrowserTab, selector: Str, attribute: Str) -> F64 {
  text = tab.attribute(css(selector), attribute) else panic("{selector} has no {attribute}")
  text.to_float() else panic("{text} isn't a number")
}

test "no roof is drawn over the rows above it, the lines or the months" {
  tab = open_banknotes("Pull back")
  expect tab.count(css(".house:has(.paper) ~ [id^=neighbor]")) == 5
  expect tab.count(css("[id^=neighbor] ~ .house:has(.paper)")) == 0
  for front in [".house:not(:has(.paper))", "[id^=bond]", ".month"] {
    expect tab.count(css(front)) > 0 and tab.count(css("{front} ~ :has(.paper)")) == 0
  }
}

test "back in bread, the roofs and lines are plain again" {
  tab = open_banknotes("One week")
  expect tab.count(css(".gift-line .casing")) == 9
  tab.click("Bread")
  wait(2s)
  tab.click(each("One week", "Pull back"))
  expect tab.count(css(".paper, .haze, .casing")) == 0
}
