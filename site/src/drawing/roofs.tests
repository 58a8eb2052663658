import test_tabs { css, open_tab, role, wait }
import ../testing/driving { open_week, turn_to }
import ../testing/reading { account, corners, outline, thickness, x_of }

with test_tabs

test "October's roof is as thick as what's left, and ends on Monday" {
  tab = open_tab("/")
  expect tab.texts(css("#date")) == ["Week 41 12 October"]
  expect account(tab) == ["28.7", "0.0", "7.5", "36.2"]
  expect tab.texts(css(".dimension .amount")) == ["36.2", "28.7", "0.0", "7.5"]
  expect thickness(tab, "#roof", x_of(0.0)).is_near(36.2 * 3.2, 0.11)
  expect thickness(tab, "#roof", x_of(36.0)).is_near(13.9 * 3.2, 0.11)
  expect thickness(tab, "#shavings", x_of(36.0)).is_near(5.3 * 3.2, 0.11)
  expect corners(tab, "#roof").all(it => it.0 <= x_of(77.0))
  expect thickness(tab, "#roof", x_of(77.0)) > 0.0
  expect outline(tab, "#end").starts_with("M{x_of(77.0)} ")
  expect corners(tab, "#january")[0].1.is_near(236.0 - 57.7 * 3.2, 0.06)
}

test "January's roof reaches the far wall" {
  tab = open_week("5 January")
  expect account(tab) == ["46.0", "11.1", "0.6", "57.7"]
  expect thickness(tab, "#roof", x_of(168.0)).is_near(11.1 * 3.2, 0.11)
}

test "in banknotes nothing spoils, and the roof swells off the sheet" {
  tab = open_tab("/")
  tab.click("Banknotes")
  expect account(tab) == ["248,000,000", "0", "0", "248,000,000"]
  wait(2s)
  expect corners(tab, "#roof").any(it => it.1 < -1000.0)
  expect tab.is_visible(role(:img, "536 meters thick"))

  // On the first payday, the two units give the same roof.
  turn_to(tab, "5 January")
  expect account(tab) == ["18,557", "4,543", "0", "23,100"]
  expect thickness(tab, "#roof", x_of(0.0)).is_near(57.75 * 3.2, 0.11)
  expect tab.count(css("#off-the-sheet")) == 0
}

test "switching back while the roof is swelling brings it down again" {
  tab = open_tab("/")
  tab.click("Banknotes")
  wait(600ms)
  tab.click("Bread")
  wait(2s)
  expect thickness(tab, "#roof", x_of(0.0)).is_near(36.2 * 3.2, 0.11)
}
