// A test can't read the colors of an SVG, so these check what the picture is made of.
import test_tabs { BrowserTab, css, open_tab, wait }
import ../reading { corners, thickness }

with test_tabs

fn open_banknotes(scene: Str) -> BrowserTab {
  tab = open_tab("/")
  tab.click("Banknotes")
  wait(2s)
  tab.click(scene)
  tab
}

test "October's house and Mrs Tull's cottage carry banknotes off the top of the street" {
  tab = open_banknotes("Pull back")
  for house in ["#house-41", "#neighbor-tull"] {
    expect tab.count(css("{house} .saved.paper")) == 1
    expect corners(tab, "{house} .saved").any(it => it.1 < 0.0)
  }

  // On 6 July the wage is 192,000 drells, and January's scale has 40 of them to a slice.
  expect thickness(tab, "#house-27 .saved", 22.0).is_near(192_000.0 / 40.0 * 0.055, 0.11)
}
