import test_tabs { css, open_tab }
import ../testing/driving { turn_to }
import ../testing/reading { facts, heading }

with test_tabs

test "the margin has the week's diary and its figures" {
  tab = open_tab("/")
  expect heading(tab) == "Ilka Brandl’s diary, 12 October"
  expect tab.has_text(css("#story"), "Paid on Friday, penniless on Monday.")
  expect facts(tab)
    == "A loaf goes from 6,850,000 to 18,500,000 drells. "
      + "The roof ends Monday 5 pm, 91 hours short. Neighbors cover 60 of them."
  turn_to(tab, "28 December")
  expect facts(tab) == "A loaf stays at 51,900,000,000 drells. The roof holds until payday."
}
