// A press does its control's job, whatever story is showing.
import test_tabs { BrowserTab, css, wait }
import ./reading { heading, open_window, verdict }

with test_tabs

const tablets = [(1024, 768), (768, 1024)]

test "on a tablet, the first tap after a cottage's story opens the pad" {
  set_time_limit(120s)
  (width, height) = each(tablets)
  (tab, _) = open_window(width, height)
  tab.tap(css("#neighbor-lenz"))
  expect heading(tab) == "Mrs Lenz, baker"
  tab.tap("Pencil in a gift")
  expect tab.is_visible("Giver") and heading(tab) == "Ilka Brandl’s diary, 12 October"
}

test "on a tablet, the first tap after a tag's story buys all on payday" {
  set_time_limit(120s)
  (width, height) = each(tablets)
  (tab, _) = open_window(width, height)
  tab.tap(css("#tag-payday_bread circle"))
  expect heading(tab).starts_with("For bread")
  tab.tap("All on payday")
  expect verdict(tab) == "3.8 loaves of roof saved. It now ends Tuesday 6 pm, 25 hours later."
}
