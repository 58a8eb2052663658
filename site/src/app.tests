// The page as a whole. Each of its parts is tested beside that part's own file.
import test_tabs { css, open_tab }
import ./testing/driving { open_crowded_week }
import ./testing/reading { account, facts, offers, verdict, wet_hours }

with test_tabs

test "the handwritten title can be read as text" {
  expect open_tab("/").texts(css("h1")) == ["A Roof Until Friday"]
}

test "the example in README.md works as it's shown" {
  tab = open_tab("/")
  expect tab.texts(css("#date")) == ["Week 41 12 October"]
  expect facts(tab).contains("The roof ends Monday 5 pm")
  expect account(tab) == ["28.7", "0.0", "7.5", "36.2"]

  tab.click("All on payday")
  expect verdict(tab) == "3.8 loaves of roof saved. It now ends Tuesday 6 pm, 25 hours later."
  expect account(tab) == ["32.5", "0.0", "3.7", "36.2"]

  for button in ["Pencil in a gift", "Pencil it in"] { tab.click(button) }
  expect offers(tab).size == 1 and offers(tab)[0].starts_with("Mrs Lenz to Mr Havel 1 loaf,")
  expect wet_hours(tab)[0] == "Mr Havel: 95 without, 91 with"
}

test "random use doesn't break the page" {
  set_time_limit(120s)
  open_tab("/").run_random_steps(40)
}

test "random use doesn't break a week that's full of penciled gifts" {
  set_time_limit(120s)
  open_crowded_week().run_random_steps(40)
}
