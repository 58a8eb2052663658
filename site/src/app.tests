// The page as a whole. Each of its parts is tested beside that part's own file.
import test_tabs { css, open_tab }
import ./testing/driving { open_crowded_week }

with test_tabs

test "the handwritten title can be read as text" {
  expect open_tab("/").texts(css("h1")) == ["A Roof Until Friday"]
}

test "random use doesn't break the page" {
  set_time_limit(120s)
  open_tab("/").run_random_steps(40)
}

test "random use doesn't break a week that's full of penciled gifts" {
  set_time_limit(120s)
  open_crowded_week().run_random_steps(40)
}
