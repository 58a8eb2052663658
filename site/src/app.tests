import test_tabs { css, open_tab }

with test_tabs

test "the handwritten title can be read as text" {
  expect open_tab("/").texts(css("h1")) == ["A Roof Until Friday"]
}
