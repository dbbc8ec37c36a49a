import test_tabs { css, open_tab }

with test_tabs

test "the painted title can be read as text" {
  expect open_tab("/").texts(css("h1")) == ["Every Sign Points Home"]
}
