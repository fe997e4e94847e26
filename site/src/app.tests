import test_tabs { css, open_tab }

with test_tabs

test "the page says what it's about" {
  expect open_tab("/").texts(css("h1")) == ["Sailing Toward the Wind"]
}
