import test_tabs { css, open_tab }

with test_tabs

test "the square is painted" {
  tab = open_tab("/")
  expect tab.color_at(css("#market"), 300.0, 300.0).a == 255
}
