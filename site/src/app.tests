import test_tabs { css, open_tab, wait }

with test_tabs

test "the tree at A3 is painted" {
  tab = open_tab("/")
  wait(100ms)
  leaves = tab.color_at(css("#market"), 128.0, 330.0)
  expect leaves.g > leaves.r + 40
}
