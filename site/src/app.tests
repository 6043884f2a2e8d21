import test_tabs { css, open_tab, wait }

test "the sea fills the bottom of the window" with test_tabs {
  tab = open_tab("/")
  wait(100ms)
  sea = tab.color_at(css("#bay"), 1270.0, 790.0)
  expect sea.a == 255 and sea.b > sea.g > sea.r
}
