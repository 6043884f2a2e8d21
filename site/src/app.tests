import test_tabs { css, open_tab, wait }

test "the sea fills the bottom of the window" with test_tabs {
  tab = open_tab("/")
  wait(100ms)
  sea = tab.color_at(css("#bay"), 1270.0, 790.0)
  expect sea.a == 255 and sea.b > sea.g > sea.r
}

test "the first island's shore is drawn where the tub would hit it" with test_tabs {
  tab = open_tab("/")
  wait(100ms)

  // The shore is 28 meters past the tub and 43 from the camera, so its row is 248 + 368 * 15 / 43.
  (sand, water) = (tab.color_at(css("#bay"), 640.0, 373.0), tab.color_at(css("#bay"), 640.0, 380.0))
  expect sand.r > sand.b and water.b > water.r
}

test "the kite is drawn on the side that it pulls toward" with test_tabs {
  tab = open_tab("/")

  // A quarter of the way round, it's 70 degrees to the right, which is 443 pixels from the middle.
  wait(1050ms)
  (left, right) =
    (tab.color_at(css("#bay"), 205.0, 174.0), tab.color_at(css("#bay"), 1075.0, 174.0))
  expect right.r > 220 and right.b < 70 and left.b > 150
}
