// Where the main picture draws the sea, the shores, the kite, its line and the arrows.
import test_tabs { css, open_tab, wait }
import ./helpers { open_game }

with test_tabs

test "the sea fills the bottom of the window" {
  set_time_limit(2m)
  tab = open_tab("/")
  wait(100ms)
  sea = tab.color_at(css("#bay"), 1270.0, 790.0)
  expect sea.a == 255 and sea.b > sea.g > sea.r
}

test "the first island's shore is drawn where the tub would hit it" {
  set_time_limit(2m)
  tab = open_tab("/")
  wait(100ms)

  // The shore is 28 meters past the tub and 43 from the camera, so its row is 248 + 368 * 15 / 43.
  (sand, water) = (tab.color_at(css("#bay"), 640.0, 373.0), tab.color_at(css("#bay"), 640.0, 380.0))
  expect sand.r > sand.b and water.b > water.r
}

test "the kite is drawn on the side that it pulls toward" {
  set_time_limit(2m)
  tab = open_tab("/")

  // A quarter of the way round, it's 70 degrees to the right, which is 443 pixels from the middle.
  wait(1050ms)
  (left, right) =
    (tab.color_at(css("#bay"), 205.0, 174.0), tab.color_at(css("#bay"), 1075.0, 174.0))
  expect right.r > 220 and right.b < 70 and left.b > 150
}

test "the arrows point at the kite, and turn to red crosses when a tug would spill" {
  set_time_limit(2m)
  has_tugged = each(false, true)
  tab = open_game()
  wait(900ms)

  // The kite is weak out at the side, so it's the third quick tug that would spill.
  for _ in 0..2 {
    if has_tugged { tab.press("space") }

    wait(100ms)
  }

  // The kite is 70 degrees to the right, and the nearest mark is 4.8 meters that way.
  mark = tab.color_at(css("#bay"), 843.0, 579.0)
  expect (mark.r, mark.g) == if has_tugged { (232, 48) } else { (255, 255) }
}

test "the arrows reach farthest when the kite is straight downwind" {
  set_time_limit(2m)
  tab = open_game()
  wait(2100ms)

  // At full strength the last tip is 12.65 meters ahead, so its row is 248 + 368 * 15 / 27.65.
  expect tab.color_at(css("#bay"), 640.0, 447.0).r == 255
}

test "the line is drawn straight only while it's held" {
  set_time_limit(2m)
  is_held = each(false, true)
  tab = open_game()
  wait(1100ms)
  if is_held { tab.key_down("space") }

  // This point is on the straight line from the bather's hands to the kite, and over open sea.
  wait(200ms)
  expect (tab.color_at(css("#bay"), 756.0, 400.0).r > 200) == is_held
}

test "the buoys are drawn where the tub would hit the ropes" {
  set_time_limit(2m)
  tab = open_game()
  wait(100ms)

  // A red pair is 23 meters from the camera, where 17 meters across is 554 pixels.
  for x in [640.0 - 554.0, 640.0 + 554.0] {
    buoy = tab.color_at(css("#bay"), x, 485.0)
    expect (buoy.r, buoy.g) == (242, 101)
  }
}
