// Fingers can't zoom the page. A test's zoom ends with its last finger, so these keep them down.
import test_tabs { BrowserTab, css, role, wait }
import ./helpers { cross_without_steering, hold_space, open_tour, shown }

with test_tabs

// Puts two fingers on either side of a point in the window, and spreads them.
fn spread_fingers(tab: BrowserTab, x: F64, y: F64) {
  front = if tab.is_visible(css("dialog")) { css("dialog") } else { css("main") }
  box = tab.bounding_box(front)
  (across, down) = (x - box.x, y - box.y)
  tab.finger_down(front, across - 20.0, down)
  tab.finger_down(front, across + 20.0, down, finger: 2)
  tab.finger_move(front, across - 120.0, down)
  tab.finger_move(front, across + 120.0, down, finger: 2)
}

fn expect_game_in_view(tab: BrowserTab) {
  parts = tab.bounding_boxes(css("#time, #remaining, .toolbar button"))
  expect parts.size == 5
  for part in parts {
    expect part.x >= 0.0 and part.x + part.width <= 390.0
    expect part.y >= 0.0 and part.y + part.height <= 700.0
  }

  tab.cancel_touch()
  tab.tap("Pause")
  expect tab.is_visible(role(:dialog, "Paused"))
}

test "after fingers are spread on the help, the leg goes on with the whole game in view" {
  set_time_limit(2m)
  tab = open_tour(1, has_touch_screen: true)
  tab.resize(390, 700)
  hold_space(tab, 3s)
  tab.tap("Pause")
  expect shown(tab, ".figures dd") == "3.0 s | 163 m | 433 | 67"
  spread_fingers(tab, 195.0, tab.bounding_box(css("dialog footer")).y - 30.0)
  tab.press("p")
  expect_game_in_view(tab)
}

test "after fingers are spread on a leg's result, the next leg has the whole game in view" {
  set_time_limit(3m)
  tab = open_tour(0, has_touch_screen: true)
  cross_without_steering(tab)
  tab.resize(390, 700)
  spread_fingers(tab, 195.0, tab.bounding_box(css(".sum")).y + 20.0)
  tab.press("r")
  hold_space(tab, 500ms)
  expect tab.is_visible("Leg 2 of 5")
  expect_game_in_view(tab)
}
