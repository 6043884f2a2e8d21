// Fingers can't zoom the page. A test's zoom ends with its last finger, so these keep them down.
import test_tabs { BoundingBox, BrowserTab, css, role, wait }
import ./helpers {
  Screen, cross_without_steering, figures, go_to, hold_space, open_tour, place_in_window,
}

with test_tabs

// Puts two fingers on either side of a point in the window, and slides them to its edges.
fn spread_fingers(tab: BrowserTab, x: F64, y: F64) {
  (front, left, down) = place_in_window(tab, 0.0, y)
  width = tab.bounding_box(css("#bay")).width
  tab.finger_down(front, left + x - 20.0, down)
  tab.finger_down(front, left + x + 20.0, down, finger: 2)
  tab.finger_move(front, left + 2.0, down)
  tab.finger_move(front, left + width - 2.0, down, finger: 2)
}

fn expect_game_in_view(tab: BrowserTab) {
  parts = tab.bounding_boxes(css("#time, #remaining, .toolbar button"))
  expect parts.size == 5
  for part in parts {
    expect part.x >= 0.0 and part.x + part.width <= 390.0
    expect part.y >= 0.0 and part.y + part.height <= 700.0
  }

  tab.cancel_touch()
  tab.tap("Pause")
  expect tab.is_visible(role(:dialog, "Paused"))
}

test "after fingers are spread on the help, the leg goes on with the whole game in view" {
  set_time_limit(2m)
  tab = open_tour(1, has_touch_screen: true)
  tab.resize(390, 700)
  hold_space(tab, 3s)
  tab.tap("Pause")
  expect figures(tab) == "3.0 s | 163 m | 433 | 67"
  spread_fingers(tab, 195.0, tab.bounding_box(css("dialog footer")).y - 30.0)
  tab.press("p")
  expect_game_in_view(tab)
}

test "after fingers are spread on a leg's result, the next leg has the whole game in view" {
  set_time_limit(3m)
  tab = open_tour(0, has_touch_screen: true)
  cross_without_steering(tab)
  tab.resize(390, 700)
  spread_fingers(tab, 195.0, tab.bounding_box(css(".sum")).y + 20.0)
  tab.press("r")
  hold_space(tab, 500ms)
  expect tab.is_visible("Leg 2 of 5")
  expect_game_in_view(tab)
}

test "on every screen, spreading two fingers anywhere leaves the bay just filling the window" {
  set_time_limit(5m)
  screen = each(Screen.all)
  tab = open_tour(if screen == :result { 4 } else { 1 }, has_touch_screen: true)
  go_to(tab, screen)
  tab.resize(480, 480)
  for x in [60.0, 240.0, 420.0] {
    for y in [8.0, 40.0, 140.0, 240.0, 340.0, 440.0] {
      spread_fingers(tab, x, y)
      expect tab.bounding_box(css("#bay"))
        == BoundingBox { x: 0.0, y: 0.0, width: 480.0, height: 480.0 }
      tab.cancel_touch()
    }
  }
}

test "one finger still scrolls the help" {
  set_time_limit(2m)
  tab = open_tour(1, has_touch_screen: true)
  go_to(tab, :help)
  heading = tab.bounding_box(css("dialog h2"))
  tab.finger_down(css("dialog"), 150.0, 400.0)
  tab.finger_move(css("dialog"), 150.0, 200.0)
  tab.finger_up()
  expect tab.bounding_box(css("dialog h2")).y < heading.y - 100.0
}
