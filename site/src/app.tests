import test_tabs { BoundingBox, BrowserTab, css, open_tab, role, wait }
import vectors { vec2 }
import ./drawing/brush { Point }
import ./drawing/camera { Camera }
import ./drawing/pose { Pose }
import ./drawing/rigging { kite_point }
import ./helpers {
  cross_without_steering, hold_space, open_game, open_tour, save_best, save_best_tour, set_off,
  wait_for_result,
}

test "the sea fills the bottom of the window" with test_tabs {
  set_time_limit(2m)
  tab = open_tab("/")
  wait(100ms)
  sea = tab.color_at(css("#bay"), 1270.0, 790.0)
  expect sea.a == 255 and sea.b > sea.g > sea.r
}

test "the first island's shore is drawn where the tub would hit it" with test_tabs {
  set_time_limit(2m)
  tab = open_tab("/")
  wait(100ms)

  // The shore is 28 meters past the tub and 43 from the camera, so its row is 248 + 368 * 15 / 43.
  (sand, water) = (tab.color_at(css("#bay"), 640.0, 373.0), tab.color_at(css("#bay"), 640.0, 380.0))
  expect sand.r > sand.b and water.b > water.r
}

test "the kite is drawn on the side that it pulls toward" with test_tabs {
  set_time_limit(2m)
  tab = open_tab("/")

  // A quarter of the way round, it's 70 degrees to the right, which is 443 pixels from the middle.
  wait(1050ms)
  (left, right) =
    (tab.color_at(css("#bay"), 205.0, 174.0), tab.color_at(css("#bay"), 1075.0, 174.0))
  expect right.r > 220 and right.b < 70 and left.b > 150
}

// These have the common screens, and both sides of each size at which the layout changes.
fn window_sizes() -> List<(Int, Int)> {
  widths = [
    320, 340, 359, 360, 390, 480, 520, 522, 568, 600, 601, 667, 700, 701, 768, 1024, 1280, 1920,
  ]
  heights = [320, 340, 390, 480, 520, 521, 600, 601, 700, 800, 1024]
  sizes = widths.flat_map(width => heights.map(height => (width, height)))
  sizes.filter(((width, height)) => max(width, height) >= 480)
}

fn panels(tab: BrowserTab) -> List<BoundingBox> { tab.bounding_boxes(css(".panel, .tug, .title")) }

fn expect_panels_to_fit(boxes: [BoundingBox], width: Int, height: Int) {
  for i, box in boxes {
    expect box.x >= 0.0 and box.x + box.width <= F64(width)
    expect box.y >= 0.0 and box.y + box.height <= F64(height)
    expect not boxes[..i].any(other => other.overlaps(box))
  }
}

fn is_covered(boxes: [BoundingBox], x: F64, y: F64) -> Bool {
  boxes.any(box => box.x <= x <= box.x + box.width and box.y <= y <= box.y + box.height)
}

fn is_in_sight(point: Point, boxes: [BoundingBox], width: Int, height: Int) -> Bool {
  is_in_window = 0.0 < point.x < F64(width) and 0.0 < point.y < F64(height)
  is_in_window and not is_covered(boxes, point.x, point.y)
}

// Whether the middle of the kite is clear of the boxes all the way round its loop.
fn is_kite_in_sight(boxes: [BoundingBox], width: Int, height: Int) -> Bool {
  camera = Camera.following(vec2(0.0, 0.0), F64(width), F64(height))
  flight = List.filled_by(360, i => kite_point(camera, Pose {}, F64(i) / 360.0))
  flight.all(point => is_in_sight(point, boxes, width, height))
}

fn is_tub_in_sight(boxes: [BoundingBox], width: Int, height: Int) -> Bool {
  camera = Camera.following(vec2(0.0, 0.0), F64(width), F64(height))
  is_in_sight(camera.see(vec2(0.0, 0.0)), boxes, width, height)
}

// A hidden tab is laid out but not painted, which is quicker to resize.
fn for_each_size(tab: BrowserTab, check: fn(Int, Int)) {
  tab.hide()
  for (width, height) in window_sizes() {
    tab.resize(width, height)
    check(width, height)
  }
}

test "on any screen the first panels fit and leave the kite in sight, with a lesson clear of the tub"
    with test_tabs {
  set_time_limit(5m)
  tab = open_game(has_touch_screen: each(false, true))
  for_each_size(tab, (width, height) => {
    boxes = panels(tab)
    expect_panels_to_fit(boxes, width, height)
    expect is_kite_in_sight(boxes, width, height)
    expect is_tub_in_sight(tab.bounding_boxes(css(".lesson")), width, height)
    expect tab.texts(css(".lesson b")) == ["Hold", "Steer", "Wait"]
  })
}

test "on any screen a crossing's panels fit, and hide neither tub nor kite" with test_tabs {
  set_time_limit(5m)
  tab = open_game(has_touch_screen: each(false, true))
  hold_space(tab, 200ms)
  for_each_size(tab, (width, height) => {
    boxes = panels(tab)
    expect_panels_to_fit(boxes, width, height)
    expect is_kite_in_sight(boxes, width, height) and is_tub_in_sight(boxes, width, height)
  })
}

// The second leg has the longest name, and a best makes the goal longer.
fn open_wordiest_tour(has_touch_screen: Bool) -> BrowserTab {
  tab = open_tour(1, has_touch_screen: has_touch_screen)
  save_best_tour(tab)
  tab
}

test "on any screen a moored tour's panels fit, and hide no more than a course's do"
    with test_tabs {
  set_time_limit(5m)
  tab = open_wordiest_tour(each(false, true))
  for_each_size(tab, (width, height) => {
    boxes = panels(tab)
    expect_panels_to_fit(boxes, width, height)
    expect is_kite_in_sight(boxes, width, height)
    expect is_tub_in_sight(boxes, width, height) or width <= height < 540
    (panel, parts) = (tab.bounding_box(css(".courses")), tab.bounding_boxes(css(".tour > *")))
    expect parts.size == 5 and parts.all(part => is_inside(part, panel))
    expect not tab.overflows_horizontally(css(".tour, .tour > *, [role=tab]"))
  })

  for width in [320, 360, 540] {
    tab.resize(width, 540)
    expect is_tub_in_sight(panels(tab), width, 540)
  }
}

test "on any screen a leg's panels fit, name the leg, and hide neither tub nor kite"
    with test_tabs {
  set_time_limit(5m)
  tab = open_wordiest_tour(each(false, true))
  hold_space(tab, 200ms)
  for_each_size(tab, (width, height) => {
    boxes = panels(tab)
    expect_panels_to_fit(boxes, width, height)
    expect is_kite_in_sight(boxes, width, height) and is_tub_in_sight(boxes, width, height)
    expect tab.is_visible("Leg 2 of 5")
  })
}

test "however small the screen, New tour asks with its heading and buttons in view" with test_tabs {
  set_time_limit(2m)
  (width, height) = each((320, 480), (480, 320))
  tab = open_wordiest_tour(true)
  tab.resize(width, height)
  tab.click("New tour")
  expect_dialog_in_view(tab, height)
}

test "an upright phone opens with the kite, the tub, the lesson and the controls in sight"
    with test_tabs {
  set_time_limit(2m)
  (width, height) = each((375, 553), (320, 600), (390, 800))
  tab = open_game()
  tab.resize(width, height)
  boxes = panels(tab)
  expect_panels_to_fit(boxes, width, height)
  expect is_kite_in_sight(boxes, width, height) and is_tub_in_sight(boxes, width, height)
  expect tab.texts(css(".lesson b")) == ["Hold", "Steer", "Wait"]
  expect tab.bounding_boxes(role(:tab)).size == 6 and tab.is_visible("Hold to pull")

  // No panel moves in a whole figure eight.
  wait(4200ms)
  expect panels(tab) == boxes
}

test "a window with little sky opens with the kite in sight, and the help has the whole lesson"
    with test_tabs {
  set_time_limit(2m)
  (width, height) = each((320, 480), (480, 320), (700, 800))
  tab = open_game()
  tab.resize(width, height)
  expect is_kite_in_sight(panels(tab), width, height)
  tab.click("How to play")
  expect tab.texts(css("dialog .how-to li")) == [
    "Hold Space or the screen to be pulled toward the kite.",
    "Steer by letting go while the kite is on the wrong side.",
    "Wait while the arrows are red crosses, or you’ll spill.",
  ]
}

fn is_inside(inner: BoundingBox, outer: BoundingBox) -> Bool {
  is_covered([outer], inner.x, inner.y)
    and is_covered([outer], inner.x + inner.width, inner.y + inner.height)
}

// How many of these ducks lie wholly inside each course's button.
fn count_by_course(tab: BrowserTab, ducks: [BoundingBox]) -> List<Int> {
  tab.bounding_boxes(role(:tab)).map(button => ducks.count(duck => is_inside(duck, button)))
}

test "on a phone that's on its side, a course's ducks lie inside its button" with test_tabs {
  set_time_limit(2m)
  tab = open_game()
  save_best(tab, 500)
  tab.resize(667, 340)
  expect tab.has_text(css(".best"), "Best 2,200.")
  expect count_by_course(tab, tab.bounding_boxes(css(".ducks .won"))) == [3, 0, 0, 0, 0, 0]
  expect count_by_course(tab, tab.bounding_boxes(css(".ducks svg:not(.won)"))) == [0, 3, 3, 3, 3, 3]
}

test "on any screen each course's button holds three ducks, which can be told apart"
    with test_tabs {
  set_time_limit(5m)
  tab = open_game(has_touch_screen: each(false, true))
  for_each_size(tab, (_, _) => {
    ducks = tab.bounding_boxes(css(".ducks svg"))
    expect count_by_course(tab, ducks) == [3, 3, 3, 3, 3, 3]
    for i, duck in ducks {
      expect duck.width >= 10.0 and not ducks[..i].any(other => other.overlaps(duck))
    }
  })
}

test "however small the screen, a dialog opens with its heading and buttons in view"
    with test_tabs {
  set_time_limit(3m)
  (width, height) = each((320, 480), (480, 320))
  tab = open_game()
  tab.resize(width, height)
  tab.press("p")
  expect_dialog_in_view(tab, height)
  tab.press("p")
  hold_space(tab, 200ms)
  tab.press("p")
  expect_dialog_in_view(tab, height)
  tab.press("r")
  set_off(tab, window: (width, height))
  wait_for_result(tab)
  expect_dialog_in_view(tab, height)
  goal = tab.bounding_box(css(".result p"))
  expect goal.y + goal.height <= tab.bounding_box(css(".result footer")).y
}

test "on any screen the pause dialog has its heading and all three buttons in view" with test_tabs {
  set_time_limit(8m)
  tab = open_game(has_touch_screen: each(false, true))
  tab.resize(360, 640)
  hold_space(tab, 5500ms)
  tab.press("p")
  for_each_size(tab, (width, height) => {
    expect_dialog_in_view(tab, height)
    (frame, buttons) = (tab.bounding_box(css("dialog")), tab.bounding_boxes(css("dialog button")))
    expect buttons.size == 3 and buttons.all(button => is_inside(button, frame))
    expect buttons[0].y + buttons[0].height <= buttons[1].y
    expect_panels_to_fit(buttons + [tab.bounding_box(css("dialog h2"))], width, height)
    expect not tab.overflows_horizontally(css("dialog, dialog button"))
  })
}

test "on any screen a tour's results have their heading, their total and their button in view"
    with test_tabs {
  set_time_limit(8m)
  tab = open_tour(each(1, 4), has_touch_screen: each(false, true))
  cross_without_steering(tab)
  for_each_size(tab, (_, height) => {
    expect_dialog_in_view(tab, height)
    footer = tab.bounding_box(css(".result footer"))
    figures = tab.bounding_boxes(css(".sum, .result > p"))

    // The footer's shadow hides the 8 pixels above it.
    expect figures.all(box => box.y + box.height <= footer.y - 8.0)
  })
}

fn expect_dialog_in_view(tab: BrowserTab, height: Int) {
  wait(500ms)
  frame = tab.bounding_box(css("dialog"))
  parts = tab.bounding_boxes(css("dialog h2, dialog button"))
  expect parts.size >= 2 and frame.y >= 0.0 and frame.y + frame.height <= F64(height)
  for part in parts {
    expect part.y >= frame.y and part.y + part.height <= frame.y + frame.height
  }
}

test "a small square window shows the courses, and then the tub" with test_tabs {
  set_time_limit(2m)
  tab = open_game()
  tab.resize(500, 500)
  expect not tab.bounding_box(css(".lesson")).overlaps(tab.bounding_box(css(".courses")))
  hold_space(tab, 200ms)
  tub = Camera.following(vec2(0.0, 0.0), 500.0, 500.0).see(vec2(0.0, 0.0))
  expect not is_covered(tab.bounding_boxes(css(".panel")), tub.x, tub.y)
}

test "on an upright tablet, the kite stays in sight at the right of its loop" with test_tabs {
  set_time_limit(2m)
  tab = open_game(ticks_waited: 6)
  tab.resize(768, 1024)
  hold_space(tab, 1s)
  kite = tab.color_at(css("#bay"), 694.0, 222.0)
  expect kite.r > 220 and kite.b < 70
  expect not is_covered(tab.bounding_boxes(css(".panel")), 694.0, 222.0)
}

test "pressing things at random breaks nothing" with test_tabs {
  set_time_limit(3m)
  tab = open_game()
  tab.resize(360, 640)
  tab.set_frame_rate(4)
  tab.run_random_steps(40)
}

test "the arrows point at the kite, and turn to red crosses when a tug would spill" with test_tabs {
  set_time_limit(2m)
  has_tugged = each(false, true)
  tab = open_game()
  wait(900ms)

  // The kite is weak out at the side, so it's the third quick tug that would spill.
  for _ in 0..2 {
    if has_tugged { tab.press("space") }

    wait(100ms)
  }

  // The kite is 70 degrees to the right, and the nearest mark is 4.8 meters that way.
  mark = tab.color_at(css("#bay"), 843.0, 579.0)
  expect (mark.r, mark.g) == if has_tugged { (232, 48) } else { (255, 255) }
}

test "the arrows reach farthest when the kite is straight downwind" with test_tabs {
  set_time_limit(2m)
  tab = open_game()
  wait(2100ms)

  // At full strength the last tip is 12.65 meters ahead, so its row is 248 + 368 * 15 / 27.65.
  expect tab.color_at(css("#bay"), 640.0, 447.0).r == 255
}

test "the line is drawn straight only while it's held" with test_tabs {
  set_time_limit(2m)
  is_held = each(false, true)
  tab = open_game()
  wait(1100ms)
  if is_held { tab.key_down("space") }

  // This point is on the straight line from the bather's hands to the kite, and over open sea.
  wait(200ms)
  expect (tab.color_at(css("#bay"), 756.0, 400.0).r > 200) == is_held
}

test "the buoys are drawn where the tub would hit the ropes" with test_tabs {
  set_time_limit(2m)
  tab = open_game()
  wait(100ms)

  // A red pair is 23 meters from the camera, where 17 meters across is 554 pixels.
  for x in [640.0 - 554.0, 640.0 + 554.0] {
    buoy = tab.color_at(css("#bay"), x, 485.0)
    expect (buoy.r, buoy.g) == (242, 101)
  }
}
