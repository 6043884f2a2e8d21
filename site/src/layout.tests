// What fits, and what stays in sight, in a window of any size.
import test_tabs { BoundingBox, BrowserTab, css, role, wait }
import vectors { vec2 }
import ./drawing/brush { Point }
import ./drawing/camera { Camera }
import ./drawing/pose { Pose }
import ./drawing/rigging { kite_point }
import ./helpers {
  cross_without_steering, hold_space, open_game, open_tour, save_best, save_best_tour, set_off,
  wait_for_result,
}

with test_tabs

// These have the common screens, and both sides of each size at which the layout changes.
fn window_sizes() -> List<(Int, Int)> {
  widths = [
    320, 340, 359, 360, 390, 480, 520, 522, 568, 600, 601, 667, 700, 701, 768, 1024, 1280, 1920,
  ]
  heights = [320, 340, 390, 480, 520, 521, 600, 601, 700, 800, 1024]
  sizes = widths.flat_map(width => heights.map(height => (width, height)))
  sizes.filter(((width, height)) => max(width, height) >= 480)
}

fn panels(tab: BrowserTab) -> List<BoundingBox> { tab.bounding_boxes(css(".panel, .tug, .title")) }

fn expect_panels_to_fit(boxes: [BoundingBox], width: Int, height: Int) {
  for i, box in boxes {
    expect box.x >= 0.0 and box.x + box.width <= F64(width)
    expect box.y >= 0.0 and box.y + box.height <= F64(height)
    expect not boxes[..i].any(other => other.overlaps(box))
  }
}

fn is_covered(boxes: [BoundingBox], x: F64, y: F64) -> Bool {
  boxes.any(box => box.x <= x <= box.x + box.width and box.y <= y <= box.y + box.height)
}

fn is_inside(inner: BoundingBox, outer: BoundingBox) -> Bool {
  is_covered([outer], inner.x, inner.y)
    and is_covered([outer], inner.x + inner.width, inner.y + inner.height)
}

fn is_in_sight(point: Point, boxes: [BoundingBox], width: Int, height: Int) -> Bool {
  is_in_window = 0.0 < point.x < F64(width) and 0.0 < point.y < F64(height)
  is_in_window and not is_covered(boxes, point.x, point.y)
}

// Whether the middle of the kite is clear of the boxes all the way round its loop.
fn is_kite_in_sight(boxes: [BoundingBox], width: Int, height: Int) -> Bool {
  camera = Camera.following(vec2(0.0, 0.0), F64(width), F64(height))
  flight = List.filled_by(360, i => kite_point(camera, Pose {}, F64(i) / 360.0))
  flight.all(point => is_in_sight(point, boxes, width, height))
}

fn is_tub_in_sight(boxes: [BoundingBox], width: Int, height: Int) -> Bool {
  camera = Camera.following(vec2(0.0, 0.0), F64(width), F64(height))
  is_in_sight(camera.see(vec2(0.0, 0.0)), boxes, width, height)
}

// A hidden tab is laid out but not painted, which is quicker to resize.
fn for_each_size(tab: BrowserTab, check: fn(Int, Int)) {
  tab.hide()
  for (width, height) in window_sizes() {
    tab.resize(width, height)
    check(width, height)
  }
}

// The second leg has the longest name, and a best makes the goal longer.
fn open_wordiest_tour(has_touch_screen: Bool) -> BrowserTab {
  tab = open_tour(1, has_touch_screen: has_touch_screen)
  save_best_tour(tab)
  tab
}

test "on any screen the panels fit and leave the kite and the tub in sight, moored or under way" {
  set_time_limit(5m)
  (is_tour, is_moored, has_touch_screen) = (each(false, true), each(true, false), each(false, true))
  tab = if is_tour {
    open_wordiest_tour(has_touch_screen)
  } else {
    open_game(has_touch_screen: has_touch_screen)
  }

  if not is_moored { hold_space(tab, 200ms) }

  for_each_size(tab, (width, height) => {
    boxes = panels(tab)
    expect_panels_to_fit(boxes, width, height)
    expect is_kite_in_sight(boxes, width, height)

    // A short upright window has nowhere else to put the choice of courses.
    expect is_tub_in_sight(boxes, width, height) or (is_moored and width <= height < 540)
    if is_moored { expect_lesson_clear_of_tub(tab, width, height) }
    if is_tour and is_moored { expect_tour_to_fit_its_panel(tab) }
    if is_tour { expect tab.is_visible("Leg 2 of 5") }
  })
}

fn expect_lesson_clear_of_tub(tab: BrowserTab, width: Int, height: Int) {
  expect tab.texts(css(".lesson b")) == ["Hold", "Steer", "Wait"]
  expect is_tub_in_sight(tab.bounding_boxes(css(".lesson")), width, height)
}

fn expect_tour_to_fit_its_panel(tab: BrowserTab) {
  (panel, parts) = (tab.bounding_box(css(".courses")), tab.bounding_boxes(css(".tour > *")))
  expect parts.size == 5 and parts.all(part => is_inside(part, panel))
  expect not tab.overflows_horizontally(css(".tour, .tour > *, [role=tab]"))
}

test "a moored tour leaves the tub in sight in an upright window that's just 540 high" {
  set_time_limit(2m)
  tab = open_wordiest_tour(each(false, true))
  for width in [320, 360, 540] {
    tab.resize(width, 540)
    expect is_tub_in_sight(panels(tab), width, 540)
  }
}

test "an upright phone opens with the kite, the tub, the lesson and the controls in sight" {
  set_time_limit(2m)
  (width, height) = each((375, 553), (320, 600), (390, 800))
  tab = open_game()
  tab.resize(width, height)
  boxes = panels(tab)
  expect_panels_to_fit(boxes, width, height)
  expect is_kite_in_sight(boxes, width, height) and is_tub_in_sight(boxes, width, height)
  expect tab.texts(css(".lesson b")) == ["Hold", "Steer", "Wait"]
  expect tab.bounding_boxes(role(:tab)).size == 6 and tab.is_visible("Hold to pull")

  // No panel moves in a whole figure eight.
  wait(4200ms)
  expect panels(tab) == boxes
}

test "a window with little sky opens with the kite in sight, and the help has the whole lesson" {
  set_time_limit(2m)
  (width, height) = each((320, 480), (480, 320), (700, 800))
  tab = open_game()
  tab.resize(width, height)
  expect is_kite_in_sight(panels(tab), width, height)
  tab.click("How to play")
  expect tab.texts(css("dialog .how-to li")) == [
    "Hold Space or the screen to be pulled toward the kite.",
    "Steer by letting go while the kite is on the wrong side.",
    "Wait while the arrows are red crosses, or you’ll spill.",
  ]
}

test "a small square window shows the courses, and then the tub" {
  set_time_limit(2m)
  tab = open_game()
  tab.resize(500, 500)
  expect not tab.bounding_box(css(".lesson")).overlaps(tab.bounding_box(css(".courses")))
  hold_space(tab, 200ms)
  tub = Camera.following(vec2(0.0, 0.0), 500.0, 500.0).see(vec2(0.0, 0.0))
  expect not is_covered(tab.bounding_boxes(css(".panel")), tub.x, tub.y)
}

test "on an upright tablet, the kite stays in sight at the right of its loop" {
  set_time_limit(2m)
  tab = open_game(ticks_waited: 6)
  tab.resize(768, 1024)
  hold_space(tab, 1s)
  kite = tab.color_at(css("#bay"), 694.0, 222.0)
  expect kite.r > 220 and kite.b < 70
  expect not is_covered(tab.bounding_boxes(css(".panel")), 694.0, 222.0)
}

// How many of these ducks lie wholly inside each course's button.
fn count_by_course(tab: BrowserTab, ducks: [BoundingBox]) -> List<Int> {
  tab.bounding_boxes(role(:tab)).map(button => ducks.count(duck => is_inside(duck, button)))
}

test "on a phone that's on its side, a course's ducks lie inside its button" {
  set_time_limit(2m)
  tab = open_game()
  save_best(tab, 500)
  tab.resize(667, 340)
  expect tab.has_text(css(".best"), "Best 2,200.")
  expect count_by_course(tab, tab.bounding_boxes(css(".ducks .won"))) == [3, 0, 0, 0, 0, 0]
  expect count_by_course(tab, tab.bounding_boxes(css(".ducks svg:not(.won)"))) == [0, 3, 3, 3, 3, 3]
}

test "on any screen each course's button holds three ducks, which can be told apart" {
  set_time_limit(5m)
  tab = open_game(has_touch_screen: each(false, true))
  for_each_size(tab, (_, _) => {
    ducks = tab.bounding_boxes(css(".ducks svg"))
    expect count_by_course(tab, ducks) == [3, 3, 3, 3, 3, 3]
    for i, duck in ducks {
      expect duck.width >= 10.0 and not ducks[..i].any(other => other.overlaps(duck))
    }
  })
}

fn expect_dialog_in_view(tab: BrowserTab, height: Int) {
  wait(500ms)
  frame = tab.bounding_box(css("dialog"))
  parts = tab.bounding_boxes(css("dialog h2, dialog button"))
  expect parts.size >= 2 and frame.y >= 0.0 and frame.y + frame.height <= F64(height)
  for part in parts {
    expect part.y >= frame.y and part.y + part.height <= frame.y + frame.height
  }
}

test "however small the screen, New tour asks with its heading and buttons in view" {
  set_time_limit(2m)
  (width, height) = each((320, 480), (480, 320))
  tab = open_wordiest_tour(true)
  tab.resize(width, height)
  tab.click("New tour")
  expect_dialog_in_view(tab, height)
}

test "however small the screen, a dialog opens with its heading and buttons in view" {
  set_time_limit(3m)
  (width, height) = each((320, 480), (480, 320))
  tab = open_game()
  tab.resize(width, height)
  tab.press("p")
  expect_dialog_in_view(tab, height)
  tab.press("p")
  hold_space(tab, 200ms)
  tab.press("p")
  expect_dialog_in_view(tab, height)
  tab.press("r")
  set_off(tab, window: (width, height))
  wait_for_result(tab)
  expect_dialog_in_view(tab, height)
  goal = tab.bounding_box(css(".result p"))
  expect goal.y + goal.height <= tab.bounding_box(css(".result footer")).y
}

test "on any screen the pause dialog has its heading and all three buttons in view" {
  set_time_limit(8m)
  tab = open_game(has_touch_screen: each(false, true))
  tab.resize(360, 640)
  hold_space(tab, 5500ms)
  tab.press("p")
  for_each_size(tab, (width, height) => {
    expect_dialog_in_view(tab, height)
    (frame, buttons) = (tab.bounding_box(css("dialog")), tab.bounding_boxes(css("dialog button")))
    expect buttons.size == 3 and buttons.all(button => is_inside(button, frame))
    expect buttons[0].y + buttons[0].height <= buttons[1].y
    expect_panels_to_fit(buttons + [tab.bounding_box(css("dialog h2"))], width, height)
    expect not tab.overflows_horizontally(css("dialog, dialog button"))
  })
}

test "on any screen a tour's results have their heading, their total and their button in view" {
  set_time_limit(8m)
  tab = open_tour(each(1, 4), has_touch_screen: each(false, true))
  cross_without_steering(tab)
  for_each_size(tab, (_, height) => {
    expect_dialog_in_view(tab, height)
    footer = tab.bounding_box(css(".result footer"))
    figures = tab.bounding_boxes(css(".sum, .result > p"))

    // The footer's shadow hides the 8 pixels above it.
    expect figures.all(box => box.y + box.height <= footer.y - 8.0)
  })
}
