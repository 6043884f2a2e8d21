import test_tabs { BrowserTab, TestColor, css, wait }
import ./helpers {
  charted, hold_space, is_wet, open_game, open_tour, save_best_tour, shown, tub_color,
  wait_for_clock,
}
import ./rules/courses { Course }

with test_tabs

const drop_color = TestColor { r: 181, g: 241, b: 251, a: 255 }
const duck_color = TestColor { r: 255, g: 201, b: 60, a: 255 }
const water_color = TestColor { r: 92, g: 207, b: 230, a: 255 }
const label_color = TestColor { r: 207, g: 51, b: 36, a: 255 }

// Whether the main picture has this color within 15 pixels of a point.
fn has_color_near(tab: BrowserTab, color: TestColor, x: Int, y: Int) -> Bool {
  for column in x - 15..=x + 15 by 5 {
    for row in y - 15..=y + 15 by 5 {
      if tab.color_at(css("#bay"), F64(column), F64(row)) == color { return true }
    }
  }

  false
}

fn shows_label(tab: BrowserTab) -> Bool { has_color_near(tab, label_color, 660, 445) }

// Whether the side view has a stream outside the head end, and outside the taps.
fn streams(tab: BrowserTab) -> (Bool, Bool) {
  (is_wet(tab, 15.0, 120.0), is_wet(tab, 285.0, 120.0))
}

test "a badly timed tug is shown spilling at the head end, until the wave has passed" {
  set_time_limit(2m)
  tab = open_game(ticks_waited: 6)
  hold_space(tab, 300ms)
  wait(1100ms)
  expect streams(tab) == (false, false) and not shows_label(tab)
  hold_space(tab, 400ms)
  expect shown(tab, ".gauge dd") == "485 | 15"
  expect is_wet(tab, 54.0, 70.0) and streams(tab) == (true, false)
  expect shows_label(tab)

  // The tub points to the right, so its head end is at the lower left.
  expect has_color_near(tab, drop_color, 565, 595) and not has_color_near(tab, drop_color, 700, 520)
  wait(1500ms)
  expect streams(tab) == (false, false)

  // The label rises as it fades, and would be here by now.
  expect not has_color_near(tab, label_color, 660, 370)
}

test "running into an island is shown spilling at the taps" {
  set_time_limit(2m)
  tab = open_game()
  wait(1300ms)
  hold_space(tab, 6100ms)
  expect shown(tab, ".gauge dd") == "455 | 45"
  expect is_wet(tab, 246.0, 70.0) and streams(tab) == (false, true)
  expect shows_label(tab)

  // The tub points to the left, so its taps are at the upper left.
  expect has_color_near(tab, drop_color, 585, 520) and not has_color_near(tab, drop_color, 725, 560)
}

fn tug_wildly(tab: BrowserTab, tugs: Int) {
  for _ in 0..tugs {
    tab.press("space")
    wait(100ms)
  }
}

test "the side view's level falls with the cups that are left" {
  set_time_limit(2m)
  (tugs, figures, level) = each((1, "500 | 0", 81.2), (9, "350 | 150", 99.4))
  tab = open_game(ticks_waited: 6)
  tug_wildly(tab, tugs)

  // The water rocks about its middle. There a full bath is 60.8 deep, on a floor that's at 142.
  expect shown(tab, ".gauge dd") == figures
  expect is_wet(tab, 150.0, level) and not is_wet(tab, 150.0, level - 3.0)
}

test "a tub that's more than half empty looks it, and its duck stays inside" {
  set_time_limit(2m)
  tab = open_game(ticks_waited: 6)
  expect has_color_near(tab, duck_color, 690, 560) and has_color_near(tab, water_color, 695, 560)
  tug_wildly(tab, 60)
  expect shown(tab, ".gauge dd") == "219 | 281"
  expect not has_color_near(tab, water_color, 695, 560)

  // The water has left the duck's end, so these look at the tub's side, and then at its floor.
  expect not has_color_near(tab, duck_color, 685, 605)
  scale = tab.bounding_box(css("#cutaway")).width / 300.0
  expect tab.color_at(css("#cutaway"), 203.0 * scale, 133.0 * scale) == duck_color
  expect tab.color_at(css("#cutaway"), 205.0 * scale, 144.0 * scale) != duck_color
}

test "both pictures of the bath show the water that the tour has left" {
  set_time_limit(2m)
  (legs, level) = each((0, 81.2), (4, 114.4))
  tab = open_tour(legs)
  tab.resize(1280, 800)
  wait(100ms)
  expect has_color_near(tab, water_color, 695, 545) == (legs == 0)
  hold_space(tab, 100ms)
  expect is_wet(tab, 150.0, level) and not is_wet(tab, 150.0, level - 3.0)
}

test "no stream, drop or label lingers from the seconds that a rewind undid" {
  set_time_limit(2m)
  tab = open_game()
  wait(1300ms)
  hold_space(tab, 6100ms)
  expect streams(tab) == (false, true) and shows_label(tab)
  expect has_color_near(tab, drop_color, 585, 520)
  tab.press("z")
  wait(100ms)
  expect shown(tab, "#time, .gauge dd") == "1.2 s | 500 | 0"
  expect streams(tab) == (false, false) and not shows_label(tab)
  expect not has_color_near(tab, drop_color, 585, 520)
}

test "after a rewind, the kite is drawn where it was, and the tub points as it did" {
  set_time_limit(2m)
  tab = open_game()
  wait(1200ms)
  tab.key_down("space")
  wait(1200ms)

  // These are on the kite, the bather's back and one of the tub's feet.
  points = [(452.0, 190.0), (635.0, 578.0), (689.0, 650.0)]
  before = points.map(((x, y)) => tab.color_at(css("#bay"), x, y))
  wait(4900ms)
  for i, (x, y) in points { expect tab.color_at(css("#bay"), x, y) != before[i] }

  tab.press("z")
  wait(100ms)
  expect points.map(((x, y)) => tab.color_at(css("#bay"), x, y)) == before
}

// The chart's colors at each island, and along a row that crosses the tub.
fn chart_after_pausing_at(sizes: [(Int, Int)]) -> List<TestColor> {
  tab = open_game()
  tab.resize(1280, 720)
  tab.set_frame_rate(4)
  hold_space(tab, 2s)
  tab.press("p")
  for (width, height) in sizes {
    tab.resize(width, height)
    wait(500ms)
  }

  tab.resize(1280, 720)
  tab.press("p")
  wait_for_clock(tab, "3.0 s")
  expect shown(tab, "#to-go") == "132 m" and not tab.has_text(css("body"), "went wrong")
  islands = Course.morning.bay().islands.map(island => island.center)
  colors = islands.map(center => charted(tab, :morning, center.x.clamp(-16.0, 16.0), center.y))
    + List.filled_by(15, i => charted(tab, :morning, F64(i), 8.0))
  expect colors.has(tub_color)
  tab.close()
  colors
}

test "a window that's tiny for a moment leaves the chart just as it would have been" {
  set_time_limit(3m)

  // A test's window is never under 100 either way. It's the last size that makes the chart as short
  // as a real window of 1,000 by 48 does.
  sizes = [(1000, 48), (1000, 40), (40, 700), (100, 100)]
  expect chart_after_pausing_at(sizes) == chart_after_pausing_at([])
}

test "on every course, each canvas is as it was once the window is back from any odd shape" {
  set_time_limit(3m)
  tab = open_tour(each(0..5))
  save_best_tour(tab)
  tug_wildly(tab, 9)
  tab.press("p")
  wait(200ms)
  before = samples(tab)
  for (width, height) in [(100, 100), (2000, 100), (100, 2000)] {
    tab.resize(width, height)
    wait(200ms)
  }

  tab.resize(360, 640)
  wait(200ms)
  expect samples(tab) == before
}

// Some colors from along each canvas's diagonal.
fn samples(tab: BrowserTab) -> List<TestColor> {
  ["#bay", "#cutaway", "#chart"].flat_map(canvas => {
    box = tab.bounding_box(css(canvas))
    shares = List.filled_by(12, i => F64(i) / 12.0)
    shares.map(share => tab.color_at(css(canvas), box.width * share, box.height * share))
  })
}
