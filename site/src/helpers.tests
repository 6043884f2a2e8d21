import json
import test_tabs { BrowserTab, TestColor, becomes_true, css, open_blank_tab, role, wait }
import ./rules/arrival { Arrival }
import ./rules/courses { Course }
import ./rules/logbook { Logbook }
import ./rules/sailing { held_through }
import ./rules/tour { BestTour }

// Opens the game at ten frames a second, which plays the same and is quicker to test. A touch
// screen gets larger buttons and text.
//
// The kite flies while the tub is moored, so what a hold does depends on the wait before it. From
// the first moored tick, holding to Morning Dip's beach scores 1,732, and six ticks later it scores
// 2,012. Choosing a course or starting over puts the kite back on that first tick.
pub fn open_game(ticks_waited: Int = 0, has_touch_screen: Bool = false) -> BrowserTab {
  tab = open_blank_tab()
  if has_touch_screen { tab.add_touch_screen() }

  tab.visit("/")
  tab.set_frame_rate(10)
  wait(1s * ticks_waited / 60)
  tab
}

pub fn shown(tab: BrowserTab, selector: Str) -> Text { tab.texts(css(selector)).join(" | ") }

// The time, the way to go, the cups that are left and the cups that were spilled.
pub fn figures(tab: BrowserTab) -> Text { shown(tab, ".figures dd") }

// Whether the line is tight two frames from now, at the rate that `open_game` sets.
pub fn is_pulling(tab: BrowserTab) -> Bool {
  wait(200ms)
  expect not tab.is_visible(role(:dialog))
  shown(tab, "#advice") == "Pulling"
}

// A point in the window, as a target and a place in it. Only an open dialog can be aimed at.
pub fn place_in_window(tab: BrowserTab, x: F64, y: F64) -> (Text, F64, F64) {
  front = if tab.is_visible(css("dialog")) { css("dialog") } else { css("main") }
  box = tab.bounding_box(front)
  (front, x - box.x, y - box.y)
}

pub fn hold_space(tab: BrowserTab, time: Duration) {
  tab.key_down("space")
  wait(time)
  tab.key_up("space")
}

pub fn touch_middle(tab: BrowserTab, target: Str, finger: Int) {
  box = tab.bounding_box(target)
  tab.finger_down(target, box.width / 2.0, box.height / 2.0, finger: finger)
}

// Takes hold with Space, or else with the first finger, and goes on holding. A whole crossing is
// quicker to paint in a small window at four frames a second, so it changes to those.
pub fn set_off(tab: BrowserTab, finger_on: Str? = none, window: (Int, Int) = (360, 640)) {
  tab.resize(window.0, window.1)
  tab.set_frame_rate(4)
  if finger_on is some(target) { touch_middle(tab, target, 1) } else { tab.key_down("space") }
}

// This looks at every frame, which `becomes_true` doesn't.
pub fn wait_for_clock(tab: BrowserTab, time: Str) {
  for _ in 0..250 {
    if shown(tab, "#time") == time { break }

    wait(100ms)
  }

  expect shown(tab, "#time") == time
}

pub fn wait_for_result(tab: BrowserTab) {
  expect becomes_true(90s, () => tab.is_visible(css(".result")))
}

// Holds the line from now until the result shows.
pub fn cross_without_steering(tab: BrowserTab) {
  set_off(tab)
  wait_for_result(tab)
  tab.key_repeat("space")
  tab.key_up("space")
}

pub type Screen = moored | help | new_tour | under_way | paused | result

// Starts over, and goes to this screen. Only a tour that has begun has `new_tour`. A crossing
// that's under way or paused has gone far enough to be rewound.
pub fn go_to(tab: BrowserTab, screen: Screen) {
  tab.set_frame_rate(4)
  tab.press("r")
  if screen is :under_way | :paused { hold_space(tab, 5500ms) }

  match screen {
    :moored | :under_way => {}
    :help | :paused => tab.press("p")
    :new_tour => tab.click("New tour")
    :result => cross_without_steering(tab)
  }
}

// Saves a best for the first course as another tab would. It's worth 1,200 points and its cups, and
// its tub sets off straight downwind and never lets go.
pub fn save_best(tab: BrowserTab, cups: Int) {
  logbook = `{"entries": {"morning": {"score": {"ticks": 1800, "cups": CUPS}, "recording": {"changes": [0]}}}}`
  tab.store(:local, "bathtub-logbook", logbook.replace("CUPS", "{cups}"))
}

// The best that the page has saved for a course.
pub fn saved_best(tab: BrowserTab, course: Course) -> Arrival {
  text = tab.stored(:local, "bathtub-logbook") else panic("nothing was saved")
  logbook = json.decode<Logbook>(text)
  logbook.best(course) else panic("the course has no best")
}

// The point is on the cutaway's own grid, where the rim is at 62 and a full bath's level is at 81.
pub fn is_wet(tab: BrowserTab, x: F64, y: F64) -> Bool {
  scale = tab.bounding_box(css("#cutaway")).width / 300.0
  color = tab.color_at(css("#cutaway"), x * scale, y * scale)
  color.b - color.r > 80
}

pub fn choose_tour(tab: BrowserTab) { tab.click(css("[role=tab]:last-child")) }

// Saves a tour that has held through this many legs, as another tab would.
pub fn save_tour(tab: BrowserTab, legs: Int, ticks_waited: Int = 0) {
  tab.store(:local, "bathtub-tour", json.encode(held_through(legs, ticks_waited: ticks_waited)))
}

// Saves a best tour that held through every leg. It's worth 7,262, or 7,576 if it waited 6 ticks.
pub fn save_best_tour(tab: BrowserTab, ticks_waited: Int = 0) {
  var best = BestTour()
  expect best.add(held_through(5, ticks_waited: ticks_waited))
  tab.store(:local, "bathtub-best-tour", json.encode(best))
}

// Opens a small window on the first moored tick after this many legs.
pub fn open_tour(legs: Int, has_touch_screen: Bool = false) -> BrowserTab {
  tab = open_game(has_touch_screen: has_touch_screen)
  tab.resize(360, 640)
  if legs > 0 { save_tour(tab, legs) }

  choose_tour(tab)
  tab
}

// What a moored tour says about itself.
pub fn standing(tab: BrowserTab) -> Text { shown(tab, ".tour .leg, .tour .standing") }

pub const on_leg_1 = "Leg 1 of 5: Morning Dip | Five crossings on one bath."

pub fn on_leg_2(cups: Int) -> Text {
  "Leg 2 of 5: Loofah Narrows | {cups} cups left. Total 1,732."
}

// The chart's color at a place on a course, in meters. Every bay is 34 meters wide.
pub fn charted(tab: BrowserTab, course: Course, across: F64, along: F64) -> TestColor {
  box = tab.bounding_box(css("#chart"))
  y = box.height - 10.0 - (box.height - 20.0) * along / course.bay().length
  tab.color_at(css("#chart"), box.width * (0.5 + across / 34.0), y)
}

pub const tub_color = TestColor { r: 240, g: 112, b: 95, a: 255 }

pub type Spot = tub | ghost | sea | something_else

// What's at that place on the chart. The ghost is a pale spot that the sea shows through, and
// nothing else is both so red and so blue. Only the sea has next to no red.
pub fn spot_at(tab: BrowserTab, course: Course, across: F64, along: F64) -> Spot {
  color = charted(tab, course, across, along)
  if color == tub_color { return :tub }
  if color.r > 150 and color.b > 205 { return :ghost }
  if color.r < 50 { :sea } else { :something_else }
}
