// Rewinding a crossing on the page.
import test_tabs { BrowserTab, becomes_true, css, role, wait }
import ./helpers {
  Spot, hold_space, open_game, open_tour, place_in_window, save_best_tour, save_tour, saved_best,
  shown, spot_at, standing, wait_for_clock,
}
import ./rules/sailing { replayed }
import ./rules/score { clock_text }

with test_tabs

// Tugs on the first moored tick of Morning Dip, and goes on holding.
fn set_off(tab: BrowserTab) {
  tab.resize(360, 640)
  tab.set_frame_rate(4)
  tab.press("r")
  tab.key_down("space")
}

fn figures(tab: BrowserTab) -> Text { shown(tab, ".figures dd") }

fn wait_for_result(tab: BrowserTab) {
  expect becomes_true(90s, () => tab.is_visible(css(".result")))
}

fn expect_z_to_do_nothing(tab: BrowserTab) {
  before = tab.screen()
  tab.press("z")
  expect tab.screen() == before
}

// Leaves the game paused, and Z mustn't close the dialog either.
fn expect_no_offer(tab: BrowserTab) {
  tab.press("p")
  expect shown(tab, "dialog button") == "Start over | Back to the bath"
  expect_z_to_do_nothing(tab)
}

test "Z goes back five seconds, and holding on scores just as with no rewind" {
  set_time_limit(4m)
  tab = open_game()
  set_off(tab)
  wait(14s)
  expect figures(tab) == "14.0 s | 82 m | 433 | 67"
  tab.press("z")
  expect figures(tab) == "9.0 s | 100 m | 500 | 0"
  wait_for_result(tab)
  expect shown(tab, ".sum > div")
    == "Across in 46.7 s 866 | 433 cups left, 67 spilled 866 | Score 1,732"
}

test "Z needs more than five seconds and works once, and starting over brings another" {
  set_time_limit(4m)
  tab = open_game()
  set_off(tab)
  wait(5s)
  expect shown(tab, "#time") == "5.0 s"
  expect_z_to_do_nothing(tab)
  wait(1s)
  tab.press("z")
  expect figures(tab) == "1.0 s | 137 m | 500 | 0"
  wait(7s)
  expect shown(tab, "#time") == "8.0 s"
  expect_z_to_do_nothing(tab)
  expect_no_offer(tab)
  tab.key_up("space")
  set_off(tab)
  wait(18s)
  tab.press("z")
  expect figures(tab) == "13.0 s | 83 m | 489 | 11"
}

test "Z does nothing at the beach, on the result or while moored" {
  set_time_limit(4m)
  tab = open_game()
  set_off(tab)
  wait(47s)
  expect shown(tab, "#time") == "46.7 s" and not tab.is_visible(css(".result"))
  expect_z_to_do_nothing(tab)
  wait_for_result(tab)
  expect_z_to_do_nothing(tab)
  expect shown(tab, ".sum > :last-child") == "Score 1,732"
  tab.press("r")
  wait(6s)
  expect_z_to_do_nothing(tab)
}

test "a Z that's pressed too soon and held doesn't rewind later" {
  set_time_limit(2m)
  tab = open_game()
  set_off(tab)
  wait(5s)
  tab.key_down("z")
  wait(1s)
  tab.key_repeat("z")
  expect shown(tab, "#time") == "6.0 s"
}

test "a tour's leg rewinds, and counts once with the score that it would have had" {
  set_time_limit(5m)
  tab = open_tour(0)
  set_off(tab)
  wait_for_result(tab)
  tab.key_up("space")
  set_off(tab)
  wait(9s)
  expect figures(tab) == "9.0 s | 141 m | 433 | 67"
  tab.press("z")
  expect figures(tab) == "4.0 s | 159 m | 433 | 67"
  wait_for_result(tab)
  expect shown(tab, ".sum > div")
    == "Across in 41.2 s 976 | 349 cups left, 84 spilled 698 | "
      + "Leg 2 of 5 1,674 | Total so far 3,406"
  tab.reload()
  expect standing(tab) == "Leg 3 of 5: Pumice Rocks | 349 cups left. Total 3,406."
}

test "on a tour, Z gives back no cup, and works again once the spill is five seconds old" {
  set_time_limit(3m)
  (legs, cups) = each((0, "433 | 67"), (1, "420 | 80"))
  tab = open_tour(legs)
  set_off(tab)
  wait(15s)
  tab.key_up("space")
  expect shown(tab, ".gauge dd") == cups
  expect_z_to_do_nothing(tab)
  expect_no_offer(tab)
  tab.press("p")
  wait_for_clock(tab, "20.0 s")
  tab.press("z")
  expect shown(tab, "#time, .gauge dd") == "15.0 s | {cups}"
}

test "the best tour's tub goes back too, with the water that it had" {
  set_time_limit(3m)
  tab = open_tour(0)
  save_best_tour(tab)
  save_tour(tab, 1, ticks_waited: 6)
  tab.set_frame_rate(4)
  tab.press("space")
  wait(15s)
  expect shown(tab, "#remaining, #rival") == "460 | The best tour’s tub has 420 cups."
  tab.press("z")
  expect shown(tab, "#remaining, #rival") == "460 | The best tour’s tub has 433 cups."
  wait(5s)
  expect shown(tab, "#remaining, #rival") == "460 | The best tour’s tub has 420 cups."
}

// What the chart has at the place that Morning Dip's saved best reaches after this many ticks.
fn spot_on_best_path(tab: BrowserTab, ticks: Int) -> Spot {
  place = replayed(:morning, saved_best(tab, :morning).recording, ticks: ticks).tub.position
  spot_at(tab, :morning, place.x, place.y)
}

test "the pause dialog rewinds a crossing, which becomes the best, and races as it was kept" {
  set_time_limit(8m)
  tab = open_game()
  set_off(tab)
  wait(14s)
  tab.key_up("space")
  tab.click("Pause")
  tab.click("Rewind 5 seconds")
  expect not tab.is_visible(role(:dialog)) and figures(tab) == "9.0 s | 100 m | 500 | 0"
  wait_for_clock(tab, "10.5 s")
  tab.key_down("space")
  wait_for_result(tab)
  tab.key_up("space")
  expect shown(tab, ".sum > div")
    == "Across in 31.4 s 1,172 | 425 cups left, 75 spilled 850 | Score 2,022"
  expect tab.name_of(css(".result .ducks")) == "2 of 3 ducks"
  expect tab.has_text(css(".result"), "That’s your best yet.")

  tab.reload()
  ashore = replayed(:morning, saved_best(tab, :morning).recording, ticks: 1890)
  expect ashore.stage == :arrived and clock_text(ashore.ticks) == "31.4 s"
  expect ashore.bath.remaining == 425
  set_off(tab)
  tab.resize(800, 800)
  wait(14s)
  expect spot_on_best_path(tab, 840) == :ghost
  tab.press("z")
  expect shown(tab, "#time") == "9.0 s"

  // The next frame is 15 ticks on, and has the player's tub drawn on top of the ghost.
  wait(250ms)
  expect spot_on_best_path(tab, 555) == :tub and spot_on_best_path(tab, 855) != :ghost
  wait_for_clock(tab, "28.0 s")
  expect spot_on_best_path(tab, 1680) == :ghost and spot_on_best_path(tab, 1890) != :ghost
  wait_for_clock(tab, "31.5 s")
  expect spot_on_best_path(tab, 1890) == :ghost
}

test "Z rewinds from the pause dialog too, and so does a key on its button, however long it's held" {
  set_time_limit(3m)
  key = each("z", "enter", "space")
  tab = open_game()
  set_off(tab)
  wait(6s)
  tab.key_up("space")
  tab.click("Pause")
  tab.focus("Rewind 5 seconds")
  tab.key_down(key)
  tab.key_repeat(key)
  tab.key_up(key)
  expect not tab.is_visible(role(:dialog)) and shown(tab, "#time") == "1.0 s"
  wait_for_clock(tab, "1.5 s")
  expect shown(tab, "#advice") != "Pulling"
}

type Hand = space_bar | mouse | finger

fn take_hold(tab: BrowserTab, hand: Hand) {
  (front, x, y) = place_in_window(tab, 5.0, 300.0)
  press_at(tab, hand, front, x, y)
}

fn press_at(tab: BrowserTab, hand: Hand, target: Str, x: F64, y: F64) {
  match hand {
    :space_bar => tab.key_down("space")
    :mouse => {
      tab.point_at(target, x, y)
      tab.pointer_down()
    }
    :finger => tab.finger_down(target, x, y)
  }
}

fn slide(tab: BrowserTab, hand: Hand, to_x: F64, to_y: F64) {
  (front, x, y) = place_in_window(tab, to_x, to_y)
  match hand {
    :space_bar => tab.key_repeat("space")
    :mouse => tab.point_at(front, x, y)
    :finger => tab.finger_move(front, x, y)
  }
}

fn let_go(tab: BrowserTab, hand: Hand) {
  match hand {
    :space_bar => tab.key_up("space")
    :mouse => tab.pointer_up()
    :finger => tab.finger_up()
  }
}

fn is_pulling(tab: BrowserTab) -> Bool {
  wait(500ms)
  expect not tab.is_visible(role(:dialog))
  shown(tab, "#advice") == "Pulling"
}

test "after a pause and a rewind, the line is tight exactly if it's still being held" {
  set_time_limit(5m)
  (hand, holds_on) = (each(Hand.all), each(true, false))
  tab = open_game()
  tab.resize(800, 480)
  tab.set_frame_rate(4)
  take_hold(tab, hand)
  wait(6s)
  tab.press("p")
  wait(500ms)
  if not holds_on { let_go(tab, hand) }

  expect tab.is_visible("Rewind 5 seconds")
  tab.press("z")
  expect is_pulling(tab) == holds_on
  if holds_on { let_go(tab, hand) }

  expect not is_pulling(tab)
}

test "Space that's pressed while paused holds the line after a rewind, but not after going on" {
  set_time_limit(2m)
  key = each("z", "p")
  tab = open_game()
  set_off(tab)
  wait(6s)
  tab.key_up("space")
  tab.click("Pause")
  tab.key_down("space")
  tab.press(key)
  expect is_pulling(tab) == (key == "z")
  tab.key_up("space")
  expect not is_pulling(tab)
}

// Holds Space for 6.5 seconds, lets go and pauses.
fn open_paused() -> BrowserTab {
  tab = open_game()
  set_off(tab)
  wait(6500ms)
  tab.key_up("space")
  tab.resize(800, 480)
  tab.press("p")
  tab
}

test "a mouse that's pressed beside the pause dialog holds the line after Z, but not one on its text" {
  set_time_limit(2m)
  is_beside = each(true, false)
  tab = open_paused()
  if is_beside { tab.point_at(css("dialog"), -100.0, 200.0) } else { tab.hover(css("dialog h2")) }

  tab.pointer_down()
  tab.press("z")
  wait_for_clock(tab, "3.5 s")
  expect figures(tab)
    == if is_beside { "3.5 s | 126 m | 500 | 0" } else { "3.5 s | 134 m | 500 | 0" }
  expect is_pulling(tab) == is_beside
  tab.pointer_up()
  expect not is_pulling(tab)
}

test "whatever takes hold, before a pause or in it, holds after a rewind until it lets go anywhere" {
  set_time_limit(3m)
  (hand, is_before, slides_in_pause) = (each(Hand.all), each(true, false), each(true, false))
  tab = open_game()
  set_off(tab)
  wait(6s)
  tab.key_up("space")
  tab.resize(800, 480)
  if is_before { take_hold(tab, hand) }

  tab.press("p")
  if not is_before { take_hold(tab, hand) }
  if slides_in_pause { slide(tab, hand, 10.0, 150.0) }

  tab.press("z")
  slide(tab, hand, 10.0, 400.0)
  expect is_pulling(tab)

  // This is on Pause, which mustn't take it for a press.
  slide(tab, hand, 770.0, 30.0)
  expect is_pulling(tab)
  let_go(tab, hand)
  expect not is_pulling(tab)
}

test "a press anywhere on the pause dialog itself holds nothing" {
  set_time_limit(2m)
  (hand, (x, y)) = (each(Hand.mouse, Hand.finger), each((4.0, 200.0), (200.0, 4.0), (200.0, 150.0)))
  tab = open_paused()
  press_at(tab, hand, css("dialog"), x, y)
  tab.press("z")
  expect not is_pulling(tab)
}

test "a press beside the pause dialog is no tug if it's a whole click, or if P ends the pause" {
  set_time_limit(2m)
  (hand, is_whole) = (each(Hand.mouse, Hand.finger), each(true, false))
  tab = open_paused()
  take_hold(tab, hand)
  expect tab.is_visible(role(:dialog))
  if is_whole { let_go(tab, hand) } else { tab.press("p") }

  expect not is_pulling(tab)
  wait_for_clock(tab, "8.5 s")
  expect shown(tab, "#spilled") == "0"
}

test "a finger beside the pause dialog holds while another rewinds, until it's interrupted" {
  set_time_limit(2m)
  tab = open_paused()
  take_hold(tab, :finger)
  tab.finger_down("Rewind 5 seconds", 50.0, 20.0, finger: 2)
  tab.finger_up(finger: 2)
  wait_for_clock(tab, "3.5 s")
  expect figures(tab) == "3.5 s | 126 m | 500 | 0"
  tab.cancel_touch()
  expect not is_pulling(tab)
}

test "a tap that's over by the time of a rewind is no tug" {
  set_time_limit(2m)
  tab = open_game()
  set_off(tab)
  wait(250ms)
  tab.key_up("space")
  wait(6250ms)
  tab.press("space")
  tab.press("z")

  // At 1.5 seconds, a tug would spill.
  expect shown(tab, "#time, #advice") == "1.5 s | Wait, it’ll spill"
  wait(1500ms)
  expect shown(tab, "#spilled") == "0"
}
