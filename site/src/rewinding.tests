// Rewinding a crossing on the page.
import test_tabs { BrowserTab, css, role, wait }
import ./helpers {
  Spot, figures, open_game, open_tour, save_best_tour, save_tour, saved_best, set_off, shown,
  spot_at, standing, wait_for_clock, wait_for_result,
}
import ./rules/sailing { replayed }
import ./rules/score { clock_text }

with test_tabs

fn expect_z_to_do_nothing(tab: BrowserTab) {
  before = tab.screen()
  tab.press("z")
  expect tab.screen() == before
}

// Leaves the game paused, and Z mustn't close the dialog either.
fn expect_no_offer(tab: BrowserTab) {
  tab.press("p")
  expect shown(tab, "dialog button") == "Start over | Back to the bath"
  expect_z_to_do_nothing(tab)
}

test "Z goes back five seconds, and holding on scores just as with no rewind" {
  set_time_limit(4m)
  tab = open_game()
  set_off(tab)
  wait(14s)
  expect figures(tab) == "14.0 s | 82 m | 433 | 67"
  tab.press("z")
  expect figures(tab) == "9.0 s | 100 m | 500 | 0"
  wait_for_result(tab)
  expect shown(tab, ".sum > div")
    == "Across in 46.7 s 866 | 433 cups left, 67 spilled 866 | Score 1,732"
}

test "Z needs more than five seconds and works once, and starting over brings another" {
  set_time_limit(4m)
  tab = open_game()
  set_off(tab)
  wait(5s)
  expect shown(tab, "#time") == "5.0 s"
  expect_z_to_do_nothing(tab)
  wait(1s)
  tab.press("z")
  expect figures(tab) == "1.0 s | 137 m | 500 | 0"
  wait(7s)
  expect shown(tab, "#time") == "8.0 s"
  expect_z_to_do_nothing(tab)
  expect_no_offer(tab)
  tab.key_up("space")
  tab.press("r")
  set_off(tab)
  wait(18s)
  tab.press("z")
  expect figures(tab) == "13.0 s | 83 m | 489 | 11"
}

test "Z does nothing at the beach, on the result or while moored" {
  set_time_limit(4m)
  tab = open_game()
  set_off(tab)
  wait(47s)
  expect shown(tab, "#time") == "46.7 s" and not tab.is_visible(css(".result"))
  expect_z_to_do_nothing(tab)
  wait_for_result(tab)
  expect_z_to_do_nothing(tab)
  expect shown(tab, ".sum > :last-child") == "Score 1,732"
  tab.press("r")
  wait(6s)
  expect_z_to_do_nothing(tab)
}

test "a Z that's pressed too soon and held doesn't rewind later" {
  set_time_limit(2m)
  tab = open_game()
  set_off(tab)
  wait(5s)
  tab.key_down("z")
  wait(1s)
  tab.key_repeat("z")
  expect shown(tab, "#time") == "6.0 s"
}

test "a tour's leg rewinds, and counts once with the score that it would have had" {
  set_time_limit(5m)
  tab = open_tour(0)
  set_off(tab)
  wait_for_result(tab)
  tab.key_up("space")
  tab.press("r")
  set_off(tab)
  wait(9s)
  expect figures(tab) == "9.0 s | 141 m | 433 | 67"
  tab.press("z")
  expect figures(tab) == "4.0 s | 159 m | 433 | 67"
  wait_for_result(tab)
  expect shown(tab, ".sum > div")
    == "Across in 41.2 s 976 | 349 cups left, 84 spilled 698 | "
      + "Leg 2 of 5 1,674 | Total so far 3,406"
  tab.reload()
  expect standing(tab) == "Leg 3 of 5: Pumice Rocks | 349 cups left. Total 3,406."
}

test "on a tour, Z gives back no cup, and works again once the spill is five seconds old" {
  set_time_limit(3m)
  (legs, cups) = each((0, "433 | 67"), (1, "420 | 80"))
  tab = open_tour(legs)
  set_off(tab)
  wait(15s)
  tab.key_up("space")
  expect shown(tab, ".gauge dd") == cups
  expect_z_to_do_nothing(tab)
  expect_no_offer(tab)
  tab.press("p")
  wait_for_clock(tab, "20.0 s")
  tab.press("z")
  expect shown(tab, "#time, .gauge dd") == "15.0 s | {cups}"
}

test "the best tour's tub goes back too, with the water that it had" {
  set_time_limit(3m)
  tab = open_tour(0)
  save_best_tour(tab)
  save_tour(tab, 1, ticks_waited: 6)
  tab.set_frame_rate(4)
  tab.press("space")
  wait(15s)
  expect shown(tab, "#remaining, #ghost") == "460 | The best tour’s tub has 420 cups."
  tab.press("z")
  expect shown(tab, "#remaining, #ghost") == "460 | The best tour’s tub has 433 cups."
  wait(5s)
  expect shown(tab, "#remaining, #ghost") == "460 | The best tour’s tub has 420 cups."
}

// What the chart has at the place that Morning Dip's saved best reaches after this many ticks.
fn spot_on_best_path(tab: BrowserTab, ticks: Int) -> Spot {
  place = replayed(:morning, saved_best(tab, :morning).recording, ticks: ticks).tub.position
  spot_at(tab, :morning, place.x, place.y)
}

test "the pause dialog rewinds a crossing, which becomes the best, and races as it was kept" {
  set_time_limit(8m)
  tab = open_game()
  set_off(tab)
  wait(14s)
  tab.key_up("space")
  tab.click("Pause")
  tab.click("Rewind 5 seconds")
  expect not tab.is_visible(role(:dialog)) and figures(tab) == "9.0 s | 100 m | 500 | 0"
  wait_for_clock(tab, "10.5 s")
  tab.key_down("space")
  wait_for_result(tab)
  tab.key_up("space")
  expect shown(tab, ".sum > div")
    == "Across in 31.4 s 1,172 | 425 cups left, 75 spilled 850 | Score 2,022"
  expect tab.name_of(css(".result .ducks")) == "2 of 3 ducks"
  expect tab.has_text(css(".result"), "That’s your best yet.")

  tab.reload()
  ashore = replayed(:morning, saved_best(tab, :morning).recording, ticks: 1890)
  expect ashore.stage == :arrived and clock_text(ashore.ticks) == "31.4 s"
  expect ashore.bath.remaining == 425
  set_off(tab, window: (800, 800))
  wait(14s)
  expect spot_on_best_path(tab, 840) == :ghost
  tab.press("z")
  expect shown(tab, "#time") == "9.0 s"

  // The next frame is 15 ticks on, and has the player's tub drawn on top of the ghost.
  wait(250ms)
  expect spot_on_best_path(tab, 555) == :tub and spot_on_best_path(tab, 855) != :ghost
  wait_for_clock(tab, "28.0 s")
  expect spot_on_best_path(tab, 1680) == :ghost and spot_on_best_path(tab, 1890) != :ghost
  wait_for_clock(tab, "31.5 s")
  expect spot_on_best_path(tab, 1890) == :ghost
}

test "Z rewinds from the pause dialog too, and so does a key on its button, however long it's held" {
  set_time_limit(3m)
  key = each("z", "enter", "space")
  tab = open_game()
  set_off(tab)
  wait(6s)
  tab.key_up("space")
  tab.click("Pause")
  tab.focus("Rewind 5 seconds")
  tab.key_down(key)
  tab.key_repeat(key)
  tab.key_up(key)
  expect not tab.is_visible(role(:dialog)) and shown(tab, "#time") == "1.0 s"
  wait_for_clock(tab, "1.5 s")
  expect shown(tab, "#advice") != "Pulling"
}

test "a tap that's over by the time of a rewind is no tug" {
  set_time_limit(2m)
  tab = open_game()
  set_off(tab)
  wait(250ms)
  tab.key_up("space")
  wait(6250ms)
  tab.press("space")
  tab.press("z")

  // At 1.5 seconds, a tug would spill.
  expect shown(tab, "#time, #advice") == "1.5 s | Wait, it’ll spill"
  wait(1500ms)
  expect shown(tab, "#spilled") == "0"
}
