// Rewinding a crossing on the page.
import test_tabs { BrowserTab, becomes_true, css, role, wait }
import ./helpers { hold_space, open_game, open_tour, save_best_tour, save_tour, shown, standing }

with test_tabs

// Tugs on the first moored tick of Morning Dip, and goes on holding.
fn set_off(tab: BrowserTab) {
  tab.resize(360, 640)
  tab.set_frame_rate(4)
  tab.press("r")
  tab.key_down("space")
}

fn figures(tab: BrowserTab) -> Text { shown(tab, ".figures dd") }

fn wait_for_result(tab: BrowserTab) {
  expect becomes_true(90s, () => tab.is_visible(css(".result")))
}

fn expect_z_to_do_nothing(tab: BrowserTab) {
  before = tab.screen()
  tab.press("z")
  expect tab.screen() == before
}

test "Z goes back five seconds, and holding on scores just as with no rewind" {
  set_time_limit(4m)
  tab = open_game()
  set_off(tab)
  wait(14s)
  expect figures(tab) == "14.0 s | 82 m | 433 | 67"
  tab.press("z")
  expect figures(tab) == "9.0 s | 100 m | 500 | 0"
  wait_for_result(tab)
  expect shown(tab, ".sum > div")
    == "Across in 46.7 s 866 | 433 cups left, 67 spilled 866 | Score 1,732"
}

test "Z needs more than five seconds and works once, and starting over brings another" {
  set_time_limit(4m)
  tab = open_game()
  set_off(tab)
  wait(5s)
  expect shown(tab, "#time") == "5.0 s"
  expect_z_to_do_nothing(tab)
  wait(1s)
  tab.press("z")
  expect figures(tab) == "1.0 s | 137 m | 500 | 0"
  wait(7s)
  expect shown(tab, "#time") == "8.0 s"
  expect_z_to_do_nothing(tab)
  tab.key_up("space")
  set_off(tab)
  wait(18s)
  tab.press("z")
  expect figures(tab) == "13.0 s | 83 m | 489 | 11"
}

test "Z does nothing at the beach, on the result or while moored" {
  set_time_limit(4m)
  tab = open_game()
  set_off(tab)
  wait(47s)
  expect shown(tab, "#time") == "46.7 s" and not tab.is_visible(css(".result"))
  expect_z_to_do_nothing(tab)
  wait_for_result(tab)
  expect_z_to_do_nothing(tab)
  expect shown(tab, ".sum > :last-child") == "Score 1,732"
  tab.press("r")
  wait(6s)
  expect_z_to_do_nothing(tab)
}

test "a Z that's pressed too soon and held doesn't rewind later" {
  set_time_limit(2m)
  tab = open_game()
  set_off(tab)
  wait(5s)
  tab.key_down("z")
  wait(1s)
  tab.key_repeat("z")
  expect shown(tab, "#time") == "6.0 s"
}

test "a tour's leg rewinds, and counts once with the score that it would have had" {
  set_time_limit(5m)
  tab = open_tour(0)
  set_off(tab)
  wait_for_result(tab)
  tab.key_up("space")
  set_off(tab)
  wait(9s)
  expect figures(tab) == "9.0 s | 141 m | 433 | 67"
  tab.press("z")
  expect figures(tab) == "4.0 s | 159 m | 433 | 67"
  wait_for_result(tab)
  expect shown(tab, ".sum > div")
    == "Across in 41.2 s 976 | 349 cups left, 84 spilled 698 | "
      + "Leg 2 of 5 1,674 | Total so far 3,406"
  tab.reload()
  expect standing(tab) == "Leg 3 of 5: Pumice Rocks | 349 cups left. Total 3,406."
}

test "on a tour, Z gives back no cup, and works again once the spill is five seconds old" {
  set_time_limit(3m)
  (legs, cups) = each((0, "433 | 67"), (1, "420 | 80"))
  tab = open_tour(legs)
  set_off(tab)
  wait(15s)
  tab.key_up("space")
  expect shown(tab, ".gauge dd") == cups
  expect_z_to_do_nothing(tab)
  wait(5s)
  tab.press("z")
  expect shown(tab, "#time, .gauge dd") == "15.0 s | {cups}"
}

test "the best tour's tub goes back too, with the water that it had" {
  set_time_limit(3m)
  tab = open_tour(0)
  save_best_tour(tab)
  save_tour(tab, 1, ticks_waited: 6)
  tab.set_frame_rate(4)
  tab.press("space")
  wait(15s)
  expect shown(tab, "#remaining, #rival") == "460 | The best tour’s tub has 420 cups."
  tab.press("z")
  expect shown(tab, "#remaining, #rival") == "460 | The best tour’s tub has 433 cups."
  wait(5s)
  expect shown(tab, "#remaining, #rival") == "460 | The best tour’s tub has 420 cups."
}
