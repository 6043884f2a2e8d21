// What becomes of a tour when the page is reloaded, or open twice, or can't save.
import json
import test_tabs { BrowserTab, becomes_true, css, role, wait }
import ./helpers {
  choose_tour, cross_without_steering, hold_space, on_leg_1, on_leg_2, open_game, open_tour,
  save_best, save_best_tour, set_off, shown, standing,
}
import ./rules/sailing { held_through, tapped_through }

with test_tabs

test "a leg counts on arrival, before its result shows" {
  set_time_limit(4m)
  tab = open_tour(0)
  tab.set_frame_rate(4)
  hold_space(tab, 47250ms)
  expect shown(tab, "#time") == "46.7 s" and not tab.is_visible(css(".result"))
  if each(true, false) { tab.reload() } else { tab.press("r") }

  expect standing(tab) == on_leg_2(433)
}

test "reloading gives back no water" {
  set_time_limit(3m)
  tab = open_tour(1)
  tab.set_frame_rate(4)
  hold_space(tab, 15s)
  tab.reload()
  expect standing(tab) == on_leg_2(420)
}

// Returns the cups that are left, while the wave is still pouring out.
fn start_spilling(tab: BrowserTab) -> Int {
  for _ in 0..4 {
    tab.press("space")
    wait(100ms)
  }

  shown(tab, "#remaining").to_int() else panic("the cups aren't showing")
}

test "closing the page in the middle of a spill gives back none of it" {
  set_time_limit(2m)
  tab = open_tour(1)
  cups = start_spilling(tab)
  tab.close()
  expect cups < 433 and standing(open_game()) == on_leg_2(cups)
}

test "the page opens on a very slow tour with thousands of tugs" {
  set_time_limit(2m)
  tab = open_game()
  tab.store(:local, "bathtub-tour", json.encode(tapped_through(4)))
  tab.reload()
  expect standing(tab).starts_with("Leg 5 of 5")
}

test "a tour isn't kept until its first leg is finished" {
  set_time_limit(2m)
  tab = open_tour(0)
  expect start_spilling(tab) < 500
  tab.reload()
  expect shown(tab, "h2") == "Morning Dip" and tab.stored_keys(:local).is_empty()
}

test "a spill in another tab moors this one, with the cups that are left" {
  set_time_limit(4m)
  first = open_tour(1)
  first.set_frame_rate(1)
  if each(false, true) {
    hold_space(first, 1s)
    first.press("p")
    expect first.is_visible("Paused")
  }

  second = open_game()
  second.resize(360, 640)
  second.set_frame_rate(4)
  hold_space(second, 15s)
  expect standing(first) == on_leg_2(420) and not first.is_visible(role(:dialog))
  first.press("r")
  expect standing(first) == on_leg_2(420)
  expect shown(second, ".gauge dd") == "420 | 80"
}

test "when two tabs sail a leg at once, only one goes on, and the leg counts once" {
  set_time_limit(5m)
  tabs = [open_tour(1), open_tour(1)]
  for tab in tabs { set_off(tab) }

  wait(1s)
  expect tabs.all(tab => tab.is_visible(css("#time")))
  expect becomes_true(60s, () => tabs.any(tab => tab.is_visible(css(".result"))))
  expect tabs.count(tab => tab.is_visible(css(".result"))) == 1
  for tab in tabs {
    tab.press("r")
    expect standing(tab) == "Leg 3 of 5: Pumice Rocks | 349 cups left. Total 3,406."
  }
}

test "a tab that missed another's save drops its try, and doesn't save over it" {
  set_time_limit(2m)
  tab = open_tour(1)
  tab.set_frame_rate(4)
  newer = json.encode(held_through(2))
  tab.store(:local, "bathtub-tour", newer, is_heard: false)
  hold_space(tab, 15s)
  expect standing(tab) == "Leg 3 of 5: Pumice Rocks | 349 cups left. Total 3,406."
  expect tab.stored(:local, "bathtub-tour") == newer
}

test "another tab's tour doesn't disturb a single crossing" {
  set_time_limit(2m)
  tab = open_game()
  hold_space(tab, 500ms)
  tab.store(:local, "bathtub-tour", json.encode(held_through(1)))
  expect shown(tab, "#time, #remaining") == "0.5 s | 500"
  tab.press("r")
  choose_tour(tab)
  expect standing(tab) == on_leg_2(433)
}

test "a finished tour's result stays up when another tab begins the next" {
  set_time_limit(3m)
  tab = open_tour(4)
  cross_without_steering(tab)
  tab.store(:local, "bathtub-tour", json.encode(held_through(1)))
  expect shown(tab, ".sum") == "Total 7,262"
  tab.click("Another tour")
  expect standing(tab) == on_leg_2(433)
}

test "if the browser won't save, a tour can still be played, and says so" {
  set_time_limit(8m)
  tab = open_tour(0)
  tab.set_storage_full(true)
  for leg in 1..=4 {
    cross_without_steering(tab)
    expect shown(tab, ".gauge .leg") == "Leg {leg} of 5 (not saved)"
    expect not tab.screen().contains("couldn't be saved")
    tab.click("Next leg")
  }

  cross_without_steering(tab)
  expect shown(tab, ".sum") == "Total 7,262" and tab.screen().contains("couldn't be saved")
  tab.press("r")
  expect standing(tab) == on_leg_1 and shown(tab, ".best").starts_with("Best 7,262.")
}

test "if saving fails partway, neither starting over nor reloading gives back a cup" {
  set_time_limit(3m)
  tab = open_tour(1)
  tab.set_frame_rate(4)
  tab.set_storage_full(true)
  hold_space(tab, 15s)
  tab.press("r")
  expect standing(tab) == on_leg_2(420)
  tab.reload()
  choose_tour(tab)
  expect standing(tab) == on_leg_1
}

test "once the browser saves again, it keeps the tour again" {
  set_time_limit(3m)
  tab = open_tour(1)
  tab.set_storage_full(true)
  expect start_spilling(tab) < 433
  tab.set_storage_full(false)
  cups = start_spilling(tab)
  expect shown(tab, ".gauge .leg") == "Leg 2 of 5"
  tab.reload()
  expect standing(tab) == on_leg_2(cups)
}

test "an invalid saved tour is ignored, and costs no best" {
  set_time_limit(2m)
  (sound, damaged) = each((`],"cups":433`, `],"cups":450`), ("2802", "6"))
  tab = open_game()
  save_best(tab, 500)
  save_best_tour(tab)
  tab.store(:local, "bathtub-tour", json.encode(held_through(1)).replace(sound, damaged))
  tab.reload()
  expect shown(tab, "h2, .best") == "Morning Dip | Best 2,200. All your ducks are in a row."
  choose_tour(tab)
  expect standing(tab) == on_leg_1 and shown(tab, ".best").starts_with("Best 7,262.")
  cross_without_steering(tab)
  tab.reload()
  expect standing(tab) == on_leg_2(433)
}

test "a damaged best tour is ignored, and costs neither the unfinished tour nor a course's best" {
  set_time_limit(8m)
  tab = open_game()
  cross_without_steering(tab)
  tab.press("r")
  choose_tour(tab)
  for _ in 0..5 {
    cross_without_steering(tab)
    tab.press("r")
  }

  expect shown(tab, ".best").starts_with("Best 7,262.")
  cross_without_steering(tab)
  best = tab.stored(:local, "bathtub-best-tour") else panic("the best tour wasn't saved")
  tab.store(:local, "bathtub-best-tour", best.replace(`"ticks":2802`, `"ticks":2700`))
  tab.reload()
  expect standing(tab) == on_leg_2(433)
  expect shown(tab, ".best") == "Reach the last beach to win a duck."
  tab.click(role(:tab, "1 Morning Dip 1 of 3 ducks"))
  expect shown(tab, ".best") == "Best 1,732. Score 1,900 for a second duck."
}
