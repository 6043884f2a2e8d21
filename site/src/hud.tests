import test_tabs { BrowserTab, css, role, wait }
import ./helpers {
  charted, choose_tour, hold_space, is_wet, open_game, open_tour, save_best, save_best_tour,
  save_tour, shown, spot_at,
}

with test_tabs

fn cups(tab: BrowserTab, selector: Str) -> Int {
  shown(tab, selector).to_int() else panic("{selector} isn't a number")
}

test "one tug rocks the water to the head end and back, and spills nothing" {
  set_time_limit(2m)
  tab = open_game(ticks_waited: 6)
  tab.key_down("space")
  wait(400ms)
  expect is_wet(tab, 54.0, 70.0) and not is_wet(tab, 244.0, 90.0)
  wait(700ms)
  expect is_wet(tab, 244.0, 72.0) and not is_wet(tab, 54.0, 90.0)
  wait(2s)
  expect shown(tab, ".gauge dd") == "500 | 0"
}

test "tugging against the warning spills, and the two counts still make 500" {
  set_time_limit(2m)
  tab = open_game(ticks_waited: 6)
  hold_space(tab, 300ms)
  wait(1100ms)
  expect shown(tab, "#advice") == "Wait, it’ll spill"
  hold_space(tab, 2s)
  expect cups(tab, "#spilled") > 5
  expect cups(tab, "#spilled") + cups(tab, "#remaining") == 500
}

test "a player who tugs only when it's called safe never spills" {
  set_time_limit(120s)
  tab = open_game(ticks_waited: 6)
  var tugs = 0
  for _ in 0..25 {
    if shown(tab, "#advice") == "Safe to tug" {
      tab.press("space")
      tugs += 1
    }

    wait(300ms)
  }

  expect tugs >= 5 and shown(tab, ".gauge dd") == "500 | 0"
}

// Plays from a fresh start, up to a tenth of a second after the line is let go.
fn just_let_go(ticks_waited: Int, ticks_held: Int) -> BrowserTab {
  tab = open_game(ticks_waited: ticks_waited)
  hold_space(tab, 1s * ticks_held / 60)
  wait(100ms)
  tab
}

test "near a shore, the button says that it's too late only if nothing would stay dry" {
  set_time_limit(3m)
  (ticks_waited, ticks_held, words) = each(
    (0, 660, "Too late, it’ll spill"),
    (60, 354, "Too late, it’ll spill"),
    (60, 336, "Wait, it’ll spill"),
    (0, 678, "Safe to tug"),
    (60, 288, "Safe to tug"),
  )

  tab = just_let_go(ticks_waited, ticks_held)
  expect shown(tab, "#advice") == words
  expect tab.is_visible(css(".cue-warning")) == (words != "Safe to tug")
  tab.key_down("space")
  wait(100ms)
  expect shown(tab, "#advice") == "Pulling"
}

test "when it's too late, the arrows are red crosses" {
  set_time_limit(2m)
  tab = just_let_go(0, 660)

  // The kite is 55 degrees to the left, and the nearest mark is 5.4 meters that way.
  mark = tab.color_at(css("#bay"), 457.0, 552.0)
  expect (mark.r, mark.g) == (232, 48)
}

test "the chart shows the islands, and the tub on the side that it was pulled to" {
  set_time_limit(2m)
  (delay, side) = each((0ms, 1.0), (2100ms, -1.0))
  tab = open_game(ticks_waited: 6)
  wait(delay)
  hold_space(tab, 2s)
  expect spot_at(tab, :morning, 5.6 * side, 6.0) == :tub
  expect spot_at(tab, :morning, -5.6 * side, 6.0) == :sea

  // There's a green island on the right, and only water across from it.
  expect charted(tab, :morning, 11.0, 74.0).g > 190 and charted(tab, :morning, -11.0, 74.0).g < 150
}

test "the best crossing's tub sets off with the player's, and goes its own way" {
  set_time_limit(2m)
  has_best = each(false, true)
  tab = open_game()
  if has_best { save_best(tab, 400) }

  tab.press("space")
  wait(2s)
  expect spot_at(tab, :morning, 5.6, 6.5) == if has_best { :ghost } else { :sea }
}

test "a best on one course doesn't race on another" {
  set_time_limit(2m)
  tab = open_game()
  save_best(tab, 400)
  tab.click(role(:tab, "2 Loofah Narrows 0 of 3 ducks"))
  tab.press("space")
  wait(2s)

  // This course has the same kite, so a ghost would be at the same place.
  expect spot_at(tab, :narrows, 5.6, 6.5) == :sea
}

test "the best tour's own leg races with the water that it had then" {
  set_time_limit(3m)
  tab = open_tour(0)
  save_best_tour(tab)
  save_tour(tab, 1, ticks_waited: 6)
  tab.press("space")
  wait(2s)
  expect shown(tab, "#remaining, #ghost") == "460 | The best tour’s tub has 433 cups."
  tab.set_frame_rate(4)
  wait(13s)
  expect shown(tab, "#remaining, #ghost") == "460 | The best tour’s tub has 420 cups."
}

test "the best tour races only on a tour, and a course's best only on a single crossing" {
  set_time_limit(3m)
  (is_touring, has_best_tour) = (each(false, true), each(false, true))
  tab = open_game()
  if has_best_tour { save_best_tour(tab) } else { save_best(tab, 400) }
  if is_touring { choose_tour(tab) }

  tab.press("space")
  wait(2s)
  expect spot_at(tab, :morning, 5.6, 6.5) == if is_touring == has_best_tour { :ghost } else { :sea }
}
