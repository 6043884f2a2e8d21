import json
import test_tabs { css }
import ./helpers { cross_without_steering, hold_space, open_game, save_best, shown }
import ./rules/replay { Replay }

with test_tabs

test "a better crossing becomes the best, and outlasts a reload" {
  set_time_limit(3m)
  tab = open_game()
  save_best(tab, 100)
  expect shown(tab, ".best") == "Best 1,400. Score 1,900 for a second duck."
  cross_without_steering(tab)
  expect tab.has_text(css(".result"), "That’s your best yet.")
  tab.reload()
  expect shown(tab, ".best") == "Best 2,012. Score 2,100 for the third duck."
  expect tab.count(css(".courses .won")) == 2
}

test "a worse crossing leaves the best alone" {
  set_time_limit(3m)
  tab = open_game()
  save_best(tab, 500)
  cross_without_steering(tab)
  expect shown(tab, ".result p") == "Your best is 2,200. All your ducks are in a row."
  tab.press("r")
  expect shown(tab, ".best") == "Best 2,200. All your ducks are in a row."
}

test "what's saved replays to the same score, even after an abandoned try" {
  set_time_limit(3m)
  tab = open_game()
  hold_space(tab, 300ms)
  tab.press("r")
  cross_without_steering(tab)
  text = tab.stored(:local, "bathtub-logbook") else panic("nothing was saved")
  stored = json.decode<Logbook>(text)
  best = stored.best(:morning) else panic("the course has no best")
  var replay = Replay(Course.morning.bay(), best.recording)
  for _ in 0..best.score.ticks { replay.advance() }

  expect replay.voyage.stage == :arrived and replay.voyage.score() == best.score
}

test "a logbook with more cups than a bath holds is ignored" {
  set_time_limit(2m)
  tab = open_game()
  save_best(tab, 501)
  tab.reload()
  expect shown(tab, ".best") == "Reach the far beach to win a duck."
}

test "muting outlasts a reload" {
  set_time_limit(2m)
  tab = open_game()
  tab.click("Mute")
  tab.reload()
  expect tab.is_visible("Unmute")
  tab.press("m")
  expect tab.is_visible("Mute")
}
