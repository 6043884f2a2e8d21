import test_tabs { css, role, wait }
import ./helpers { cross_without_steering, figures, hold_space, open_game, shown }

with test_tabs

test "pausing stops the clock, and forgets a key that's let go meanwhile" {
  set_time_limit(2m)
  tab = open_game()
  tab.key_down("space")
  wait(500ms)
  tab.press("p")
  tab.key_repeat("space")
  tab.key_up("space")
  wait(1s)
  expect tab.is_visible(role(:dialog, "Paused")) and shown(tab, "#time") == "0.5 s"
  tab.press("p")
  wait(500ms)
  expect shown(tab, "#time") == "1.0 s" and shown(tab, "#advice") != "Pulling"
}

test "leaving the tab pauses a crossing, but not the first screen" {
  set_time_limit(2m)
  tab = open_game()
  tab.hide()
  tab.show()
  expect not tab.is_visible(role(:dialog))
  hold_space(tab, 300ms)
  tab.hide()
  tab.show()
  expect tab.is_visible(role(:dialog, "Paused"))
  tab.press("space")
  expect not tab.is_visible(role(:dialog))
}

test "starting over refills the bath, and a key that's still down doesn't set off again" {
  set_time_limit(2m)
  tab = open_game()
  hold_space(tab, 300ms)
  wait(1100ms)
  tab.key_down("space")
  wait(500ms)
  expect shown(tab, "#spilled") != "0"
  tab.press("r")
  tab.key_repeat("space")
  wait(200ms)
  expect tab.is_visible(css("h1"))
  tab.key_up("space")
  hold_space(tab, 100ms)
  expect figures(tab) == "0.1 s | 140 m | 500 | 0"
}

test "Space pulls the line even if a toolbar button has the focus" {
  set_time_limit(2m)
  tab = open_game()
  hold_space(tab, 100ms)
  tab.click("Pause")
  tab.click("Back to the bath")
  tab.key_down("space")
  wait(200ms)
  expect shown(tab, "#advice") == "Pulling"
  tab.key_up("space")
  expect not tab.is_visible(role(:dialog))
}

test "Escape opens the help, and closes it" {
  set_time_limit(2m)
  tab = open_game()
  tab.press("escape")
  expect tab.is_visible(role(:dialog, "How to play"))
  tab.press("escape")
  expect not tab.is_visible(role(:dialog))
}

test "the help explains the warning of a certain spill, and leaves the shores to the player" {
  set_time_limit(2m)
  tab = open_game()
  tab.click("How to play")
  expect tab.has_text(role(:dialog), "“Too late, it’ll spill” means")
  expect tab.has_text(role(:dialog), "Watch for shores yourself")
}

test "the help explains the Grand Tour" {
  set_time_limit(2m)
  tab = open_game()
  tab.click("How to play")
  expect tab.has_text(role(:dialog), "The Grand Tour is all five crossings on one bath.")
  expect tab.has_text(role(:dialog), "8,400 wins two, and 9,400 wins three")
}

test "the help explains the rewind, and lists Z with the other keys" {
  set_time_limit(2m)
  tab = open_game()
  tab.click("How to play")
  expect tab.has_text(role(:dialog), "Once in each try you can rewind 5 seconds")
  expect tab.has_text(role(:dialog), "On the Grand Tour, you can’t rewind past a spill.")
  expect shown(tab, "dialog dt")
    == "Pause, or go on | Rewind, once a try | Start over | Sound off or on"
  expect shown(tab, "dialog dd") == "P | Z | R | M"
  expect shown(tab, "dialog button") == "Back to the bath"
}

test "a game that's paused with Escape stays paused while the key is held" {
  set_time_limit(2m)
  tab = open_game()
  hold_space(tab, 300ms)
  tab.key_down("escape")
  tab.key_repeat("escape")
  tab.key_up("escape")
  wait(500ms)
  expect tab.is_visible(role(:dialog, "Paused")) and shown(tab, "#time") == "0.3 s"
}

test "on a phone that's on its side, the help opens at its start" {
  set_time_limit(2m)
  tab = open_game()
  tab.resize(667, 340)
  tab.click("How to play")
  wait(500ms)
  expect tab.bounding_box(css("dialog h2")).y >= tab.bounding_box(role(:dialog)).y
}

test "M mutes and leaves the help open, and the kite waits until the help is closed" {
  set_time_limit(3m)
  tab = open_game()
  tab.press("p")
  wait(1s)
  tab.press("m")
  expect tab.is_visible(role(:dialog, "How to play"))
  expect tab.stored(:local, "bathtub-muted") == "true"
  tab.press("p")
  expect tab.is_visible("Unmute")
  cross_without_steering(tab)
  expect shown(tab, ".sum > :last-child") == "Score 1,732"
}
