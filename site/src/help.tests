import test_tabs { css, role, wait }
import ./helpers { cross_without_steering, open_game, shown }

with test_tabs

test "Escape opens the help, and closes it" {
  set_time_limit(2m)
  tab = open_game()
  tab.press("escape")
  expect tab.is_visible(role(:dialog, "How to play"))
  tab.press("escape")
  expect not tab.is_visible(role(:dialog))
}

test "the help explains the warning of a certain spill, and leaves the shores to the player" {
  set_time_limit(2m)
  tab = open_game()
  tab.click("How to play")
  expect tab.has_text(role(:dialog), "“Too late, it’ll spill” means")
  expect tab.has_text(role(:dialog), "Watch for shores yourself")
}

test "the help explains the Grand Tour" {
  set_time_limit(2m)
  tab = open_game()
  tab.click("How to play")
  expect tab.has_text(role(:dialog), "The Grand Tour is all five crossings on one bath.")
  expect tab.has_text(role(:dialog), "8,400 wins two, and 9,400 wins three")
}

test "the help explains the rewind, and lists Z with the other keys" {
  set_time_limit(2m)
  tab = open_game()
  tab.click("How to play")
  expect tab.has_text(role(:dialog), "Once in each try you can rewind 5 seconds")
  expect tab.has_text(role(:dialog), "On the Grand Tour, you can’t rewind past a spill.")
  expect shown(tab, "dialog dt")
    == "Pause, or go on | Rewind, once a try | Start over | Sound off or on"
  expect shown(tab, "dialog dd") == "P | Z | R | M"
  expect shown(tab, "dialog button") == "Back to the bath"
}

test "on a phone that's on its side, the help opens at its start" {
  set_time_limit(2m)
  tab = open_game()
  tab.resize(667, 340)
  tab.click("How to play")
  wait(500ms)
  expect tab.bounding_box(css("dialog h2")).y >= tab.bounding_box(role(:dialog)).y
}

test "M mutes and leaves the help open, and the kite waits until the help is closed" {
  set_time_limit(3m)
  tab = open_game()
  tab.press("p")
  wait(1s)
  tab.press("m")
  expect tab.is_visible(role(:dialog, "How to play"))
  expect tab.stored(:local, "bathtub-muted") == "true"
  tab.press("p")
  expect tab.is_visible("Unmute")
  cross_without_steering(tab)
  expect shown(tab, ".sum > :last-child") == "Score 1,732"
}
