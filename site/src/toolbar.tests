import test_tabs { css, role, wait }
import ./helpers { figures, hold_space, open_game, shown }

with test_tabs

test "starting over refills the bath, and a key that's still down doesn't set off again" {
  set_time_limit(2m)
  tab = open_game()
  hold_space(tab, 300ms)
  wait(1100ms)
  tab.key_down("space")
  wait(500ms)
  expect shown(tab, "#spilled") != "0"
  tab.press("r")
  tab.key_repeat("space")
  wait(200ms)
  expect tab.is_visible(css("h1"))
  tab.key_up("space")
  hold_space(tab, 100ms)
  expect figures(tab) == "0.1 s | 140 m | 500 | 0"
}

test "Space pulls the line even if a toolbar button has the focus" {
  set_time_limit(2m)
  tab = open_game()
  hold_space(tab, 100ms)
  tab.click("Pause")
  tab.click("Back to the bath")
  tab.key_down("space")
  wait(200ms)
  expect shown(tab, "#advice") == "Pulling"
  tab.key_up("space")
  expect not tab.is_visible(role(:dialog))
}
