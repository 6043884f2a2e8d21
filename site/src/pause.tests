import test_tabs { BrowserTab, css, role, wait }
import ./helpers { hold_space, is_pulling, open_game, shown }

with test_tabs

test "pausing stops the clock, and forgets a key that's let go meanwhile" {
  set_time_limit(2m)
  tab = open_game()
  tab.key_down("space")
  wait(500ms)
  tab.press("p")
  tab.key_repeat("space")
  tab.key_up("space")
  wait(1s)
  expect tab.is_visible(role(:dialog, "Paused")) and shown(tab, "#time") == "0.5 s"
  tab.press("p")
  wait(500ms)
  expect shown(tab, "#time") == "1.0 s" and shown(tab, "#advice") != "Pulling"
}

test "leaving the tab pauses a crossing, but not the first screen" {
  set_time_limit(2m)
  tab = open_game()
  tab.hide()
  tab.show()
  expect not tab.is_visible(role(:dialog))
  hold_space(tab, 300ms)
  tab.hide()
  tab.show()
  expect tab.is_visible(role(:dialog, "Paused"))
  tab.press("space")
  expect not tab.is_visible(role(:dialog))
}

test "a game that's paused with Escape stays paused while the key is held" {
  set_time_limit(2m)
  tab = open_game()
  hold_space(tab, 300ms)
  tab.key_down("escape")
  tab.key_repeat("escape")
  tab.key_up("escape")
  wait(500ms)
  expect tab.is_visible(role(:dialog, "Paused")) and shown(tab, "#time") == "0.3 s"
}

// Tabbing past the last button takes the focus out of the page. The window gets a `blur` but stays
// in view, as it does when the player turns to another window.
fn leave_window(tab: BrowserTab) {
  tab.focus(css(".toolbar button:last-of-type"))
  tab.press("tab")
}

test "leaving the window pauses, and lets go of a key whose release is never heard" {
  set_time_limit(2m)
  tab = open_game()
  tab.key_down("space")
  expect is_pulling(tab)
  leave_window(tab)
  wait(500ms)
  expect tab.is_visible(role(:dialog, "Paused")) and shown(tab, "#time") == "0.2 s"
  tab.click("Back to the bath")
  expect not is_pulling(tab)
}

test "leaving the window lets go on the first screen too, where nothing pauses" {
  set_time_limit(2m)
  tab = open_game()
  tab.key_down("space")
  leave_window(tab)
  expect not is_pulling(tab)
  expect tab.is_visible(css("h1")) and not tab.is_visible(role(:dialog))
}
