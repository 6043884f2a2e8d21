import test_tabs { BrowserTab, becomes_true, css, role, wait }
import ./helpers { hold_space, is_pulling, open_game, set_off, shown }

with test_tabs

// Tabbing past the last button takes the focus out of the page. The window gets a `blur` but stays
// in view, as it does when the player turns to another window.
fn leave_window(tab: BrowserTab) {
  tab.focus(css(".toolbar button:last-of-type"))
  tab.press("tab")
}

test "leaving the window pauses, and lets go of a key whose release is never heard" {
  set_time_limit(2m)
  tab = open_game()
  tab.key_down("space")
  expect is_pulling(tab)
  leave_window(tab)
  wait(500ms)
  expect tab.is_visible(role(:dialog, "Paused")) and shown(tab, "#time") == "0.2 s"
  tab.click("Back to the bath")
  expect not is_pulling(tab)
}

test "leaving the window lets go on the first screen too, where nothing pauses" {
  set_time_limit(2m)
  tab = open_game()
  tab.key_down("space")
  leave_window(tab)
  expect not is_pulling(tab)
  expect tab.is_visible(css("h1")) and not tab.is_visible(role(:dialog))
}

fn expect_repeats_to_do_nothing(tab: BrowserTab, key: Str) {
  before = tab.screen()
  for _ in 0..2 {
    tab.key_repeat(key)
    expect tab.screen() == before
  }
}

test "every key acts once however long it's held, before a crossing, during one or paused" {
  set_time_limit(3m)
  (has_set_off, is_paused) = (each(false, true), each(false, true))
  tab = open_game()
  tab.resize(360, 640)
  for key in ["space", "enter", "escape", "p", "r", "m"] {
    tab.press("r")
    if has_set_off { hold_space(tab, 100ms) }

    tab.focus(css(".toolbar button:last-of-type"))
    if is_paused { tab.press("enter") }

    tab.key_down(key)
    expect_repeats_to_do_nothing(tab, key)
    tab.key_up(key)
  }
}

test "no key that's held as the result appears does anything to it" {
  set_time_limit(3m)
  tab = open_game()
  tab.key_down("r")
  set_off(tab)
  expect becomes_true(90s, () => not tab.is_visible(css(".tug")))
  for key in ["enter", "escape", "p", "m"] { tab.key_down(key) }

  expect becomes_true(2s, () => tab.is_visible(css(".result")))
  tab.focus("Run another bath")
  for key in ["space", "enter", "escape", "p", "r", "m"] { expect_repeats_to_do_nothing(tab, key) }
}
