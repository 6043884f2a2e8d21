import test_tabs { BrowserTab, becomes_true, css, role, wait }
import ./helpers { hold_space, is_pulling, open_game, set_off, shown }

with test_tabs

test "the space bar pulls for as long as it's held" {
  set_time_limit(2m)
  tab = open_game()
  expect not is_pulling(tab)
  tab.key_down("space")
  tab.key_repeat("space")
  expect is_pulling(tab)
  tab.key_up("space")
  expect not is_pulling(tab)
}

test "a press that's dragged off the button lets go when it ends" {
  set_time_limit(2m)
  tab = open_game()
  tab.hover(css(".tug button"))
  tab.pointer_down()
  tab.point_at(css("#bay"), 1240.0, 40.0)
  expect is_pulling(tab)
  tab.pointer_up()
  expect not is_pulling(tab)
}

test "either of two fingers holds the line, and an interrupted touch lets go" {
  set_time_limit(2m)
  tab = open_game()
  tab.finger_down(css("#bay"), 600.0, 300.0)
  tab.finger_down(css("#bay"), 700.0, 300.0, finger: 2)
  tab.finger_up()
  expect is_pulling(tab)
  tab.cancel_touch()
  expect not is_pulling(tab)
}

test "the tub stops after the line is let go, and the clock runs on" {
  set_time_limit(2m)
  tab = open_game(ticks_waited: 6)
  hold_space(tab, 1s)
  wait(5s)
  stopped_at = shown(tab, "#to-go")
  wait(3s)
  expect stopped_at == "136 m" and shown(tab, "#to-go") == stopped_at
  expect shown(tab, "#time") == "9.0 s"
}

test "Enter holds the line while the big button has the focus" {
  set_time_limit(2m)
  tab = open_game()
  tab.focus(css(".tug button"))
  tab.key_down("enter")
  expect is_pulling(tab)
  tab.key_up("enter")
  expect not is_pulling(tab)
}

test "with a key and a finger both down, the line is slack once both are lifted" {
  set_time_limit(2m)
  is_key_first = each(false, true)
  tab = open_game()
  tab.key_down("space")
  tab.finger_down(css("#bay"), 600.0, 300.0)
  if is_key_first { tab.key_up("space") } else { tab.finger_up() }
  expect is_pulling(tab)
  if is_key_first { tab.finger_up() } else { tab.key_up("space") }
  expect not is_pulling(tab)
}

test "a right click doesn't tug, and a left click does" {
  set_time_limit(2m)
  tab = open_game()
  tab.right_click(css(".tug button"))
  wait(200ms)
  expect not tab.is_visible(css("#time"))
  tab.click(css(".tug button"))
  wait(200ms)
  expect shown(tab, "#time") == "0.2 s"
}

// Tabbing past the last button takes the focus out of the page. The window gets a `blur` but stays
// in view, as it does when the player turns to another window.
fn leave_window(tab: BrowserTab) {
  tab.focus(css(".toolbar button:last-of-type"))
  tab.press("tab")
}

test "leaving the window pauses, and lets go of a key whose release is never heard" {
  set_time_limit(2m)
  tab = open_game()
  tab.key_down("space")
  expect is_pulling(tab)
  leave_window(tab)
  wait(500ms)
  expect tab.is_visible(role(:dialog, "Paused")) and shown(tab, "#time") == "0.2 s"
  tab.click("Back to the bath")
  expect not is_pulling(tab)
}

test "leaving the window lets go on the first screen too, where nothing pauses" {
  set_time_limit(2m)
  tab = open_game()
  tab.key_down("space")
  leave_window(tab)
  expect not is_pulling(tab)
  expect tab.is_visible(css("h1")) and not tab.is_visible(role(:dialog))
}

fn expect_repeats_to_do_nothing(tab: BrowserTab, key: Str) {
  before = tab.screen()
  for _ in 0..2 {
    tab.key_repeat(key)
    expect tab.screen() == before
  }
}

test "every key acts once however long it's held, before a crossing, during one or paused" {
  set_time_limit(3m)
  (has_set_off, is_paused) = (each(false, true), each(false, true))
  tab = open_game()
  tab.resize(360, 640)
  for key in ["space", "enter", "escape", "p", "r", "m"] {
    tab.press("r")
    if has_set_off { hold_space(tab, 100ms) }

    tab.focus(css(".toolbar button:last-of-type"))
    if is_paused { tab.press("enter") }

    tab.key_down(key)
    expect_repeats_to_do_nothing(tab, key)
    tab.key_up(key)
  }
}

test "no key that's held as the result appears does anything to it" {
  set_time_limit(3m)
  tab = open_game()
  tab.key_down("r")
  set_off(tab)
  expect becomes_true(90s, () => not tab.is_visible(css(".tug")))
  for key in ["enter", "escape", "p", "m"] { tab.key_down(key) }

  expect becomes_true(2s, () => tab.is_visible(css(".result")))
  tab.focus("Run another bath")
  for key in ["space", "enter", "escape", "p", "r", "m"] { expect_repeats_to_do_nothing(tab, key) }
}
