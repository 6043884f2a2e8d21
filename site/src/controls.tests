import test_tabs { BrowserTab, becomes_true, css }
import ./helpers { hold_space, open_game, set_off }

with test_tabs

fn expect_repeats_to_do_nothing(tab: BrowserTab, key: Str) {
  before = tab.screen()
  for _ in 0..2 {
    tab.key_repeat(key)
    expect tab.screen() == before
  }
}

test "every key acts once however long it's held, before a crossing, during one or paused" {
  set_time_limit(3m)
  (has_set_off, is_paused) = (each(false, true), each(false, true))
  tab = open_game()
  tab.resize(360, 640)
  for key in ["space", "enter", "escape", "p", "r", "m"] {
    tab.press("r")
    if has_set_off { hold_space(tab, 100ms) }

    tab.focus(css(".toolbar button:last-of-type"))
    if is_paused { tab.press("enter") }

    tab.key_down(key)
    expect_repeats_to_do_nothing(tab, key)
    tab.key_up(key)
  }
}

test "no key that's held as the result appears does anything to it" {
  set_time_limit(3m)
  tab = open_game()
  tab.key_down("r")
  set_off(tab)
  expect becomes_true(90s, () => not tab.is_visible(css(".tug")))
  for key in ["enter", "escape", "p", "m"] { tab.key_down(key) }

  expect becomes_true(2s, () => tab.is_visible(css(".result")))
  tab.focus("Run another bath")
  for key in ["space", "enter", "escape", "p", "r", "m"] { expect_repeats_to_do_nothing(tab, key) }
}
