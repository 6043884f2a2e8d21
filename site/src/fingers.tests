// Pressing buttons with one finger while another is down.
import test_tabs { BrowserTab, becomes_true, css, role, wait }
import ./helpers { open_game, shown }

with test_tabs

// Puts the first finger down on the first moored tick of Morning Dip.
fn set_off_holding(selector: Str) -> BrowserTab {
  tab = open_game(has_touch_screen: true)
  tab.resize(390, 800)
  tab.set_frame_rate(4)
  tab.press("r")
  touch_middle(tab, css(selector), 1)
  tab
}

fn touch_middle(tab: BrowserTab, target: Str, finger: Int) {
  box = tab.bounding_box(target)
  tab.finger_down(target, box.width / 2.0, box.height / 2.0, finger: finger)
}

fn second_tap(tab: BrowserTab, target: Str) {
  touch_middle(tab, target, 2)
  tab.finger_up(finger: 2)
}

fn figures(tab: BrowserTab) -> Text { shown(tab, "#time, #to-go, #remaining, #advice") }

test "a second finger pauses and rewinds, and the first holds on to the beach with no new tug" {
  set_time_limit(4m)
  tab = set_off_holding(each(".tug button", "#bay"))
  wait(6500ms)
  second_tap(tab, "Pause")
  wait(1s)
  expect tab.is_visible(role(:dialog, "Paused"))
  expect figures(tab) == "6.5 s | 111 m | 500 | Pulling"
  second_tap(tab, "Rewind 5 seconds")
  expect figures(tab) == "1.5 s | 136 m | 500 | Pulling"

  // The first frame after a pause plays no tick.
  wait(2250ms)
  expect figures(tab) == "3.5 s | 126 m | 500 | Pulling"
  expect becomes_true(90s, () => tab.is_visible(css(".result")))
  expect shown(tab, ".sum > div")
    == "Across in 46.7 s 866 | 433 cups left, 67 spilled 866 | Score 1,732"
}

test "a second finger mutes, unmutes and starts over, and a lone finger mutes once" {
  set_time_limit(2m)
  tab = set_off_holding(".tug button")
  for (label, next_label) in [("Mute", "Unmute"), ("Unmute", "Mute")] {
    second_tap(tab, label)
    wait(500ms)
    expect tab.is_visible(next_label) and shown(tab, "#advice") == "Pulling"
  }

  second_tap(tab, "Start over")
  wait(1s)
  expect tab.is_visible(css("h1"))
  tab.finger_up()
  tab.tap("Mute")
  wait(1s)
  expect tab.is_visible("Unmute") and tab.is_visible(css("h1"))
  touch_middle(tab, css("#bay"), 1)
  wait(1s)
  expect figures(tab) == "1.0 s | 137 m | 500 | Pulling"
}
