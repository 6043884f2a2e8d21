// Pressing buttons with one finger while another is down.
import test_tabs { BrowserTab, css, role, wait }
import ./helpers {
  Screen, cross_without_steering, figures, go_to, open_game, open_tour, set_off, shown,
  touch_middle, wait_for_clock, wait_for_result,
}

with test_tabs

const phone = (390, 800)

fn second_tap(tab: BrowserTab, target: Str) {
  touch_middle(tab, target, 2)
  tab.finger_up(finger: 2)
}

test "a second finger pauses and rewinds, and the first holds on to the beach with no new tug" {
  set_time_limit(4m)
  tab = open_game(has_touch_screen: true)
  set_off(tab, finger_on: css(each(".tug button", "#bay")), window: phone)
  wait(6500ms)
  second_tap(tab, "Pause")
  wait(1s)
  expect tab.is_visible(role(:dialog, "Paused"))
  expect figures(tab) == "6.5 s | 111 m | 500 | 0" and shown(tab, "#advice") == "Pulling"
  second_tap(tab, "Rewind 5 seconds")
  expect figures(tab) == "1.5 s | 136 m | 500 | 0" and shown(tab, "#advice") == "Pulling"
  wait_for_clock(tab, "3.5 s")
  expect figures(tab) == "3.5 s | 126 m | 500 | 0" and shown(tab, "#advice") == "Pulling"
  wait_for_result(tab)
  expect shown(tab, ".sum > div")
    == "Across in 46.7 s 866 | 433 cups left, 67 spilled 866 | Score 1,732"
}

test "a second finger mutes, unmutes and starts over, and a lone finger mutes once" {
  set_time_limit(2m)
  tab = open_game(has_touch_screen: true)
  set_off(tab, finger_on: css(".tug button"), window: phone)
  for (label, next_label) in [("Mute", "Unmute"), ("Unmute", "Mute")] {
    second_tap(tab, label)
    wait(500ms)
    expect tab.is_visible(next_label) and shown(tab, "#advice") == "Pulling"
  }

  second_tap(tab, "Start over")
  wait(1s)
  expect tab.is_visible(css("h1"))
  tab.finger_up()
  tab.tap("Mute")
  wait(1s)
  expect tab.is_visible("Unmute") and tab.is_visible(css("h1"))
  touch_middle(tab, css("#bay"), 1)
  wait(1s)
  expect figures(tab) == "1.0 s | 137 m | 500 | 0" and shown(tab, "#advice") == "Pulling"
}

type OtherFinger = absent | held | lifted_first | landed_later

// Undoes whatever a button did.
fn start_afresh(tab: BrowserTab, screen: Screen) {
  tab.store(:local, "bathtub-muted", none)
  go_to(tab, screen)
}

fn buttons_in_reach(tab: BrowserTab) -> List<Text> {
  buttons = if tab.is_visible(css("dialog")) { "dialog button" } else { ".toolbar button" }
  List.filled_by(tab.count(css(buttons)), i => css("{buttons}:nth-of-type({i + 1})"))
}

// Presses a button as the other finger comes and goes, and returns what shows a moment later.
fn outcome(tab: BrowserTab, other: OtherFinger, press: fn(), lift: fn()) -> Text {
  place = if tab.is_visible(css("dialog")) { css("dialog h2") } else { css("#bay") }
  if other is :held | :lifted_first { touch_middle(tab, place, 1) }

  press()
  if other == :landed_later { touch_middle(tab, place, 1) }
  if other == :lifted_first { tab.finger_up() }

  lift()
  wait(500ms)
  screen = tab.screen()
  if other is :held | :landed_later { tab.finger_up() }

  screen
}

test "a tap on any button does just what a click does, whatever another finger is doing" {
  set_time_limit(4m)
  (screen, other) = (each(Screen.moored, Screen.under_way, Screen.paused), each(OtherFinger.all))
  tab = open_game(has_touch_screen: true)
  tab.resize(320, 480)
  go_to(tab, screen)
  for button in buttons_in_reach(tab) {
    clicked = outcome(tab, other, () => {}, () => tab.click(button))
    start_afresh(tab, screen)
    tapped = outcome(tab, other, () => touch_middle(tab, button, 2), () => tab.finger_up(finger: 2))
    expect tapped == clicked
    start_afresh(tab, screen)
  }
}

test "a second finger that slides off a button, or is interrupted, presses nothing" {
  set_time_limit(2m)
  tab = open_game(has_touch_screen: true)
  set_off(tab, finger_on: css("#bay"), window: phone)
  wait(500ms)
  touch_middle(tab, "Start over", 2)
  tab.finger_move("Pause", 20.0, 20.0, finger: 2)
  tab.finger_up(finger: 2)
  touch_middle(tab, "Pause", 2)
  tab.cancel_touch()
  wait(500ms)
  expect shown(tab, "#time") == "1.0 s"
}

test "a second finger presses a result's button while the first is still down" {
  set_time_limit(4m)
  (legs, label, title) = each(
    (none, "Run another bath", "Morning Dip"),
    (none, "Next crossing", "Loofah Narrows"),
    (some(1), "Next leg", "Grand Tour"),
    (some(4), "Another tour", "Grand Tour"),
  )
  tab = if legs is some(sailed) { open_tour(sailed) } else { open_game() }
  tab.resize(360, 640)
  touch_middle(tab, css("#bay"), 1)
  cross_without_steering(tab)
  second_tap(tab, label)
  wait(500ms)
  expect shown(tab, ".courses h2") == title
}
