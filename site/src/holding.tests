// What holds the line, during a crossing and across a pause and a rewind.
import test_tabs { BrowserTab, css, role, wait }
import ./helpers {
  figures, hold_space, is_pulling, open_game, place_in_window, set_off, shown, wait_for_clock,
}

with test_tabs

test "the space bar pulls for as long as it's held" {
  set_time_limit(2m)
  tab = open_game()
  expect not is_pulling(tab)
  tab.key_down("space")
  tab.key_repeat("space")
  expect is_pulling(tab)
  tab.key_up("space")
  expect not is_pulling(tab)
}

test "a press that's dragged off the button lets go when it ends" {
  set_time_limit(2m)
  tab = open_game()
  tab.hover(css(".tug button"))
  tab.pointer_down()
  tab.point_at(css("#bay"), 1240.0, 40.0)
  expect is_pulling(tab)
  tab.pointer_up()
  expect not is_pulling(tab)
}

test "either of two fingers holds the line, and an interrupted touch lets go" {
  set_time_limit(2m)
  tab = open_game()
  tab.finger_down(css("#bay"), 600.0, 300.0)
  tab.finger_down(css("#bay"), 700.0, 300.0, finger: 2)
  tab.finger_up()
  expect is_pulling(tab)
  tab.cancel_touch()
  expect not is_pulling(tab)
}

test "the tub stops after the line is let go, and the clock runs on" {
  set_time_limit(2m)
  tab = open_game(ticks_waited: 6)
  hold_space(tab, 1s)
  wait(5s)
  stopped_at = shown(tab, "#to-go")
  wait(3s)
  expect stopped_at == "136 m" and shown(tab, "#to-go") == stopped_at
  expect shown(tab, "#time") == "9.0 s"
}

test "Enter holds the line while the big button has the focus" {
  set_time_limit(2m)
  tab = open_game()
  tab.focus(css(".tug button"))
  tab.key_down("enter")
  expect is_pulling(tab)
  tab.key_up("enter")
  expect not is_pulling(tab)
}

test "with a key and a finger both down, the line is slack once both are lifted" {
  set_time_limit(2m)
  is_key_first = each(false, true)
  tab = open_game()
  tab.key_down("space")
  tab.finger_down(css("#bay"), 600.0, 300.0)
  if is_key_first { tab.key_up("space") } else { tab.finger_up() }
  expect is_pulling(tab)
  if is_key_first { tab.finger_up() } else { tab.key_up("space") }
  expect not is_pulling(tab)
}

test "a right click doesn't tug, and a left click does" {
  set_time_limit(2m)
  tab = open_game()
  tab.right_click(css(".tug button"))
  wait(200ms)
  expect not tab.is_visible(css("#time"))
  tab.click(css(".tug button"))
  wait(200ms)
  expect shown(tab, "#time") == "0.2 s"
}

type Hand = space_bar | mouse | finger

fn take_hold(tab: BrowserTab, hand: Hand) {
  (front, x, y) = place_in_window(tab, 5.0, 300.0)
  press_at(tab, hand, front, x, y)
}

fn press_at(tab: BrowserTab, hand: Hand, target: Str, x: F64, y: F64) {
  match hand {
    :space_bar => tab.key_down("space")
    :mouse => {
      tab.point_at(target, x, y)
      tab.pointer_down()
    }
    :finger => tab.finger_down(target, x, y)
  }
}

fn slide(tab: BrowserTab, hand: Hand, to_x: F64, to_y: F64) {
  (front, x, y) = place_in_window(tab, to_x, to_y)
  match hand {
    :space_bar => tab.key_repeat("space")
    :mouse => tab.point_at(front, x, y)
    :finger => tab.finger_move(front, x, y)
  }
}

fn let_go(tab: BrowserTab, hand: Hand) {
  match hand {
    :space_bar => tab.key_up("space")
    :mouse => tab.pointer_up()
    :finger => tab.finger_up()
  }
}

// Holds Space for this long and lets go. Then there's room beside a dialog, and `is_pulling` has
// the frames that it needs.
fn open_after_holding(time: Duration) -> BrowserTab {
  tab = open_game()
  set_off(tab)
  wait(time)
  tab.key_up("space")
  tab.resize(800, 480)
  tab.set_frame_rate(10)
  tab
}

fn open_paused() -> BrowserTab {
  tab = open_after_holding(6500ms)
  tab.press("p")
  tab
}

test "after a pause and a rewind, the line is tight exactly if it's still being held" {
  set_time_limit(5m)
  (hand, holds_on) = (each(Hand.all), each(true, false))
  tab = open_game()
  tab.resize(800, 480)
  tab.set_frame_rate(4)
  take_hold(tab, hand)
  wait(6s)
  tab.set_frame_rate(10)
  tab.press("p")
  wait(500ms)
  if not holds_on { let_go(tab, hand) }

  expect tab.is_visible("Rewind 5 seconds")
  tab.press("z")
  expect is_pulling(tab) == holds_on
  if holds_on { let_go(tab, hand) }

  expect not is_pulling(tab)
}

test "Space that's pressed while paused holds the line after a rewind, but not after going on" {
  set_time_limit(2m)
  key = each("z", "p")
  tab = open_after_holding(6s)
  tab.click("Pause")
  tab.key_down("space")
  tab.press(key)
  expect is_pulling(tab) == (key == "z")
  tab.key_up("space")
  expect not is_pulling(tab)
}

test "a mouse that's pressed beside the pause dialog holds the line after Z, but not one on its text" {
  set_time_limit(2m)
  is_beside = each(true, false)
  tab = open_paused()
  if is_beside { tab.point_at(css("dialog"), -100.0, 200.0) } else { tab.hover(css("dialog h2")) }

  tab.pointer_down()
  tab.press("z")
  wait_for_clock(tab, "3.5 s")
  expect figures(tab)
    == if is_beside { "3.5 s | 126 m | 500 | 0" } else { "3.5 s | 134 m | 500 | 0" }
  expect is_pulling(tab) == is_beside
  tab.pointer_up()
  expect not is_pulling(tab)
}

test "whatever takes hold, before a pause or in it, holds after a rewind until it lets go anywhere" {
  set_time_limit(3m)
  (hand, is_before, slides_in_pause) = (each(Hand.all), each(true, false), each(true, false))
  tab = open_after_holding(6s)
  if is_before { take_hold(tab, hand) }

  tab.press("p")
  if not is_before { take_hold(tab, hand) }
  if slides_in_pause { slide(tab, hand, 10.0, 150.0) }

  tab.press("z")
  slide(tab, hand, 10.0, 400.0)
  expect is_pulling(tab)

  // This is on Pause, which mustn't take it for a press.
  slide(tab, hand, 770.0, 30.0)
  expect is_pulling(tab)
  let_go(tab, hand)
  expect not is_pulling(tab)
}

test "a press anywhere on the pause dialog itself holds nothing" {
  set_time_limit(2m)
  (hand, (x, y)) = (each(Hand.mouse, Hand.finger), each((4.0, 200.0), (200.0, 4.0), (200.0, 150.0)))
  tab = open_paused()
  press_at(tab, hand, css("dialog"), x, y)
  tab.press("z")
  expect not is_pulling(tab)
}

test "a press beside the pause dialog is no tug if it's a whole click, or if P ends the pause" {
  set_time_limit(2m)
  (hand, is_whole) = (each(Hand.mouse, Hand.finger), each(true, false))
  tab = open_paused()
  take_hold(tab, hand)
  expect tab.is_visible(role(:dialog))
  if is_whole { let_go(tab, hand) } else { tab.press("p") }

  expect not is_pulling(tab)
  wait_for_clock(tab, "8.5 s")
  expect shown(tab, "#spilled") == "0"
}

test "a finger beside the pause dialog holds while another rewinds, until it's interrupted" {
  set_time_limit(2m)
  tab = open_paused()
  take_hold(tab, :finger)
  tab.finger_down("Rewind 5 seconds", 50.0, 20.0, finger: 2)
  tab.finger_up(finger: 2)
  wait_for_clock(tab, "3.5 s")
  expect figures(tab) == "3.5 s | 126 m | 500 | 0"
  tab.cancel_touch()
  expect not is_pulling(tab)
}

test "a key that was made to let go by going on from a pause doesn't hold until it's pressed again" {
  set_time_limit(2m)
  tab = open_game()
  set_off(tab)
  wait(6500ms)
  tab.set_frame_rate(10)
  for key in ["p", "p", "z"] { tab.press(key) }

  wait_for_clock(tab, "3.5 s")
  expect figures(tab) == "3.5 s | 134 m | 500 | 0" and not is_pulling(tab)
  tab.key_up("space")
  tab.key_down("space")
  expect is_pulling(tab)
}
