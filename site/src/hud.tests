import test_tabs { BrowserTab, css, wait }
import ./helpers { hold_space, open_game, shown }

with test_tabs

// The point is on the cutaway's own grid, where the rim is at 62 and a full bath's level is at 81.
fn is_wet(tab: BrowserTab, x: F64, y: F64) -> Bool {
  scale = tab.bounding_box(css("#cutaway")).width / 300.0
  color = tab.color_at(css("#cutaway"), x * scale, y * scale)
  color.b - color.r > 80
}

fn cups(tab: BrowserTab, selector: Str) -> Int {
  shown(tab, selector).to_int() else panic("{selector} isn't a number")
}

test "one tug rocks the water to the head end and back, and spills nothing" {
  tab = open_game()
  tab.key_down("space")
  wait(400ms)
  expect is_wet(tab, 54.0, 70.0) and not is_wet(tab, 244.0, 90.0)
  wait(700ms)
  expect is_wet(tab, 244.0, 72.0) and not is_wet(tab, 54.0, 90.0)
  wait(2s)
  expect shown(tab, ".gauge dd") == "500 | 0"
}

test "tugging against the warning spills, and the two counts still make 500" {
  tab = open_game()
  hold_space(tab, 300ms)
  wait(1100ms)
  expect shown(tab, "#advice") == "Wait, it’ll spill"
  hold_space(tab, 2s)
  expect cups(tab, "#spilled") > 5
  expect cups(tab, "#spilled") + cups(tab, "#remaining") == 500
}

test "a player who tugs only when it's called safe never spills" {
  set_time_limit(120s)
  tab = open_game()
  var tugs = 0
  for _ in 0..25 {
    if shown(tab, "#advice") == "Safe to tug" {
      tab.press("space")
      tugs += 1
    }

    wait(300ms)
  }

  expect tugs >= 5 and shown(tab, ".gauge dd") == "500 | 0"
}
