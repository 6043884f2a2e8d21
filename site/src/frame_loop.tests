import test_tabs { open_tab, wait }
import ./helpers { hold_space, shown }

with test_tabs

test "after a long gap between frames, the crossing doesn't jump ahead" {
  set_time_limit(2m)
  tab = open_tab("/")
  tab.set_frame_rate(1)
  wait(1s)
  hold_space(tab, 4s)
  expect shown(tab, "#time") == "1.0 s"
}
