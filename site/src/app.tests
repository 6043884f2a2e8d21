import test_tabs
import ./helpers { open_game }

with test_tabs

test "pressing things at random breaks nothing" {
  set_time_limit(3m)
  tab = open_game()
  tab.resize(360, 640)
  tab.set_frame_rate(4)
  tab.run_random_steps(40)
}
