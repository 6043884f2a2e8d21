import test_tabs { css, role, wait }
import ./helpers { hold_space, open_game, shown }

with test_tabs

test "the title stays, and the clock waits, until the first tug" {
  set_time_limit(2m)
  tab = open_game()
  wait(1s)
  expect tab.is_visible("Bathtub Across the Bay") and not tab.is_visible(css("#time"))
  hold_space(tab, 500ms)
  expect not tab.is_visible("Bathtub Across the Bay") and shown(tab, "#time") == "0.5 s"
}

test "choosing a course changes the sky and the distance, and Space then sets off" {
  set_time_limit(2m)
  tab = open_game()
  tab.click(role(:tab, "5 Midnight Soak 0 of 3 ducks"))
  wait(200ms)
  expect shown(tab, ".courses h2") == "Midnight Soak"
  expect tab.color_at(css("#bay"), 1275.0, 795.0).b < 90
  hold_space(tab, 200ms)
  expect shown(tab, "#to-go") == "240 m"
}
