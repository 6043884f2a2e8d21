// Sailing the Grand Tour's legs on the page.
import test_tabs { css, role, wait }
import ./helpers {
  choose_tour, cross_without_steering, hold_space, on_leg_1, on_leg_2, open_game, open_tour, shown,
  standing,
}

with test_tabs

test "a leg ends with its sum and no ducks, and every way out goes on to the next" {
  set_time_limit(5m)
  tab = open_tour(0)
  expect standing(tab) == on_leg_1
  cross_without_steering(tab)
  expect tab.texts(css(".sum > div")) == [
    "Across in 46.7 s 866",
    "433 cups left, 67 spilled 866",
    "Leg 1 of 5 1,732",
    "Total so far 1,732",
  ]
  expect not tab.is_visible(css(".result .ducks"))
  way_out = each("Next leg", "r", "escape")
  if way_out == "Next leg" { tab.click(way_out) } else { tab.press(way_out) }

  expect standing(tab) == on_leg_2(433)
  tab.click(role(:tab, "1 Morning Dip 0 of 3 ducks"))
  expect shown(tab, ".best") == "Reach the far beach to win a duck."
}

test "the warning goes by the water that the tour has left" {
  set_time_limit(2m)
  (choice, words, cups) = each(
    ("Grand Tour", "Safe to tug", "433 | 67"),
    ("2 Loofah Narrows", "Wait, it’ll spill", "486 | 14"),
  )

  tab = open_tour(1)
  tab.click(role(:tab, "{choice} 0 of 3 ducks"))
  hold_space(tab, 500ms)
  wait(1s)
  expect shown(tab, "#advice") == words
  hold_space(tab, 1400ms)
  expect shown(tab, ".gauge dd") == cups
  expect tab.is_visible("Leg 2 of 5") == (choice == "Grand Tour")
}

test "starting over gives back the time, but not the water" {
  set_time_limit(4m)
  tab = open_tour(1)
  tab.set_frame_rate(4)
  hold_space(tab, 15s)
  expect shown(tab, ".gauge dd") == "420 | 80"
  tab.press("r")
  expect standing(tab) == on_leg_2(420)
  cross_without_steering(tab)
  expect tab.texts(css(".sum > div")) == [
    "Across in 41.2 s 976",
    "345 cups left, 88 spilled 690",
    "Leg 2 of 5 1,666",
    "Total so far 3,398",
  ]
}

test "starting over on the first leg begins a new tour" {
  set_time_limit(2m)
  tab = open_tour(0)
  hold_space(tab, 500ms)
  wait(1s)
  hold_space(tab, 1400ms)
  expect shown(tab, ".gauge dd") == "486 | 14"
  tab.click("Start over")
  expect standing(tab) == on_leg_1
  hold_space(tab, 100ms)
  expect shown(tab, ".figures dd") == "0.1 s | 140 m | 500 | 0"
}

test "a single crossing between legs has a full bath, and leaves the tour alone" {
  set_time_limit(3m)
  tab = open_tour(1)
  tab.click(role(:tab, "1 Morning Dip 0 of 3 ducks"))
  wait(100ms)
  cross_without_steering(tab)
  expect tab.is_visible("460 cups left, 40 spilled")
  tab.press("r")
  expect shown(tab, ".best") == "Best 2,012. Score 2,100 for the third duck."
  choose_tour(tab)
  expect standing(tab) == on_leg_2(433)
}

test "the last course leads to the tour" {
  set_time_limit(3m)
  tab = open_game()
  tab.click(role(:tab, "5 Midnight Soak 0 of 3 ducks"))
  cross_without_steering(tab)
  tab.click("Next crossing")
  expect shown(tab, "h2") == "Grand Tour" and standing(tab) == on_leg_1
}
