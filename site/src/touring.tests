// Sailing the Grand Tour's legs on the page.
import test_tabs { css, role, wait }
import ./helpers {
  choose_tour, cross_without_steering, figures, hold_space, on_leg_1, on_leg_2, open_game,
  open_tour, save_best, save_best_tour, save_tour, shown, standing,
}

with test_tabs

test "a leg ends with its sum and no ducks, and every way out goes on to the next" {
  set_time_limit(5m)
  tab = open_tour(0)
  expect standing(tab) == on_leg_1
  cross_without_steering(tab)
  expect tab.texts(css(".sum > div")) == [
    "Across in 46.7 s 866",
    "433 cups left, 67 spilled 866",
    "Leg 1 of 5 1,732",
    "Total so far 1,732",
  ]
  expect not tab.is_visible(css(".result .ducks"))
  way_out = each("Next leg", "r", "escape")
  if way_out == "Next leg" { tab.click(way_out) } else { tab.press(way_out) }

  expect standing(tab) == on_leg_2(433)
  tab.click(role(:tab, "1 Morning Dip 0 of 3 ducks"))
  expect shown(tab, ".best") == "Reach the far beach to win a duck."
}

test "the warning goes by the water that the tour has left" {
  set_time_limit(2m)
  (choice, words, cups) = each(
    ("Grand Tour", "Safe to tug", "433 | 67"),
    ("2 Loofah Narrows", "Wait, it’ll spill", "486 | 14"),
  )

  tab = open_tour(1)
  tab.click(role(:tab, "{choice} 0 of 3 ducks"))
  hold_space(tab, 500ms)
  wait(1s)
  expect shown(tab, "#advice") == words
  hold_space(tab, 1400ms)
  expect shown(tab, ".gauge dd") == cups
  expect tab.is_visible("Leg 2 of 5") == (choice == "Grand Tour")
}

test "starting over gives back the time, but not the water" {
  set_time_limit(4m)
  tab = open_tour(1)
  tab.set_frame_rate(4)
  hold_space(tab, 15s)
  expect shown(tab, ".gauge dd") == "420 | 80"
  tab.press("r")
  expect standing(tab) == on_leg_2(420)
  cross_without_steering(tab)
  expect tab.texts(css(".sum > div")) == [
    "Across in 41.2 s 976",
    "345 cups left, 88 spilled 690",
    "Leg 2 of 5 1,666",
    "Total so far 3,398",
  ]
}

test "starting over on the first leg begins a new tour" {
  set_time_limit(2m)
  tab = open_tour(0)
  hold_space(tab, 500ms)
  wait(1s)
  hold_space(tab, 1400ms)
  expect shown(tab, ".gauge dd") == "486 | 14"
  tab.click("Start over")
  expect standing(tab) == on_leg_1
  hold_space(tab, 100ms)
  expect figures(tab) == "0.1 s | 140 m | 500 | 0"
}

test "a single crossing between legs has a full bath, and leaves the tour alone" {
  set_time_limit(3m)
  tab = open_tour(1)
  tab.click(role(:tab, "1 Morning Dip 0 of 3 ducks"))

  // Six ticks' wait gives this crossing other figures than the tour's first leg has.
  wait(100ms)
  cross_without_steering(tab)
  expect tab.is_visible("460 cups left, 40 spilled")
  tab.press("r")
  expect shown(tab, ".best") == "Best 2,012. Score 2,100 for the third duck."
  choose_tour(tab)
  expect standing(tab) == on_leg_2(433)
}

test "the last course leads to the tour" {
  set_time_limit(3m)
  tab = open_game()
  tab.click(role(:tab, "5 Midnight Soak 0 of 3 ducks"))
  cross_without_steering(tab)
  tab.click("Next crossing")
  expect shown(tab, "h2") == "Grand Tour" and standing(tab) == on_leg_1
}

test "the last course leads to a tour that has begun, where it stood" {
  set_time_limit(4m)
  tab = open_tour(0)
  cross_without_steering(tab)
  tab.click("Next leg")
  tab.click(role(:tab, "5 Midnight Soak 0 of 3 ducks"))
  cross_without_steering(tab)
  expect shown(tab, ".sum > :last-child") == "Score 1,468"
  tab.click("Next crossing")
  expect standing(tab) == on_leg_2(433)
}

test "a whole tour lists its legs, wins a duck and is the best, and no course gains by it" {
  set_time_limit(8m)
  tab = open_tour(0)
  for leg in 1..=5 {
    expect standing(tab).starts_with("Leg {leg} of 5")
    cross_without_steering(tab)
    if leg < 5 { tab.click("Next leg") }
  }

  expect tab.texts(css(".legs tr")) == [
    "Leg Time Spilled Points",
    "Morning Dip 46.7 s 67 1,732",
    "Loofah Narrows 41.2 s 84 1,674",
    "Pumice Rocks 51.5 s 55 1,358",
    "Cold Shower 46.2 s 67 1,330",
    "Midnight Soak 54.3 s 0 1,168",
  ]
  expect shown(tab, ".result h2, .sum") == "Home with 227 cups! | Total 7,262"
  expect tab.name_of(css(".result .ducks")) == "1 of 3 ducks"
  expect shown(tab, ".result > p") == "That’s your best yet. Score 8,400 for a second duck."

  tab.reload()
  expect shown(tab, "h2") == "Morning Dip" and tab.count(css(".courses .won")) == 1
  expect tab.stored(:local, "bathtub-logbook") is none
  tab.click(role(:tab, "Grand Tour 1 of 3 ducks"))
  expect standing(tab) == on_leg_1
  expect shown(tab, ".best") == "Best 7,262. Score 8,400 for a second duck."
}

test "only a higher total is a new best, and every way out of the result begins afresh" {
  set_time_limit(5m)
  (best_waited, ticks_waited, words, best, way_out) = each(
    (0, 6, "That’s your best yet.", "7,576", "Another tour"),
    (0, 0, "Your best is 7,262.", "7,262", "r"),
    (6, 0, "Your best is 7,576.", "7,576", "escape"),
  )

  tab = open_game()
  save_best_tour(tab, ticks_waited: best_waited)
  save_tour(tab, 4, ticks_waited: ticks_waited)
  choose_tour(tab)
  cross_without_steering(tab)
  expect shown(tab, ".result > p").starts_with(words)
  if way_out == "Another tour" { tab.click(way_out) } else { tab.press(way_out) }

  expect standing(tab) == on_leg_1 and shown(tab, ".best").starts_with("Best {best}.")
}

test "New tour asks first, and giving up outlasts a reload and costs no best" {
  set_time_limit(3m)
  tab = open_tour(1)
  save_best(tab, 406)
  tab.click("New tour")
  tab.click("Keep sailing")
  tab.click("New tour")
  tab.press("escape")
  expect standing(tab) == on_leg_2(433) and not tab.is_visible(css("dialog"))
  tab.click("New tour")
  tab.click("Give up")
  expect standing(tab) == on_leg_1 and not tab.is_visible("New tour")
  tab.reload()
  expect shown(tab, ".best").starts_with("Best 2,012.")
  choose_tour(tab)
  hold_space(tab, 100ms)
  expect shown(tab, ".gauge .leg, .gauge dd") == "Leg 1 of 5 | 500 | 0"
}

test "a held key neither answers the question nor asks it again" {
  set_time_limit(2m)
  tab = open_tour(1)
  tab.focus("New tour")
  for is_asking in [true, false] {
    tab.key_down("enter")
    tab.key_repeat("enter")
    tab.key_up("enter")
    expect tab.is_visible("Give up") == is_asking
  }

  expect standing(tab) == on_leg_2(433)
}

test "the question is withdrawn if another tab moves the tour on" {
  set_time_limit(2m)
  tab = open_tour(1)
  tab.click("New tour")
  save_tour(tab, 2)
  expect not tab.is_visible("Give up") and standing(tab).starts_with("Leg 3 of 5")
}
