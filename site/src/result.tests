import test_tabs { css }
import ./helpers { cross_without_steering, open_game, shown }

test "a crossing ends with its score added up, and leads to the next" with test_tabs {
  set_time_limit(3m)
  tab = open_game()
  cross_without_steering(tab)
  tab.press("space")

  // There are 54.6 seconds to spare, at 20 points each, and the cups are 2 points each.
  expect shown(tab, ".sum > div")
    == "Across in 35.4 s 1,092 | 460 cups left, 40 spilled 920 | Score 2,012"
  expect tab.name_of(css(".result .ducks")) == "2 of 3 ducks"
  expect tab.is_visible("Score 2,100 for the third duck.")
  expect shown(tab, ".result h2") == "Barely a splash!"

  // There's nothing left to pause.
  tab.press("p")
  expect not tab.is_visible("Paused")
  tab.click("Next crossing")
  expect shown(tab, "h2") == "Loofah Narrows"
}
