import test_tabs { css }
import ./helpers { cross_without_steering, open_game, save_best, shown }

test "a crossing ends with its score added up, and leads to the next" with test_tabs {
  set_time_limit(3m)
  tab = open_game(ticks_waited: 6)
  cross_without_steering(tab)
  tab.press("space")

  // There are 54.6 seconds to spare, at 20 points each, and the cups are 2 points each.
  expect shown(tab, ".sum > div")
    == "Across in 35.4 s 1,092 | 460 cups left, 40 spilled 920 | Score 2,012"
  expect tab.name_of(css(".result .ducks")) == "2 of 3 ducks"
  expect tab.is_visible("Score 2,100 for the third duck.")
  expect shown(tab, ".result h2") == "Barely a splash!"

  // There's nothing left to pause.
  tab.press("p")
  expect not tab.is_visible("Paused")
  tab.click("Next crossing")
  expect shown(tab, "h2") == "Loofah Narrows"
}

test "the goal after a poor crossing is the first duck that the best hasn't won" with test_tabs {
  set_time_limit(3m)
  tab = open_game()
  save_best(tab, 349)
  cross_without_steering(tab)
  for cups in [349, 350, 449, 450, 500] {
    save_best(tab, cups)
    expect tab.name_of(css(".result .ducks")) == "1 of 3 ducks"
    expect shown(tab, ".result p span") == match 1200 + 2 * cups {
      0..=1899 => "Score 1,900 for a second duck."
      1900..=2099 => "Score 2,100 for the third duck."
      else => "All your ducks are in a row."
    }
  }
}
