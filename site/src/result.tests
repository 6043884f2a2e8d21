import test_tabs { BrowserTab, css, wait }
import ./helpers { cross_without_steering, open_game, save_best, set_off, shown, wait_for_result }

with test_tabs

test "a crossing ends with its score added up, and leads to the next" {
  set_time_limit(3m)
  tab = open_game(ticks_waited: 6)
  cross_without_steering(tab)
  tab.press("space")

  // There are 54.6 seconds to spare, at 20 points each, and the cups are 2 points each.
  expect shown(tab, ".sum > div")
    == "Across in 35.4 s 1,092 | 460 cups left, 40 spilled 920 | Score 2,012"
  expect tab.name_of(css(".result .ducks")) == "2 of 3 ducks"
  expect tab.is_visible("Score 2,100 for the third duck.")
  expect shown(tab, ".result h2") == "Barely a splash!"

  // There's nothing left to pause.
  tab.press("p")
  expect not tab.is_visible("Paused")
  tab.click("Next crossing")
  expect shown(tab, "h2") == "Loofah Narrows"
}

test "the goal after a poor crossing is the first duck that the best hasn't won" {
  set_time_limit(3m)
  tab = open_game()
  save_best(tab, 349)
  cross_without_steering(tab)
  for cups in [349, 350, 449, 450, 500] {
    save_best(tab, cups)
    expect tab.name_of(css(".result .ducks")) == "1 of 3 ducks"
    expect shown(tab, ".result p span") == match 1200 + 2 * cups {
      0..=1899 => "Score 1,900 for a second duck."
      1900..=2099 => "Score 2,100 for the third duck."
      else => "All your ducks are in a row."
    }
  }
}

// Holds and lets go by turns, for these times, and then holds to the beach on Morning Dip.
fn cross_after(spells: [Duration]) -> BrowserTab {
  tab = open_game()
  set_off(tab)
  for i, time in spells {
    wait(time)
    if i % 2 == 0 { tab.key_up("space") } else { tab.key_down("space") }
  }

  wait_for_result(tab)
  tab
}

test "letting go twice crosses without a spill, and wins three ducks" {
  set_time_limit(3m)
  tab = cross_after([8500ms, 1500ms, 2s, 1500ms])
  expect shown(tab, ".result h2") == "Not a drop spilled!"
  expect shown(tab, ".sum > div")
    == "Across in 34.0 s 1,120 | 500 cups left, 0 spilled 1,000 | Score 2,120"
  expect tab.name_of(css(".result .ducks")) == "3 of 3 ducks"
}

test "the verdict changes between 150 cups spilled and 151" {
  set_time_limit(3m)
  (held, slack, heading, sum) = each(
    (
      3s,
      500ms,
      "Ashore, and still soapy",
      "Across in 35.0 s 1,100 | 350 cups left, 150 spilled 700 | Score 1,800",
    ),
    (
      4500ms,
      3500ms,
      "The bay has had a lovely bath",
      "Across in 44.0 s 920 | 349 cups left, 151 spilled 698 | Score 1,618",
    ),
  )

  tab = cross_after([held, slack])
  expect shown(tab, ".result h2") == heading and shown(tab, ".sum > div") == sum
}

test "a cold bath scores only its cups, and still wins a duck" {
  set_time_limit(5m)
  tab = cross_after([1s, 90s])
  expect shown(tab, ".sum > div")
    == "Across in 127.9 s 0 | 343 cups left, 157 spilled 686 | Score 686"
  expect tab.name_of(css(".result .ducks")) == "1 of 3 ducks"
}

test "Escape closes the result and moors on the same course, where a tie is no new best" {
  set_time_limit(4m)
  tab = open_game()
  cross_without_steering(tab)
  expect shown(tab, ".sum > :last-child, .result p")
    == "Score 1,732 | That’s your best yet. Score 1,900 for a second duck."
  tab.press("escape")
  expect not tab.is_visible(css(".result")) and shown(tab, "h2") == "Morning Dip"
  cross_without_steering(tab)
  expect shown(tab, ".sum > :last-child, .result p")
    == "Score 1,732 | Your best is 1,732. Score 1,900 for a second duck."
}
