import test_tabs { css, open_tab, role, wait }
import ./helpers { cross_without_steering, figures, hold_space, open_game, shown }
import ./rules/kite { Line }
import ./rules/voyage { Cue, Voyage }

with test_tabs

test "the page shows what the rules give for the same tugs, at any frame rate" {
  set_time_limit(3m)
  tab = open_tab("/")
  tab.resize(360, 640)
  tab.set_frame_rate(each(5, 20))
  tab.click(role(:tab, "4 Cold Shower 0 of 3 ducks"))
  var model = Voyage(Course.squall.bay()), cues = Set<Cue>()

  // Each mark is a fifth of a second, and a # is one with the line held.
  for mark in "#......##.#..####...#.....".chars {
    line: Line = if mark == '#' { :taut } else { :slack }
    if line != model.line {
      if line == :taut { tab.key_down("space") } else { tab.key_up("space") }
    }

    wait(200ms)
    for _ in 0..12 { _ = model.advance(line) }

    seconds = (F64(model.ticks) / 60.0).to_fixed(1)
    meters = (195.0 - model.tub.position.y).ceil()
    expect figures(tab)
      == "{seconds} s | {meters} m | {model.bath.remaining} | {model.bath.spilled}"
    expect shown(tab, "#advice") == match model.cue() {
      :ready => "Safe to tug"
      :risky => "Wait, it’ll spill"
      :too_late => "Too late, it’ll spill"
      :pulling => "Pulling"
    }

    cues.add(model.cue())
  }

  expect cues.size == 4 and model.bath.spilled > 0
}

test "a best belongs to its own course, and another bath stays on that course" {
  set_time_limit(4m)
  tab = open_game()
  tab.click(role(:tab, "4 Cold Shower 0 of 3 ducks"))
  cross_without_steering(tab)
  score = shown(tab, ".sum > div:last-child dd")
  tab.click("Run another bath")
  expect shown(tab, ".courses h2") == "Cold Shower"
  expect shown(tab, ".best").starts_with("Best {score}.")

  // This races the ghost, and then dismisses it, for the claim in game.stet to watch.
  hold_space(tab, 500ms)
  tab.press("r")
  tab.click(role(:tab, "1 Morning Dip 0 of 3 ducks"))
  expect shown(tab, ".best") == "Reach the far beach to win a duck."
}
