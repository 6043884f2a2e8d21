import test_tabs { BrowserTab, css, wait }
import ./helpers {
  cross_without_steering, hold_space, on_leg_2, open_game, save_best, saved_best, shown, spot_at,
  standing,
}
import ./rules/replay { Recording }
import ./rules/sailing { replayed }

with test_tabs

test "a better crossing becomes the best, and outlasts a reload" {
  set_time_limit(3m)
  tab = open_game(ticks_waited: 6)
  save_best(tab, 100)
  expect shown(tab, ".best") == "Best 1,400. Score 1,900 for a second duck."
  cross_without_steering(tab)
  expect tab.has_text(css(".result"), "That’s your best yet.")
  tab.reload()
  expect shown(tab, ".best") == "Best 2,012. Score 2,100 for the third duck."
  expect tab.count(css(".courses .won")) == 2
}

test "a worse crossing leaves the best alone" {
  set_time_limit(3m)
  tab = open_game(ticks_waited: 6)
  save_best(tab, 500)
  cross_without_steering(tab)
  expect shown(tab, ".result p") == "Your best is 2,200. All your ducks are in a row."
  tab.press("r")
  expect shown(tab, ".best") == "Best 2,200. All your ducks are in a row."
}

test "what's saved replays to the same score, even after an abandoned try" {
  set_time_limit(3m)
  tab = open_game(ticks_waited: 6)
  hold_space(tab, 300ms)
  tab.press("r")
  cross_without_steering(tab)
  best = saved_best(tab, :morning)
  ashore = replayed(:morning, best.recording, ticks: best.score.ticks)
  expect ashore.stage == :arrived and ashore.score() == best.score
}

test "a best with more cups than a bath holds is ignored" {
  set_time_limit(2m)
  tab = open_game()
  save_best(tab, 501)
  tab.reload()
  expect shown(tab, ".best") == "Reach the far beach to win a duck."
}

// What the page saved for holding to the beach on Morning Dip, and then on Loofah Narrows.
const two_bests = `{"entries":{"morning":{"score":{"ticks":2802,"cups":433},`
  + `"recording":{"kite_ticks":0,"changes":[0],"cups":500}},`
  + `"narrows":{"score":{"ticks":2476,"cups":366},`
  + `"recording":{"kite_ticks":0,"changes":[0],"cups":500}}}}`

// Changes the first `sound` in those bests to `damaged`, and reloads.
fn open_damaged(sound: Str, damaged: Str) -> BrowserTab {
  (before, some(after)) = two_bests.cut_text(sound) else panic("there's nothing to damage")
  tab = open_game()
  tab.store(:local, "bathtub-logbook", "{before}{damaged}{after}")
  tab.reload()
  tab.set_frame_rate(4)
  tab
}

// What the first screen says of a course's best, and how many ducks it has.
fn best_of(tab: BrowserTab, course: Course) -> (Text, Int) {
  choice = "[role=tab]:nth-child({Int(course) + 1})"
  tab.click(css(choice))
  (shown(tab, ".best"), tab.count(css("{choice} .won")))
}

test "a damaged best is ignored, and another course keeps its best and its duck" {
  set_time_limit(2m)
  (sound, damaged) = each(
    (`"cups":433`, `"cups":501`),
    (`"ticks":2802`, `"ticks":"soon"`),
    (`"changes":[0],`, ""),
    (`,"recording":{"kite_ticks":0,"changes":[0],"cups":500}`, ""),
  )
  tab = open_damaged(sound, damaged)
  expect best_of(tab, :morning) == ("Reach the far beach to win a duck.", 0)
  expect best_of(tab, :narrows) == ("Best 1,708. Score 1,800 for a second duck.", 1)
}

test "beside a damaged best, another outlasts the next save, and its tub still races" {
  set_time_limit(4m)
  tab = open_damaged(`"cups":433`, `"cups":501`)
  cross_without_steering(tab)
  tab.reload()
  expect best_of(tab, :morning) == ("Best 1,732. Score 1,900 for a second duck.", 1)
  expect best_of(tab, :narrows) == ("Best 1,708. Score 1,800 for a second duck.", 1)

  tab.set_frame_rate(4)
  tab.press("space")
  wait(20s)
  place = replayed(:narrows, Recording { changes: [0] }, ticks: 1200).tub.position
  expect spot_at(tab, :narrows, place.x, place.y) == :ghost
}

// What the page saved for holding through each leg of a tour. Browsers hold text like this, so it's
// spelled out, and doesn't follow the types.
const saved_legs: List<Text> = [
  `{"score":{"ticks":2802,"cups":433},"recording":{"kite_ticks":0,"changes":[0],"cups":500}}`,
  `{"score":{"ticks":2476,"cups":349},"recording":{"kite_ticks":0,"changes":[0],"cups":433}}`,
  `{"score":{"ticks":3093,"cups":294},"recording":{"kite_ticks":0,"changes":[0],"cups":349}}`,
  `{"score":{"ticks":2776,"cups":227},"recording":{"kite_ticks":0,"changes":[0],"cups":294}}`,
  `{"score":{"ticks":3258,"cups":227},"recording":{"kite_ticks":0,"changes":[0],"cups":227}}`,
]

test "bests and tours that an earlier version saved still open" {
  set_time_limit(2m)
  tab = open_game()
  tab.store(:local, "bathtub-logbook", two_bests)
  tab.store(:local, "bathtub-tour", `{"legs":[` + saved_legs[0] + `],"cups":420}`)
  finished = `{"tour":{"legs":[` + saved_legs.join(",") + `],"cups":227}}`
  tab.store(:local, "bathtub-best-tour", finished)
  tab.reload()
  expect standing(tab) == on_leg_2(420)
  expect shown(tab, ".best") == "Best 7,262. Score 8,400 for a second duck."
  expect best_of(tab, :morning) == ("Best 1,732. Score 1,900 for a second duck.", 1)
  expect best_of(tab, :narrows) == ("Best 1,708. Score 1,800 for a second duck.", 1)
}

test "muting outlasts a reload" {
  set_time_limit(2m)
  tab = open_game()
  tab.click("Mute")
  tab.reload()
  expect tab.is_visible("Unmute")
  tab.press("m")
  expect tab.is_visible("Mute")
}
