// A crossing is scored on the bath that's left, and on how long it has left to stay warm.
import json { Json }
import ./bath { Cups }
import ./tub { ticks_per_second }

pub const points_per_cup = 2
pub const points_per_second = 20
pub const warm_seconds = 90

pub type Ticks = Int where it >= 0

pub data Score { ticks: Ticks, cups: Cups }
pub Score is Json

// Time counts in whole tenths of a second, so the points can be worked out from the clock.
fn tenths(ticks: Ticks) -> Int { ticks / (ticks_per_second / 10) }

pub fn clock_text(ticks: Ticks) -> Text { "{tenths(ticks) / 10}.{tenths(ticks) % 10} s" }

// From 1 for a fresh bath to 0 for a cold one.
pub fn warmth(ticks: Ticks) -> F64 {
  max(1.0 - F64(ticks) / F64(warm_seconds * ticks_per_second), 0.0)
}

pub fn Score.bath_points(self) -> Int { @cups * points_per_cup }

pub fn Score.time_points(self) -> Int {
  max(warm_seconds * 10 - tenths(@ticks), 0) * points_per_second / 10
}

pub fn Score.points(self) -> Int {
  // It's 2 points for each cup, and 2 for each tenth of a second under 90. A tenth is 6 ticks.
  claim result == 2 * @cups + 2 * max(900 - @ticks / 6, 0)

  @bath_points() + @time_points()
}

pub proof fn doing_better_never_scores_less(better: Score, worse: Score) {
  require better.ticks <= worse.ticks and better.cups >= worse.cups
  claim better.points() >= worse.points() >= 0
  claim if better.cups > worse.cups { better.points() > worse.points() }
}
