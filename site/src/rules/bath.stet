// The bathwater, which rocks from end to end of the tub like a seesaw. It's counted in whole cups,
// so that none can be lost to rounding. Heights are micrometers above the bottom of the tub.
import ./kite { Strength }

pub const starting_cups = 500
pub const rim_height = 500_000
const depth_per_cup = 760

// A cup that leaves from the high end also flattens the surface, by three times its own depth.
const tilt_per_cup = 3 * depth_per_cup
const most_cups_per_tick = 4

// These make the water rock back and forth in 1.4 seconds, and halve its swing in about six.
const spring_divisor = 179
const damping_divisor = 270

// With this, the hardest tug brings a still bath to just under the rim.
const strength_per_flow = 125

const steepest_tilt = 360_000
pub const fastest_flow = 27_000

pub type Cups = Int where 0 <= it <= starting_cups
pub type Tilt = Int where -steepest_tilt <= it <= steepest_tilt
pub type Flow = Int where -fastest_flow <= it <= fastest_flow

// The taps are at the front of the tub, and the bather's head is at the back.
pub type End = head | taps

pub type Bath {
  pub readonly remaining: Cups = starting_cups,
  pub readonly spilled: Cups = 0,
  // How far the water at the head end stands above its level.
  pub readonly tilt: Tilt = 0,
  // How much the tilt grows in a tick.
  pub readonly flow: Flow = 0,
}
  claim @spilled + @remaining == starting_cups

// Still water. Whatever it lacks of a full bath counts as spilled already.
pub fn Bath.new(cups: Cups = starting_cups) -> Bath {
  claim result.remaining == cups

  Bath { remaining: cups, spilled: starting_cups - cups }
}

// The height that the water would settle at.
pub fn Bath.level(self) -> Int { @remaining * depth_per_cup }

pub fn Bath.height_at(self, end: End) -> Int {
  // Only the end that the water is piled against can reach the rim.
  claim if result >= rim_height { @tilt != 0 and (end == :head) == (@tilt > 0) }

  match end {
    :head => @level() + @tilt
    :taps => @level() - @tilt
  }
}

// The cups that went over each end.
pub data Spill { head: Cups = 0, taps: Cups = 0 }

pub fn Spill.total(self) -> Int { @head + @taps }

// Throws the water toward the head end, or toward the taps if the push is negative.
pub fn Bath.jolt(edit self, push: Flow) {
  claim identical(self, Bath { ..old self, flow: @flow })

  // A push adds to the water's own motion, which is why its timing matters.
  claim if (old @flow + push).abs() <= fastest_flow { @flow == old @flow + push }

  @flow = (@flow + push).clamp(-fastest_flow, fastest_flow)
}

// The line snaps tight, so the tub jumps ahead and leaves its water behind.
pub fn Bath.tug(edit self, strength: Strength) { @jolt(strength / strength_per_flow) }

// Lets the water move for one tick.
pub fn Bath.rock(edit self) {
  claim @remaining == old @remaining

  swung = (@flow - @tilt / spring_divisor) * (damping_divisor - 1) / damping_divisor
  @flow = swung.clamp(-fastest_flow, fastest_flow)
  @tilt = (@tilt + @flow).clamp(-steepest_tilt, steepest_tilt)
}

// Calms the water for one tick, as the bather does on reaching the beach.
pub fn Bath.steady(edit self) {
  @flow = 0
  @tilt = @tilt * 7 / 8
}

// Lets the water that's above the rim pour out for one tick. No other code takes water out.
pub fn Bath.overflow(edit self) -> Spill {
  claim (result.head > 0) == (old @height_at(:head) > rim_height)
  claim (result.taps > 0) == (old @height_at(:taps) > rim_height)
  claim @remaining == old @remaining - result.total()

  // Each cup lowers the end that it leaves from, and the water goes on moving as it was.
  claim @tilt == old @tilt - (result.head - result.taps) * tilt_per_cup and @flow == old @flow

  // Every cup that goes, even the last, had some of its water above the rim.
  claim if result.head > 0 { @is_brimming_at(:head) }
  claim if result.taps > 0 { @is_brimming_at(:taps) }

  // A bather who keeps the water flat loses none of it.
  claim if old @tilt == 0 { identical(self, old self) }

  excess = @crest() - rim_height
  if excess <= 0 { return Spill {} }

  cups = min(excess.ceil_div(depth_per_cup + tilt_per_cup), most_cups_per_tick)
  @remaining -= cups
  @spilled += cups
  if @tilt > 0 {
    @tilt -= cups * tilt_per_cup
    Spill { head: cups }
  } else {
    @tilt += cups * tilt_per_cup
    Spill { taps: cups }
  }
}

// The height of the water at its higher end.
pub fn Bath.crest(self) -> Int { max(@height_at(:head), @height_at(:taps)) }

// Whether one more cup at this end would stand above the rim.
pub spec fn Bath.is_brimming_at(self, end: End) -> Bool {
  @height_at(end) + depth_per_cup + tilt_per_cup > rim_height
}

pub spec fn Bath.is_still(self) -> Bool { @tilt == 0 and @flow == 0 }

// A claim can't call a method that edits, so these three give the bath that each one would leave.
pub fn Bath.jolted(self, push: Flow) -> Bath {
  var bath = self
  bath.jolt(push)
  bath
}

pub fn Bath.tugged(self, strength: Strength) -> Bath {
  var bath = self
  bath.tug(strength)
  bath
}

pub fn Bath.rocked(self) -> Bath {
  var bath = self
  bath.rock()
  bath
}

pub const ticks_per_rock = 84

// Whether the water would rise above the rim if it were left to rock for this many ticks.
pub spec fn Bath.tops_rim_within(self, ticks: Int) -> Bool {
  ticks > 0 and (@rocked().crest() > rim_height or @rocked().tops_rim_within(ticks - 1))
}

// Whether any water would go overboard in the swing that follows a tug of this strength. Later
// swings are smaller.
pub fn Bath.spills_if_tugged(self, strength: Strength) -> Bool {
  claim result == @tugged(strength).tops_rim_within(ticks_per_rock)

  var trial = copy self
  trial.tug(strength)
  for tick in 0..ticks_per_rock {
    invariant trial.tops_rim_within(ticks_per_rock - tick)
      == @tugged(strength).tops_rim_within(ticks_per_rock)

    trial.rock()
    if trial.crest() > rim_height { return true }
  }

  false
}

pub fn Bath.spills_if_left_alone(self) -> Bool { @spills_if_tugged(0) }
