// The wake, and the spilled water on its way to the sea. None of it affects the rules.
import ../rules/bath { End }
import ../rules/bay { Vector }
import ../rules/tub { tick_seconds }
import ../rules/voyage { Events, Voyage }
import ./brush { around, scatter }

pub const ripple_seconds = 1.5
pub const slop_seconds = 1.4
const gravity = 11.0

// Spills that are closer together than this belong to one wave.
const wave_gap_seconds = 0.1

pub data Ripple { place: Vector, size: F64, age: F64 = 0.0 }

// There's one drop for each cup.
pub data Drop { place: Vector, velocity: Vector, up: F64, rising: F64, radius: F64 }

// All that the latest wave has taken over the rim.
pub data Slop { end: End, cups: Int, age: F64 = 0.0 }

pub data Splashes { ripples: List<Ripple> = [], drops: List<Drop> = [], slop: Slop? = none }

// Follows one tick of a voyage. The tub's taps point along `ahead`.
pub fn Splashes.advance(edit self, voyage: Voyage, events: Events, ahead: Vector) {
  // The slop is at the end that spilled. It counts this tick's cups, and those of the same wave.
  spec so_far = if old @slop is some(slop) and slop.age + tick_seconds < wave_gap_seconds {
    slop.cups
  } else {
    0
  }

  claim if events.spill.head > 0 and events.spill.taps == 0 {
    @slop == Slop { end: :head, cups: so_far + events.spill.head }
  }

  claim if events.spill.taps > 0 and events.spill.head == 0 {
    @slop == Slop { end: :taps, cups: so_far + events.spill.taps }
  }

  // Nothing is shown that wasn't spilled.
  claim if events.spill.total() == 0 {
    @slop?.end == old @slop?.end and @slop?.cups == old @slop?.cups
  }

  @grow_older()
  place = voyage.tub.position
  if voyage.kite_ticks % 7 == 0 and voyage.tub.velocity.length() > 1.0 {
    @ripples.push(Ripple { place, size: 1.0 })
  }

  if events.bump > 0.0 { @ripples.push(Ripple { place, size: 2.4 }) }
  if events.spill.head > 0 { @pour(voyage, :head, events.spill.head, -ahead) }
  if events.spill.taps > 0 { @pour(voyage, :taps, events.spill.taps, ahead) }
}

fn Splashes.grow_older(edit self) {
  for edit ripple in @ripples { ripple.age += tick_seconds }
  for edit drop in @drops {
    drop.place += drop.velocity * tick_seconds
    drop.rising -= gravity * tick_seconds
    drop.up += drop.rising * tick_seconds
    if drop.up <= 0.0 { @ripples.push(Ripple { place: drop.place, size: 0.25 }) }
  }

  @ripples.retain(ripple => ripple.age < ripple_seconds)
  @drops.retain(drop => drop.up > 0.0)
  if edit @slop is some(slop) { slop.age += tick_seconds }
}

fn Splashes.pour(edit self, voyage: Voyage, end: End, cups: Int, outward: Vector) {
  so_far = if @slop is some(slop) and slop.age < wave_gap_seconds { slop.cups } else { 0 }
  @slop = Slop { end, cups: so_far + cups }
  for i in 0..cups {
    seed = F64(voyage.bath.spilled - i)
    stray = around(seed * 2.4) * scatter(seed)
    @drops.push(Drop {
      place: voyage.tub.position + outward * 1.7 + stray * 0.5,
      velocity: voyage.tub.velocity * 0.8 + outward * 1.6 + stray * 1.8,
      up: 1.0,
      rising: 1.5 + 3.5 * scatter(seed + 0.5),
      radius: 0.07 + 0.1 * scatter(seed + 0.2),
    })
  }
}
