// Where to draw a tub and its kite. The rules move them in ticks, and this smooths that over
// frames.
import vectors { vec2 }
import ../rules/bay { Vector }
import ../rules/kite { Kite }
import ../rules/tub { tick_seconds }
import ../rules/voyage { Voyage }

pub data Pose {
  position: Vector = vec2(0.0, 0.0),
  // Radians to the right of downwind. A moored tub lies at an angle, which shows off its side.
  heading: F64 = 1.0,
  eights_flown: F64 = 0.0,
  // From 0 for a line that hangs loose to 1 for a straight one.
  tension: F64 = 0.0,
}

pub fn Pose.kite(self) -> Kite { Kite.after(@eights_flown) }
pub fn Pose.ahead(self) -> Vector { vec2(@heading.sin(), @heading.cos()) }

pub fn Pose.follow(edit self, voyage: Voyage, seconds: F64, since_tick: F64) {
  velocity = voyage.tub.velocity
  @position = voyage.tub.position + velocity * since_tick
  @eights_flown =
    voyage.eights_flown() + since_tick / tick_seconds / F64(voyage.bay.ticks_per_eight)
  if voyage.line == :taut {
    @heading = eased(@heading, @kite().radians(), seconds * 2.5)
    @tension = eased(@tension, 1.0, seconds * 40.0)
  } else {
    @tension = eased(@tension, 0.0, seconds * 9.0)
  }
}

fn eased(from: F64, to: F64, effort: F64) -> F64 { to + (from - to) * (-effort).exp() }
