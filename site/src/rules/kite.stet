// The kite flies figure eights by itself. Nothing that the player does changes its path.
import math { tau }

pub const widest_bearing = 700
pub const full_strength = 1_000_000

// Tenths of a degree to the right of straight downwind.
pub type Bearing = Int where -widest_bearing <= it <= widest_bearing

// Millionths of the hardest pull that the wind can give.
pub type Strength = Int where 0 <= it <= full_strength

pub type Line = slack | taut

// The lift runs from -1 at the bottom of a loop to 1 at its top.
pub data Kite { bearing: Bearing, lift: F64 }

// Where the kite is once it has flown this many figure eights. It dives through the middle and
// climbs at each side, as a real one does.
pub fn Kite.after(eights: F64) -> Kite {
  angle = eights.floor_mod(1.0) * tau
  bearing = (angle.sin() * F64(widest_bearing)).round()
  Kite {
    bearing: bearing.to_int_clamped(-widest_bearing, widest_bearing),
    lift: -(2.0 * angle).sin(),
  }
}

pub fn Kite.radians(self) -> F64 { (F64(@bearing) / 10.0).to_radians() }

pub fn Kite.pull(self, line: Line) -> Strength {
  // A slack line never pulls, and a taut one always does.
  claim (result == 0) == (line == :slack)
  claim (result == full_strength) == (line == :taut and @bearing == 0)

  match line {
    :slack => 0
    :taut => full_strength - @bearing * @bearing
  }
}

pub proof fn pulls_harder_nearer_downwind(nearer: Kite, wider: Kite) {
  claim if nearer.bearing.abs() < wider.bearing.abs() { nearer.pull(:taut) > wider.pull(:taut) }
}

// A strength as a number from 0 to 1.
pub fn share_of_full(strength: Strength) -> F64 { F64(strength) / F64(full_strength) }
