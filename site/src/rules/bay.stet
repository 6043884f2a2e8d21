// The shape of the water to be crossed.
import vectors { Vec2 }

// A place or a velocity, in meters. The wind blows along y, and x runs to the right.
pub type Vector = Vec2<F64>

// A rope of buoys runs down each side of the bay, this far from its middle.
pub const half_width = 17.0

// What stands on an island, which is only for show.
pub type Scenery = palms | pines | huts | lighthouse | rocks

pub data Island { center: Vector, radius: F64, scenery: Scenery }

// A crossing starts at (0, 0), and ends anywhere on the line that's `length` meters downwind.
pub data Bay { length: F64, ticks_per_eight: Int where it > 0, islands: List<Island> }

// How far a place is from the island's shore. It's negative on the island.
pub fn Island.distance_to(self, place: Vector) -> F64 { (place - @center).length() - @radius }
