// How the tub moves over the bay, one tick at a time.
import vectors { vec2 }
import ./bay { Bay, Vector, half_width }
import ./kite { Bearing, Kite, share_of_full, widest_bearing }

pub const ticks_per_second = 60
pub const tick_seconds = 1.0 / F64(ticks_per_second)

// For bumping into things, the tub is a circle.
pub const tub_radius = 1.3

// In meters per second, per second.
const hardest_acceleration = 13.0
const speed_kept_each_tick = 0.978
const speed_kept_while_scraping = 0.95
const bounciness = 0.45

pub data Tub { position: Vector = vec2(0.0, 0.0), velocity: Vector = vec2(0.0, 0.0) }

// A vector of one meter that points at the kite.
pub fn toward(kite: Kite) -> Vector { vec2(kite.radians().sin(), kite.radians().cos()) }

// The velocity that the tub gains in one tick on a taut line.
pub fn gain_at(bearing: Bearing) -> Vector {
  kite = Kite { bearing, lift: 0.0 }
  toward(kite) * (hardest_acceleration * share_of_full(kite.pull(:taut)) * tick_seconds)
}

pub fn Tub.towed_by(self, kite: Kite) -> Tub {
  claim identical(result, Tub { ..self, velocity: @velocity + gain_at(kite.bearing) })

  Tub { ..self, velocity: @velocity + gain_at(kite.bearing) }
}

// The impact is the speed at which the tub ran into something, or 0 if it didn't.
pub data Glide { tub: Tub, impact: F64 = 0.0 }

// Whether a tub at this place would touch no island and no rope.
pub spec fn is_open_water(bay: Bay, place: Vector) -> Bool {
  place.x.abs() + tub_radius - half_width <= 0.0
    and every island in bay.islands { tub_radius - island.distance_to(place) <= 0.0 }
}

// Where the tub's own speed takes it, against the drag of the sea.
pub fn Tub.glide(self, bay: Bay) -> Glide {
  // In open water it feels nothing but the drag.
  spec slowed = @velocity * speed_kept_each_tick
  spec drifted = Tub { position: @position + slowed * tick_seconds, velocity: slowed }
  spec is_clear = is_open_water(bay, drifted.position)
  claim if is_clear { identical(result, Glide { tub: drifted }) }

  // So it gains no speed, either across the bay or along it. No tub comes near these limits.
  claim if is_clear and @velocity.x.abs() <= 1000.0 and @velocity.y.abs() <= 1000.0 {
    result.tub.velocity.x.abs() <= @velocity.x.abs()
      and result.tub.velocity.y.abs() <= @velocity.y.abs()
  }

  velocity = @velocity * speed_kept_each_tick
  var glide = Glide { tub: Tub { position: @position + velocity * tick_seconds, velocity } }
  for island in bay.islands {
    invariant if is_clear { identical(glide, Glide { tub: drifted }) }

    overlap = tub_radius - island.distance_to(glide.tub.position)
    if overlap > 0.0 {
      glide.bounce((glide.tub.position - island.center).normalize_or_zero(), overlap)
    }
  }

  across = glide.tub.position.x
  past_rope = across.abs() + tub_radius - half_width
  if past_rope > 0.0 { glide.bounce(vec2(-across.sign(), 0.0), past_rope) }

  glide
}

// The tub can't be towed upwind, so it has to be able to slide around whatever it hits. That's
// slow, or else scraping along a shore would be as good as steering.
fn Glide.bounce(edit self, outward: Vector, overlap: F64) {
  closing_speed = max(-@tub.velocity.dot(outward), 0.0)
  @tub.position += outward * overlap
  @tub.velocity += outward * (closing_speed * (1.0 + bounciness))
  @tub.velocity *= speed_kept_while_scraping
  @impact = max(@impact, closing_speed)
}

// Whether the gain points at the kite, to a millionth of a degree.
pub fn is_aimed_at_kite(bearing: Bearing) -> Bool {
  gain = gain_at(bearing)
  gain.x.atan2(gain.y).to_degrees().is_near(F64(bearing) / 10.0, 0.000001)
}

pub proof fn gains_more_speed_nearer_downwind(nearer: Bearing, wider: Bearing) {
  require nearer.abs() < wider.abs()
  claim gain_at(nearer).length() > gain_at(wider).length()
  decreases wider.abs()

  prove is_every_gain_right and check_every_gain()
  prove is_gain_right(nearer) and is_gain_right(wider)

  if nearer.abs() < wider.abs() - 1 { gains_more_speed_nearer_downwind(nearer, wider.abs() - 1) }
}

pub proof fn gains_speed_toward_the_kite(bearing: Bearing) {
  claim gain_at(bearing).length() > 0.0 and is_aimed_at_kite(bearing)

  prove is_every_gain_right and check_every_gain()
}

// The prover can't follow a sine, so for those two proofs the build tries all 1,401 bearings.
const is_every_gain_right: Bool = check_every_gain()

fn check_every_gain() -> Bool {
  claim result == every bearing in -widest_bearing..=widest_bearing { is_gain_right(bearing) }

  for bearing in -widest_bearing..=widest_bearing {
    if not is_gain_right(bearing) { return false }
  }

  true
}

fn is_gain_right(bearing: Bearing) -> Bool {
  speed = gain_at(bearing).length()
  is_aimed_at_kite(bearing)
    and speed > 0.0
    and speed == gain_at(bearing.abs()).length()
    and (bearing == 0 or speed < gain_at(bearing.abs() - 1).length())
}
