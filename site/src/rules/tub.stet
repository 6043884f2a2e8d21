// How the tub moves over the bay, one tick at a time.
import vectors { vec2 }
import ./bay { Bay, Vector, half_width }
import ./kite { Kite, share_of_full }

pub const ticks_per_second = 60
pub const tick_seconds = 1.0 / F64(ticks_per_second)

// For bumping into things, the tub is a circle.
pub const tub_radius = 1.3

// In meters per second, per second.
const hardest_acceleration = 13.0
const speed_kept_each_tick = 0.978
const speed_kept_while_scraping = 0.95
const bounciness = 0.45

pub data Tub { position: Vector = vec2(0.0, 0.0), velocity: Vector = vec2(0.0, 0.0) }

// A vector of one meter that points at the kite.
pub fn toward(kite: Kite) -> Vector { vec2(kite.radians().sin(), kite.radians().cos()) }

pub fn Tub.towed_by(self, kite: Kite) -> Tub {
  gain = hardest_acceleration * share_of_full(kite.pull(:taut)) * tick_seconds
  Tub { ..self, velocity: @velocity + toward(kite) * gain }
}

// The impact is the speed at which the tub ran into something, or 0 if it didn't.
pub data Glide { tub: Tub, impact: F64 = 0.0 }

// Where the tub's own speed takes it, against the drag of the sea.
pub fn Tub.glide(self, bay: Bay) -> Glide {
  velocity = @velocity * speed_kept_each_tick
  var glide = Glide { tub: Tub { position: @position + velocity * tick_seconds, velocity } }
  for island in bay.islands {
    overlap = tub_radius - island.distance_to(glide.tub.position)
    if overlap > 0.0 {
      glide.bounce((glide.tub.position - island.center).normalize_or_zero(), overlap)
    }
  }

  across = glide.tub.position.x
  past_rope = across.abs() + tub_radius - half_width
  if past_rope > 0.0 { glide.bounce(vec2(-across.sign(), 0.0), past_rope) }

  glide
}

// The tub can't be towed upwind, so it has to be able to slide around whatever it hits. That's
// slow, or else scraping along a shore would be as good as steering.
fn Glide.bounce(edit self, outward: Vector, overlap: F64) {
  closing_speed = max(-@tub.velocity.dot(outward), 0.0)
  @tub.position += outward * overlap
  @tub.velocity += outward * (closing_speed * (1.0 + bounciness))
  @tub.velocity *= speed_kept_while_scraping
  @impact = max(@impact, closing_speed)
}
