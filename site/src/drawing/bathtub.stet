// The tub on the bay. It's built from stacked rings, so that it can turn and pitch.
import math { tau }
import vectors { vec2 }
import ../rules/bath { Bath, Cups, rim_height }
import ./bath_things { bathwater, brass, draw_duck, draw_steam, porcelain, shower_cap, skin }
import ./brush { Point, around, curve, scatter }
import ./pose { Pose }
import ./scene { Scene }

const half_length = 1.8
const half_beam = 1.2

// The rim is one meter above the sea.
pub data Bathtub { scene: read Scene, pose: Pose, bath: Bath }

// Where a point of the tub appears, given in meters toward the taps, to the right, and up.
fn Bathtub.see(self, along: F64, across: F64, up: F64) -> Point {
  ahead = @pose.ahead()
  pitch = 0.2 * F64(@bath.tilt) / F64(rim_height)
  bob = 0.05 * (@scene.seconds * 2.2).sin()
  place = @pose.position + ahead * along - ahead.perpendicular() * across
  @scene.camera.see(place, up: up + bob + along * pitch)
}

fn Bathtub.ring(self, size: F64, height_at: fn(F64) -> F64) -> List<Point> {
  List.filled_by(36, i => {
    // The power squares off an ellipse into the shape of a tub.
    edge = around(tau * F64(i) / 36.0).map(part => part.abs().pow(0.7).copysign(part)) * size
    @see(edge.x * half_length, edge.y * half_beam, height_at(edge.x * half_length))
  })
}

fn water_height(bath: Bath, along: F64) -> F64 {
  (F64(bath.level()) - F64(bath.tilt) * along / half_length) / F64(rim_height)
}

fn Bathtub.ball(self, color: Str, at: Point, radius: F64) {
  @scene.brush.disc(color, at.x, at.y, radius * @scale())
}

fn Bathtub.scale(self) -> F64 { @scene.camera.scale_at(@pose.position) }

fn Bathtub.hands(self) -> Point {
  @see(0.1 - 0.2 * @pose.tension, 0.0, 1.45 + 0.65 * @pose.tension)
}

// The line goes in front of the taps and behind the bather, so it's drawn partway through.
pub fn Bathtub.draw(self, warmth: F64, draw_line_from: fn(Point)) {
  @draw_hull()
  @draw_water()
  @draw_taps()
  @draw_floating_duck()
  draw_steam(@scene.brush, @see(0.3, 0.0, 1.4), @scale(), warmth, @scene.seconds)
  draw_line_from(@hands())
  @draw_limbs()
  @draw_bather()
}

pub fn Bathtub.draw_as_ghost(self, cups: Cups?) {
  brush = @scene.brush
  brush.faded(@scene.opacity_at(@pose.position), () => {
    for layer in 0..=6 {
      up = F64(layer) / 6.0
      brush.shape("{porcelain}22", @ring(girth(up), _ => up))
    }

    brush.shape("{porcelain}99", @ring(1.03, _ => 1.0))
    brush.shape("{bathwater}cc", @ring(0.85, _ => 1.0))
    (middle, size) = (@see(0.0, 0.0, 1.0), max(@scale() * 0.4, 11.0))
    brush.label("#173753", middle, size, "Best")
    if cups is some(left) {
      brush.label("#173753", middle + vec2(0.0, size), size, "{left} cups")
    }
  })
}

// How wide the hull is at this height, as a share of the rim's width.
fn girth(up: F64) -> F64 { 0.74 + 0.22 * up.sqrt() }

fn Bathtub.draw_hull(self) {
  brush = @scene.brush
  brush.shape("#ffffff38", @ring(1.2 + 0.05 * (@scene.seconds * 2.2).cos(), _ => -0.05))
  brush.shape("#ffffffaa", @ring(0.9, _ => 0.0))
  for (along, across) in [(1.1, -0.8), (1.1, 0.8), (-1.1, -0.8), (-1.1, 0.8)] {
    toe = @see(along * 1.1, across * 1.15, 0.0)
    brush.line(brass, 0.2 * @scale(), [@see(along * 0.9, across * 0.9, 0.4), toe])
    @ball(brass, toe, 0.15)
  }

  for layer in 0..12 {
    up = F64(layer) / 12.0
    brush.shape("hsl(7 80% {(52.0 + 16.0 * up).to_fixed(0)}%)", @ring(girth(up), _ => up))
  }

  brush.shape("#cfdde6", @ring(1.03, _ => 0.9))
  brush.shape(porcelain, @ring(1.03, _ => 1.0))
}

fn Bathtub.draw_water(self) {
  brush = @scene.brush
  opening = @ring(0.88, _ => 1.0)
  brush.shape("#d3e3ec", opening)
  brush.inside(opening, () => {
    brush.shape(bathwater, @ring(0.88, along => water_height(@bath, along)))
    for i in 0..14 {
      seed = F64(i)
      (along, across) = (scatter(seed) * 2.8 - 1.4, scatter(seed + 0.5) * 1.6 - 0.8)
      bubble = @see(along, across, water_height(@bath, along))
      @ball("#ffffffcc", bubble, 0.06 + 0.08 * scatter(seed + 0.2))
    }
  })
}

// The duck shows only in the tub's opening and above it, so the near side hides it in a low bath.
fn Bathtub.draw_floating_duck(self) {
  (opening, above) = (@ring(0.88, _ => 1.0), @ring(0.88, _ => 1.5))
  at = @see(0.95, 0.4, water_height(@bath, 0.95))
  @scene.brush.inside(
    opening + [opening[0]] + above + [above[0]],
    () => draw_duck(@scene.brush, at, @scale() * 0.6, 0.0),
  )
}

fn Bathtub.draw_taps(self) {
  spout = curve(@see(1.68, 0.0, 1.0), @see(1.7, 0.0, 2.1), @see(1.25, 0.0, 1.45))
  @scene.brush.line(brass, 0.12 * @scale(), spout)
  @ball("#e8402f", @see(1.62, -0.35, 1.12), 0.11)
  @ball("#2f7fd6", @see(1.62, 0.35, 1.12), 0.11)
}

// The bather leans back against a taut line.
fn Bathtub.seat(self) -> F64 { -0.85 - 0.25 * @pose.tension }

fn Bathtub.draw_limbs(self) {
  brush = @scene.brush
  for side in [-1.0, 1.0] {
    knee = @see(0.25, side * 0.3, 0.85)
    brush.oval("#ffffffaa", knee.x, knee.y + 0.1 * @scale(), 0.26 * @scale(), 0.12 * @scale())
    @ball("#dd966c", knee, 0.17)
  }

  for side in [-1.0, 1.0] {
    elbow = @see(-0.45, side * 0.68, 1.2 + 0.45 * @pose.tension)
    brush.line(skin, 0.2 * @scale(), [@see(@seat(), side * 0.42, 1.4), elbow, @hands()])
  }
}

fn Bathtub.draw_bather(self) {
  brush = @scene.brush
  @ball(skin, @see(@seat(), 0.0, 1.2), 0.46)
  for i in 0..7 {
    suds = @see(@seat(), 0.0, 1.0) + around(F64(i) * 0.52).times(vec2(0.5, 0.2)) * @scale()
    @ball(if i % 2 == 0 { porcelain } else { "#e6f6fb" }, suds, 0.16)
  }

  @ball(skin, @see(@seat() + 0.34, 0.0, 1.7), 0.1)
  brush.placed(@see(@seat() - 0.08, 0.0, 1.95), @scale(), () => {
    brush.disc("#f2b78f", 0.0, 0.0, 0.39)
    brush.oval(shower_cap, 0.0, -0.22, 0.47, 0.34)
    for i in -3..=3 {
      brush.disc("#b7a3f0", F64(i) * 0.14, 0.06 - F64(i * i) * 0.014, 0.09)
    }

    for (x, y) in [(-0.24, -0.28), (0.02, -0.42), (0.25, -0.26), (0.0, -0.17)] {
      brush.disc(porcelain, x, y, 0.05)
    }
  })
}
