// What both pictures of the tub have in common.
import vectors { vec2 }
import ./brush { Brush, Point, curve }

pub const porcelain = "#ffffff"
pub const enamel = "#f0705f"
pub const bathwater = "#5ccfe6"
pub const brass = "#e3a92f"
pub const skin = "#e9a67c"
pub const shower_cap = "#8b6fd6"

// Draws a rubber duck that floats at `at`, and is about `size` long.
pub fn draw_duck(brush: Brush, at: Point, size: F64, turn: F64) {
  brush.placed(at, size, turn: turn, () => {
    brush.oval("#f07c22", 0.52, -0.58, 0.18, 0.08)
    brush.shape("#ffc93c", [vec2(-0.62, -0.55), vec2(-0.1, -0.3), vec2(-0.45, -0.05)])
    brush.oval("#ffc93c", 0.0, -0.18, 0.5, 0.3)
    brush.disc("#ffc93c", 0.2, -0.62, 0.27)
    brush.disc("#173753", 0.29, -0.68, 0.045)
  })
}

// Three wisps rise from around `at`, and thin out as the bath cools.
pub fn draw_steam(
  brush: Brush,
  at: Point,
  size: F64,
  warmth: F64,
  seconds: F64,
  color: Str = porcelain,
) {
  brush.placed(at, size, () => {
    for x in [-0.7, 0.0, 0.7] {
      age = (seconds * 0.4 + x / 2.1).floor_mod(1.0)
      (foot, rise, sway) = (vec2(x, -age), vec2(0.0, -0.2), vec2(0.16, 0.0))
      waist = foot + rise * 2.0
      wisp = curve(foot, foot + rise + sway, waist)
        + curve(waist, waist + rise - sway, waist + rise * 2.0)
      brush.faded(3.0 * age * (1.0 - age) * warmth, () => brush.line(color, 0.09, wisp))
    }
  })
}
