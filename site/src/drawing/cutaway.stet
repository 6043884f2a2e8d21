// The tub from the side, cut open to show how close the water is to the rim. It's drawn on a grid
// of 300 by 160.
import math { pi }
import vectors { vec2 }
import ../rules/bath { Bath, rim_height }
import ../rules/score { warmth }
import ../rules/voyage { Voyage }
import ./bath_things {
  bathwater, brass, draw_duck, draw_steam, enamel, porcelain, shower_cap, skin,
}
import ./brush { Brush, Point, curve }
import ./frame { Frame }
import ./splashes { Slop }

const head_x = 44.0
const taps_x = 256.0
const rim_y = 62.0
const bottom_y = 142.0
const ink = "#173753"

pub fn draw_cutaway(brush: Brush, frame: Frame) {
  Frame { voyage, pose, splashes, seconds, .. } = frame
  bath = voyage.bath
  brush.placed(vec2(0.0, 0.0), brush.width / 300.0, () => {
    brush.shape("#e9f0f3", basin())
    draw_steam(brush, vec2(180.0, 56.0), 28.0, warmth(voyage.ticks), seconds, color: "#a9bfcc")
    draw_bather(brush, pose.tension, mood(voyage, splashes.slop))
    brush.inside(basin(), () => draw_water(brush, bath))
    draw_shell(brush)
    if splashes.slop is some(slop) { draw_slop(brush, slop) }

    slope = surface(bath, 0.8) - surface(bath, 0.7)

    // A big wave in a low bath leaves one end dry, and the duck aground.
    afloat = surface(bath, 0.75)
    draw_duck(brush, vec2(afloat.x, min(afloat.y, bottom_y - 7.0)), 26.0, slope.y.atan2(slope.x))
  })
}

fn basin() -> List<Point> {
  curve(vec2(head_x, rim_y), vec2(head_x, bottom_y), vec2(head_x + 50.0, bottom_y))
    + curve(vec2(taps_x - 50.0, bottom_y), vec2(taps_x, bottom_y), vec2(taps_x, rim_y))
}

// The top of the water, this share of the way from the head end to the taps.
fn surface(bath: Bath, share: F64) -> Point {
  height = (F64(bath.level()) + F64(bath.tilt) * (share * pi).cos()) / F64(rim_height)
  vec2(head_x + share * (taps_x - head_x), bottom_y - height * (bottom_y - rim_y))
}

fn draw_water(brush: Brush, bath: Bath) {
  top = List.filled_by(21, i => surface(bath, F64(i) / 20.0))
  brush.shape("{bathwater}b8", top + [vec2(taps_x, 300.0), vec2(head_x, 300.0)])
  brush.line("#1f9fc0", 2.0, top)
  for (i, radius) in [(3, 5.0), (4, 7.5), (5, 6.0), (6, 8.0), (7, 5.0), (12, 4.0)] {
    brush.disc(porcelain, top[i].x, top[i].y, radius)
  }
}

fn draw_shell(brush: Brush) {
  for (hip, toe) in [(88.0, 76.0), (212.0, 224.0)] {
    brush.line(brass, 8.0, curve(vec2(hip, bottom_y), vec2(hip, 154.0), vec2(toe, 154.0)))
  }

  brush.line(brass, 5.0, curve(vec2(257.0, rim_y), vec2(257.0, 22.0), vec2(238.0, 44.0)))
  brush.line(enamel, 7.0, basin())
  brush.line("{enamel}88", 1.0, [vec2(head_x, rim_y), vec2(taps_x, rim_y)])
  brush.line(enamel, 7.0, [vec2(head_x - 8.0, rim_y), vec2(head_x, rim_y)])
  brush.line(enamel, 7.0, [vec2(taps_x, rim_y), vec2(taps_x + 8.0, rim_y)])
}

// A stream pours over the rim, and falls away once the wave has passed.
fn draw_slop(brush: Brush, slop: Slop) {
  (lip, outward) = if slop.end == :head { (head_x, -1.0) } else { (taps_x, 1.0) }
  stream = curve(
    vec2(lip - 6.0 * outward, rim_y),
    vec2(lip + 26.0 * outward, 26.0),
    vec2(lip + 32.0 * outward, 152.0),
  )
  fallen = (slop.age * 30.0).to_int_clamped(0, stream.size)
  brush.line(bathwater, min(4.0 + F64(slop.cups) * 0.4, 14.0), stream[fallen..])
}

type Mood = content | alarmed | cold

fn mood(voyage: Voyage, latest: Slop?) -> Mood {
  if voyage.bath.spills_if_left_alone() or (latest is some(slop) and slop.age < 1.0) {
    return :alarmed
  }

  if warmth(voyage.ticks) == 0.0 { :cold } else { :content }
}

fn draw_bather(brush: Brush, tension: F64, feeling: Mood) {
  shoulder = vec2(92.0 - 9.0 * tension, 68.0)
  hands = vec2(136.0 - 10.0 * tension, 54.0 - 6.0 * tension)
  brush.line(ink, 1.2, curve(hands, vec2(215.0, 62.0 - 38.0 * tension), vec2(300.0, 2.0)))
  brush.line("#dd966c", 17.0, [vec2(112.0, 126.0), vec2(160.0, 92.0), vec2(196.0, 130.0)])
  brush.line(skin, 32.0, [shoulder + vec2(0.0, 4.0), vec2(108.0, 121.0)])
  brush.line("#dd966c", 10.0, [shoulder, shoulder + vec2(26.0, 2.0), hands])
  brush.placed(
    shoulder - vec2(0.0, 30.0),
    1.0,
    turn: -0.2 * tension,
    () => draw_face(brush, feeling),
  )
}

fn draw_face(brush: Brush, feeling: Mood) {
  brush.disc(if feeling == :cold { "#c3cde6" } else { "#f2b78f" }, 0.0, 0.0, 20.0)
  brush.oval(shower_cap, -2.0, -18.0, 23.0, 14.0)
  for i in -3..=3 { brush.disc("#b7a3f0", F64(i) * 6.6 - 1.0, -10.0, 4.2) }
  for (x, y) in [(-14.0, -21.0), (-2.0, -26.0), (10.0, -21.0)] { brush.disc(porcelain, x, y, 2.2) }

  brush.disc("#f0705f66", -6.0, 8.0, 4.0)
  for x in [0.0, 12.0] {
    if feeling == :content {
      brush.line(ink, 1.6, curve(vec2(x - 3.0, 0.0), vec2(x, 4.0), vec2(x + 3.0, 0.0)))
    } else {
      brush.disc(porcelain, x, 0.0, 4.2)
      brush.disc(ink, x + 0.5, 0.5, 2.0)
    }
  }

  match feeling {
    :content => brush.line(ink, 1.6, curve(vec2(1.0, 10.0), vec2(6.0, 16.0), vec2(11.0, 10.0)))
    :alarmed => brush.oval(ink, 6.0, 12.0, 3.2, 4.2)
    :cold => brush.line(ink, 1.6, curve(vec2(1.0, 13.0), vec2(6.0, 8.0), vec2(11.0, 13.0)))
  }
}
