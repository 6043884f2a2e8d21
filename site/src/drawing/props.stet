// The trees, rocks and buildings that stand on land, each drawn as a flat cutout.
import vectors { vec2 }
import ../rules/bay { Scenery, Vector }
import ./brush { Point, around, curve, scatter }
import ./scene { Scene }

pub const bunting_colors = ["#f2654f", "#ffc93c", "#3aa6d0", "#f58fb0"]

pub data Prop { kind: Scenery, place: Vector, up: F64, size: F64 }

pub fn draw_prop(scene: Scene, prop: Prop) {
  quirk = scatter(prop.place.x + prop.place.y)
  scene.stand(prop.place, prop.up, size: prop.size, () => match prop.kind {
    :palms => draw_palm(scene, quirk)
    :pines => draw_pine(scene)
    :huts => draw_hut(scene, quirk)
    :lighthouse => draw_lighthouse(scene)
    :rocks => draw_rock(scene, quirk)
  })
}

fn draw_palm(scene: Scene, quirk: F64) {
  Scene { brush, weather, seconds, .. } = scene
  crown = vec2(quirk * 1.6 - 0.8, -3.0)
  brush.oval("#00000018", crown.x, 0.1, 1.1, 0.25)
  brush.line("#8f6a4e", 0.24, curve(vec2(0.0, 0.0), vec2(0.0, -1.8), crown))
  var fronds = List<Point>()
  for angle in [-3.5, -2.85, -2.05, -1.1, -0.3, 0.35] {
    tip = crown + around(angle + 0.07 * (seconds * 2.0 + quirk * 9.0).sin()).times(vec2(1.6, 1.1))
    middle = crown.mix(tip, 0.5)
    fronds.extend(curve(crown, middle - vec2(0.0, 0.95), tip, steps: 6))
  }

  brush.shape(weather.leaves, fronds)
}

fn draw_pine(scene: Scene) {
  Scene { brush, weather, .. } = scene
  brush.oval("#00000018", 0.2, 0.05, 1.1, 0.25)
  brush.box("#6e5442", -0.13, -0.7, 0.26, 0.7)
  for (foot, reach) in [(-0.55, 1.1), (-1.35, 0.85), (-2.1, 0.6)] {
    top = vec2(0.0, foot - 1.4)
    brush.shape(weather.leaves, [vec2(-reach, foot), top, vec2(reach, foot)])
    brush.shape("#ffffff1c", [vec2(-reach, foot), top, vec2(0.0, foot)])
  }
}

fn draw_hut(scene: Scene, quirk: F64) {
  Scene { brush, weather, .. } = scene
  paint = bunting_colors[(quirk * 4.0).to_int_clamped(0, 3)]
  roof = [vec2(-1.15, -1.5), vec2(0.0, -2.4), vec2(1.15, -1.5)]
  brush.oval("#00000018", 0.2, 0.05, 1.5, 0.25)
  brush.box(weather.whitewash, -1.0, -1.55, 2.0, 1.55)
  for x in [-1.0, -0.2, 0.6] { brush.box(paint, x, -1.5, 0.4, 1.5) }

  brush.shape(weather.whitewash, roof)
  brush.line(paint, 0.22, roof)
  brush.box(weather.windows, -0.32, -1.15, 0.64, 1.15)
  brush.disc(weather.windows, 0.0, -1.82, 0.16)
}

fn draw_lighthouse(scene: Scene) {
  Scene { brush, weather, seconds, .. } = scene
  for band in 0..5 {
    (foot, reach) = (-F64(band), 0.95 - 0.08 * F64(band))
    left = [vec2(-reach, foot), vec2(0.08 - reach, foot - 1.0)]
    right = [vec2(reach - 0.08, foot - 1.0), vec2(reach, foot)]
    brush.shape(if band % 2 == 0 { weather.whitewash } else { "#e2503f" }, left[..] + right)
  }

  brush.box("#ffe9a0", -0.4, -5.8, 0.8, 0.8)
  brush.box("#2c3e57", -0.75, -5.15, 1.5, 0.2)
  brush.shape("#e2503f", [vec2(-0.65, -5.8), vec2(0.0, -6.5), vec2(0.65, -5.8)])
  if weather.sky != :fair {
    brush.glow("#ffe9a0", 0.0, -5.4, 4.0 + 1.5 * (seconds * 1.5).sin())
  }
}

fn draw_rock(scene: Scene, quirk: F64) {
  Scene { brush, weather, .. } = scene
  peak = vec2(quirk * 0.8 - 0.4, -1.3 - quirk)
  lit = [vec2(0.1, 0.25), vec2(-1.3, 0.0), vec2(-0.9, -1.0), peak]
  brush.shape(weather.stone, lit + [vec2(0.9, -1.1), vec2(1.3, 0.0)])
  brush.shape("#ffffff30", lit)
}
