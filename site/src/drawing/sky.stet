import browser
import math
import vectors { vec2 }
import ./brush { scatter }
import ./scene { Scene }

pub fn draw_sky(scene: Scene) {
  Scene { brush, camera, weather, .. } = scene
  brush.wash(weather.zenith, weather.haze, 0.0, camera.horizon + 1.0)
  if weather.sky == :starry { draw_stars(scene) }

  (x, y) = (brush.width * weather.sun_place.0, camera.horizon * weather.sun_place.1)
  brush.glow(weather.sun, x, y, camera.zoom * 3.6)
  brush.disc(weather.sun, x, y, camera.zoom * 0.6)
  for i in 0..(if weather.sky == :rainy { 16 } else { 6 }) { draw_cloud(scene, F64(i)) }

  brush.faded(0.5, () => draw_hills(scene, 0.95, 2.0))
  draw_hills(scene, 0.5, 5.0)
}

fn draw_stars(scene: Scene) {
  Scene { brush, camera, seconds, .. } = scene
  for i in 0..90 {
    seed = F64(i)
    (x, y) = (scatter(seed) * brush.width, scatter(seed + 0.3) * camera.horizon)
    twinkle = 0.6 + 0.35 * (seconds * 1.5 + seed).sin()
    brush.faded(twinkle, () => brush.disc("#ffffff", x, y, 0.5 + scatter(seed + 0.6)))
  }
}

fn draw_cloud(scene: Scene, seed: F64) {
  Scene { brush, camera, weather, seconds } = scene
  nearness = scatter(seed + 0.5)
  across = (seed * 0.382 + seconds * 0.003 * (1.0 + nearness)).floor_mod(1.0) * 1.6 - 0.3
  at = vec2(across * brush.width, camera.horizon * (0.8 - 0.5 * nearness))
  brush.placed(at, camera.zoom * (0.4 + 0.6 * nearness), () => {
    // The puffs are one path, so that they don't show through each other.
    brush.pen.begin_path()
    for (x, radius) in [(-1.5, 0.45), (-0.7, 0.8), (0.35, 1.05), (1.4, 0.55)] {
      brush.pen.arc(x, 0, radius, math.pi, 0)
    }

    brush.pen.fill_style = "{weather.cloud}b0"
    brush.pen.fill()
  })
}

fn draw_hills(scene: Scene, tallest: F64, seed: F64) {
  Scene { brush, camera, weather, .. } = scene
  var outline = List.filled_by(65, i => {
    x = brush.width * F64(i) / 64.0
    along = (x - brush.width / 2.0) / camera.zoom + camera.place.x * 0.02
    swell = 0.55 + 0.3 * (along * 0.45 + seed).sin() + 0.15 * (along * 1.1 + seed * 2.0).sin()
    vec2(x, camera.horizon - swell * tallest * camera.zoom)
  })

  outline.extend([vec2(brush.width, camera.horizon + 1.0), vec2(0.0, camera.horizon + 1.0)])
  brush.shape(weather.hills, outline)
}

pub fn draw_rain(scene: Scene) {
  Scene { brush, seconds, .. } = scene
  for i in 0..90 {
    seed = F64(i)
    fallen = (scatter(seed) + seconds * (1.1 + scatter(seed + 0.2))).floor_mod(1.0)
    top = vec2(scatter(seed + 0.4) * brush.width + fallen * 90.0 - 45.0, fallen * brush.height)
    brush.line("#e8f4ff55", 1.2, [top, top + vec2(2.5, 22.0)])
  }
}
