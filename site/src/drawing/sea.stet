import browser
import vectors { vec2 }
import ../rules/bay { Bay, half_width }
import ./brush { scatter }
import ./scene { Scene }

const wave_spacing = 4.0
const buoy_spacing = 4.0

pub fn draw_sea(scene: Scene) {
  Scene { brush, camera, weather, .. } = scene
  brush.wash(weather.far_sea, weather.near_sea, camera.horizon, brush.height)
  draw_glitter(scene)
  nearest_row = (camera.place.y / wave_spacing).floor() + 2.0
  for i in 0..12 {
    brush.faded(0.42 - F64(i) * 0.033, () => draw_waves(scene, nearest_row + F64(i)))
  }
}

// Each wave keeps its own place on the bay, which is what shows how fast the tub is going.
fn draw_waves(scene: Scene, row: F64) {
  Scene { brush, camera, seconds, .. } = scene
  scale = camera.scale_at(vec2(0.0, row * wave_spacing))
  reach = (brush.width / 2.0 / scale / wave_spacing).to_int_clamped(0, 20) + 2
  brush.pen.begin_path()
  for i in -reach..=reach {
    column = (camera.place.x / wave_spacing).floor() + F64(i)
    seed = row * 7.3 + column * 1.7
    place = vec2(column + scatter(seed), row + scatter(seed + 0.5)) * wave_spacing
    swell = 0.42 + 0.22 * (seconds * 1.4 + seed * 5.0).sin()
    (at, size) = (camera.see(place), swell * camera.scale_at(place))
    brush.pen.move_to(at.x - size, at.y)
    brush.pen.quadratic_curve_to(at.x - size * 0.3, at.y, at.x, at.y - size * 0.28)
    brush.pen.quadratic_curve_to(at.x + size * 0.3, at.y, at.x + size, at.y)
  }

  brush.pen.stroke_style = "#ffffff"
  brush.pen.line_width = max(scale * 0.055, 1.0)
  brush.pen.stroke()
}

fn draw_glitter(scene: Scene) {
  Scene { brush, camera, weather, seconds } = scene
  for i in 0..26 {
    down = F64(i) / 26.0
    sway = (seconds * 0.8 + F64(i) * 2.4).sin() * (0.3 + down)
    x = brush.width * weather.sun_place.0 + sway * camera.zoom * 0.7
    y = camera.horizon + (0.08 + down * 3.0) * camera.zoom
    length = (0.2 + 0.5 * scatter(F64(i))) * camera.zoom
    brush.faded(0.55 * (1.0 - down), () => brush.oval(weather.sun, x, y, length, 1.5))
  }
}

pub fn draw_ropes(scene: Scene, bay: Bay) {
  Scene { brush, camera, weather, seconds } = scene
  first = (camera.place.y / buoy_spacing).to_int_clamped() + 1
  last = (bay.length / buoy_spacing).to_int_clamped()
  for x in [-half_width, half_width] {
    ends = [camera.see(vec2(x, camera.place.y)), camera.see(vec2(x, bay.length))]
    brush.line("#ffffff66", 1.5, ends)
    for i in reverse first..=last {
      place = vec2(x, F64(i) * buoy_spacing)
      at = camera.see(place, up: 0.1 + 0.06 * (seconds * 2.0 + F64(i)).sin())
      size = camera.scale_at(place) * 0.3
      brush.oval(
        if i % 2 == 0 { "#f2654f" } else { weather.whitewash },
        at.x,
        at.y,
        size,
        size * 0.8,
      )
    }
  }
}
