// The whole bay from above, stretched to fill its canvas.
import vectors { vec2 }
import ../rules/bay { Bay, Vector, half_width }
import ./bath_things { enamel, porcelain }
import ./brush { Brush, Point }
import ./frame { Frame }
import ./weather { weather_on }

// Pixels behind the start, and beyond the finish. A very short chart still has room for the bay.
fn margin(height: F64) -> F64 { min(10.0, height / 4.0) }

pub fn draw_chart(brush: Brush, frame: Frame) {
  (bay, weather) = (frame.voyage.bay, weather_on(frame.course))
  brush.box(weather.near_sea, 0.0, 0.0, brush.width, brush.height)
  brush.box(weather.sand, 0.0, 0.0, brush.width, margin(brush.height))
  for island in bay.islands {
    at = plot(brush, bay, island.center)
    size = pixels_per_meter(brush.width, brush.height, bay) * island.radius
    middle = if island.scenery == :rocks { weather.stone } else { weather.grass }
    brush.oval(weather.sand, at.x, at.y, size.x, size.y)
    brush.oval(middle, at.x, at.y, size.x * 0.75, size.y * 0.75)
  }

  if frame.ghost is some(ghost) {
    spot = plot(brush, bay, ghost.pose.position)
    brush.disc("{porcelain}aa", spot.x, spot.y, 3.5)
  }

  tub = plot(brush, bay, frame.pose.position)
  brush.disc(porcelain, tub.x, tub.y, 5.0)
  brush.disc(enamel, tub.x, tub.y, 3.3)
}

fn pixels_per_meter(width: F64, height: F64, bay: Bay) -> Point {
  vec2(width / (2.0 * half_width), (height - 2.0 * margin(height)) / bay.length)
}

fn plot(brush: Brush, bay: Bay, place: Vector) -> Point {
  offset = place.times(pixels_per_meter(brush.width, brush.height, bay))
  vec2(brush.width / 2.0 + offset.x, brush.height - margin(brush.height) - offset.y)
}
