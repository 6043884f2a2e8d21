// The view from above and behind the tub, looking straight downwind.
import math { tau }
import vectors { vec2 }
import ../rules/bay { Vector }
import ./brush { Point, around }

const meters_behind_tub = 15.0

// Anything nearer than this is drawn as if it were this far away, which is well below the picture.
const nearest_depth = 3.0

pub type Camera {
  pub readonly place: Vector,
  // How far down the picture the horizon is, in pixels.
  pub readonly horizon: F64,
  // Pixels to a meter, at the tub.
  pub readonly zoom: F64,
  pub readonly picture_width: F64,
  altitude: F64,
}

pub fn Camera.following(tub: Vector, width: F64, height: F64) -> Camera {
  zoom = min(height / 16.0, width / 13.0)
  horizon = height * 0.31

  // An upright phone needs more room for the controls under the tub. As in the style sheet, a
  // square counts as upright.
  tub_row = height * (if width <= height { 0.63 } else { 0.77 })
  Camera {
    place: tub - vec2(0.0, meters_behind_tub),
    horizon,
    zoom,
    picture_width: width,
    altitude: (tub_row - horizon) / zoom,
  }
}

pub fn Camera.ahead_of_tub(self, place: Vector) -> F64 { place.y - @place.y - meters_behind_tub }

// Pixels to a meter, at this place.
pub fn Camera.scale_at(self, place: Vector) -> F64 {
  @zoom * meters_behind_tub / max(place.y - @place.y, nearest_depth)
}

// Where a point that's `up` meters above a place on the bay appears in the picture.
pub fn Camera.see(self, place: Vector, up: F64 = 0.0) -> Point {
  vec2(@picture_width / 2.0, @horizon) + vec2(place.x - @place.x, @altitude - up) * @scale_at(place)
}

pub fn Camera.see_circle(self, center: Vector, radius: F64, up: F64 = 0.0) -> List<Point> {
  corners = (radius * @scale_at(center) / 3.0).to_int_clamped(14, 72)
  List.filled_by(corners, i => @see(center + around(tau * F64(i) / F64(corners)) * radius, up: up))
}
