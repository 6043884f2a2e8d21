import ../rules/bay { Vector }
import ./brush { Brush }
import ./camera { Camera }
import ./weather { Weather }

// What every part of the main picture is drawn with. The seconds drive the waves, the clouds and
// whatever else moves only for show.
pub data Scene { brush: Brush, camera: Camera, weather: Weather, seconds: F64 }

// Things fade once the tub has passed them, or they'd hide it.
pub fn Scene.opacity_at(self, place: Vector) -> F64 { 1.0 + @camera.ahead_of_tub(place) / 4.0 }

// Draws a flat cutout that stands at a place on the bay. It's measured in meters, with its foot at
// the origin, and y is negative above that.
pub fn Scene.stand(self, place: Vector, up: F64, draw: fn(), size: F64 = 1.0) {
  (at, scale) = (@camera.see(place, up: up), @camera.scale_at(place) * size)
  @brush.faded(@opacity_at(place), () => @brush.placed(at, scale, draw))
}
