// The main picture, painted from the back to the front.
import ../rules/bath { Bath }
import ../rules/score { warmth }
import ./bathtub { Bathtub }
import ./brush { Brush }
import ./camera { Camera }
import ./frame { Frame }
import ./land { draw_land, draw_shallows }
import ./rigging { draw_aim, draw_kite, draw_line }
import ./scene { Scene }
import ./sea { draw_ropes, draw_sea }
import ./sky { draw_rain, draw_sky }
import ./spray { draw_spray, draw_wake }
import ./weather { weather_on }

pub fn draw_picture(brush: Brush, frame: Frame) {
  Frame { course, voyage, cue, pose, splashes, seconds, .. } = frame
  camera = Camera.following(pose.position, brush.width, brush.height)
  scene = Scene { brush, camera, weather: weather_on(course), seconds }
  draw_sky(scene)
  draw_sea(scene)
  draw_shallows(scene, voyage.bay)
  draw_wake(scene, splashes)
  draw_ropes(scene, voyage.bay)
  draw_land(scene, voyage.bay)
  if frame.ghost is some(ghost) {
    Bathtub { scene, pose: ghost.pose, bath: Bath() }.draw_as_ghost(ghost.cups())
  }

  if voyage.stage != :arrived { draw_aim(scene, pose, cue) }

  tub = Bathtub { scene, pose, bath: voyage.bath }
  tub.draw(warmth(voyage.ticks), hands => draw_line(scene, pose, hands))
  draw_kite(scene, pose)
  draw_spray(scene, splashes, pose.position)
  if scene.weather.sky == :rainy { draw_rain(scene) }
}
