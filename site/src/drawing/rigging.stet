// The kite, its line, and the arrows on the water that show which way it would pull.
import math { pi }
import vectors { vec2 }
import ../rules/bay { Vector }
import ../rules/kite { Kite, share_of_full }
import ../rules/tub { toward }
import ../rules/voyage { Cue }
import ./brush { Point, curve }
import ./camera { Camera }
import ./pose { Pose }
import ./props { bunting_colors }
import ./scene { Scene }

// The place on the bay that's under the kite. A narrow picture gets a shorter line, to fit.
fn under_kite(camera: Camera, pose: Pose, kite: Kite) -> Vector {
  pose.position + toward(kite) * min(12.0, 0.48 * camera.picture_width / camera.zoom)
}

// Where the kite was in the picture, this share of a figure eight ago.
pub fn kite_point(camera: Camera, pose: Pose, ago: F64) -> Point {
  kite = Kite.after(pose.eights_flown - ago)
  x = camera.see(under_kite(camera, pose, kite)).x
  vec2(x, camera.horizon - camera.zoom * (1.7 + 0.85 * kite.lift))
}

pub fn draw_line(scene: Scene, pose: Pose, hands: Point) {
  kite = kite_point(scene.camera, pose, 0.0)
  droop = vec2(1.1 * (scene.seconds * 1.7).sin(), 3.6) * scene.camera.zoom * (1.0 - pose.tension)
  string = curve(hands, hands.mix(kite, 0.5) + droop, kite)
  scene.brush.faded(pose.tension, () => scene.brush.line("#ffc93c88", 5.0, string))
  scene.brush.faded(
    0.7 + pose.tension,
    () => scene.brush.line("#ffffff", 1.3 + pose.tension, string),
  )
}

pub fn draw_kite(scene: Scene, pose: Pose) {
  Scene { brush, camera, .. } = scene
  path = List.filled_by(73, i => kite_point(camera, pose, pose.eights_flown - F64(i) / 72.0))
  brush.dotted_line(if scene.weather.sky == :fair { "#17375338" } else { "#ffffff55" }, 3.0, path)

  draw_tail(scene, pose)
  at = kite_point(camera, pose, 0.0)
  travel = at - kite_point(camera, pose, 0.02)
  brush.placed(at, camera.zoom * 0.85, turn: travel.y.atan2(travel.x), () => {
    corners = [vec2(0.65, 0.0), vec2(0.0, 0.68), vec2(-1.1, 0.0), vec2(0.0, -0.68), vec2(0.65, 0.0)]
    for i in 0..4 {
      color = if i % 2 == 0 { "#e8402f" } else { "#ffc93c" }
      brush.shape(color, [vec2(0.0, 0.0), corners[i], corners[i + 1]])
    }

    brush.line("#ffffff", 0.06, corners)
  })
}

fn draw_tail(scene: Scene, pose: Pose) {
  Scene { brush, camera, seconds, .. } = scene
  tail = List.filled_by(25, i => {
    flutter = (seconds * 11.0 - F64(i) * 0.6).sin() * F64(i) * 0.007 * camera.zoom
    kite_point(camera, pose, F64(i) * 0.004) + vec2(0.0, flutter)
  })

  brush.line("#ffffff", 1.5, tail)
  bow = [vec2(-1.0, -0.6), vec2(1.0, 0.6), vec2(1.0, -0.6), vec2(-1.0, 0.6)]
  for i, color in bunting_colors {
    brush.placed(tail[9 + i * 5], camera.zoom * 0.19, turn: pi / 2.0, () => brush.shape(color, bow))
  }
}

// The row of arrows is longer when the kite would pull harder. They turn to crosses while a tug
// would spill, so that the warning doesn't rest on color alone.
pub fn draw_aim(scene: Scene, pose: Pose, cue: Cue) {
  ahead = toward(pose.kite())
  spacing = 2.1 * share_of_full(pose.kite().pull(:taut))
  for i in reverse 0..4 {
    place = pose.position + ahead * (3.2 + spacing * (F64(i) + 1.5))
    match cue {
      :ready => draw_arrow(scene, "#ffffff", place, ahead)
      :pulling => draw_arrow(scene, "#ffc93c", place, ahead)
      :risky | :too_late => draw_cross(scene, place)
    }
  }
}

fn draw_arrow(scene: Scene, color: Str, tip: Vector, ahead: Vector) {
  Scene { brush, camera, .. } = scene
  (back, side) = (tip - ahead * 0.9, ahead.perpendicular() * 0.7)
  arrow = [back - side, tip, back + side].map(place => camera.see(place))
  brush.line("#17375344", camera.scale_at(tip) * 0.28, arrow)
  brush.line(color, camera.scale_at(tip) * 0.18, arrow)
}

fn draw_cross(scene: Scene, place: Vector) {
  scene.stand(place, 0.0, size: 0.24, () => {
    for (color, width) in [("#ffffff", 1.2), ("#e8301f", 0.75)] {
      scene.brush.line(color, width, [vec2(-1.0, -0.8), vec2(1.0, 0.8)])
      scene.brush.line(color, width, [vec2(-1.0, 0.8), vec2(1.0, -0.8)])
    }
  })
}
