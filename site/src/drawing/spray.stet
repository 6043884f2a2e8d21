import ../rules/bay { Vector }
import ./bath_things { porcelain }
import ./brush { Brush }
import ./scene { Scene }
import ./splashes { Splashes, ripple_seconds, slop_seconds }

pub fn draw_wake(scene: Scene, splashes: Splashes) {
  Scene { brush, camera, .. } = scene
  for ripple in splashes.ripples {
    ring = camera.see_circle(ripple.place, ripple.size * (0.8 + ripple.age))
    opacity = 0.2 * (1.0 - ripple.age / ripple_seconds).powi(2)
    brush.faded(opacity, () => brush.shape(porcelain, ring))
  }
}

pub fn draw_spray(scene: Scene, splashes: Splashes, tub: Vector) {
  // No test can read text off a canvas, so this proves what the label says.
  claim before Brush.label(text: text) {
    splashes.slop is some(slop) and text == "−{slop.cups.with_noun("cup", "cups")}"
  }

  Scene { brush, camera, .. } = scene
  for drop in splashes.drops {
    (at, radius) = (camera.see(drop.place, up: drop.up), drop.radius * camera.scale_at(drop.place))
    brush.disc("#b5f1fb", at.x, at.y, radius)
    brush.disc(porcelain, at.x - radius * 0.25, at.y - radius * 0.25, radius * 0.55)
  }

  slop = splashes.slop else return
  label = "−{slop.cups.with_noun("cup", "cups")}"
  at = camera.see(tub, up: 3.2 + slop.age)
  brush.faded(
    3.0 * (slop_seconds - slop.age),
    () => brush.label("#cf3324", at, camera.zoom * 0.6, label),
  )
}
