// A button that any finger can press. A browser only sends a click for a finger that's alone on the
// screen, and here another may be holding the line.
import browser
import vectors { vec2 }
import ./drawing/brush { Point }

// A finger that slides farther than this many pixels isn't tapping.
const longest_slide = 15.0

pub view Button(on.press, children: view(), ...button) {
  // Where a finger landed, for as long as it may still be a tap.
  var landing: Point? = none

  <button
    ...
    on.click={on.press()}
    on.touchstart={@landing = finger_of(event)}
    on.touchmove={
      if @landing is some(from) and finger_of(event) is some(to) {
        if (to - from).length() > longest_slide { @landing = none }
      }
    }
    on.touchend={
      if @landing.take() is none { return }

      // Otherwise a lone finger's click would follow, on whatever is under it by then.
      event.prevent_default()
      on.press()
    }
  >
    children()
  </button>
}

fn finger_of(event: BasicEvent) -> Point? {
  touches = try browser.event_of(event.handle)?.as<TouchEvent>()
  finger = try touches.target_touches.first()
  vec2(finger.client_x, finger.client_y)
}
