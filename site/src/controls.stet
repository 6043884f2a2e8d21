// What the keyboard and the pointer do.
import ./game

pub fn key_down(event: KeyEvent) {
  if event.key == " " {
    event.prevent_default()
    if not event.repeat { game.press(:space_bar) }
  }
}

pub fn key_up(event: KeyEvent) {
  if event.key == " " { game.release(:space_bar) }
}

// Pressing anywhere in this holds the line.
pub view TugArea(children: view(), ...div) {
  <div
    ...
    on.pointerdown={if event.button == 0 { game.press(:pointer(event.id)) }}
    // Having this handler makes the area follow a pointer that's dragged out of it.
    on.pointermove={}
    on.pointerup={game.release(:pointer(event.id))}
    on.pointercancel={game.release(:pointer(event.id))}
    on.contextmenu.prevent={}
  >
    children()
  </div>
}
