// What the keyboard and the pointer do.
import widgets/shortcuts { Command }
import ./game
import ./saved

pub type Shortcut = pause | start_over | mute

pub live commands = [
  Command { id: Shortcut.pause, label: "Pause, or go on", keys: "p" },
  Command { id: Shortcut.start_over, label: "Start over", keys: "r" },
  Command { id: Shortcut.mute, label: "Sound off or on", keys: "m" },
]

var listener = shortcuts.Listener()

fn run_shortcut(event: KeyEvent) {
  if event.repeat { return }

  shortcut = @listener.press(event, @commands) else return
  match shortcut {
    :pause => if game.is_paused { game.resume() } else { game.pause() }
    :start_over => game.start_over()
    :mute => saved.toggle_sound()
  }
}

// Outside a dialog, Space always works the line, whichever button has the focus.
pub fn key_down(event: KeyEvent) {
  match event.key {
    " " => if not event.repeat { game.press(:space_bar) }
    "Escape" => if not event.repeat { game.pause() }
    else => return run_shortcut(event)
  }

  event.prevent_default()
}

// A dialog can open while Space is still held, and its repeats mustn't press a button there.
pub fn key_down_in_dialog(event: KeyEvent) {
  if event.repeat and event.key is " " | "Enter" { event.prevent_default() }

  run_shortcut(event)
}

pub fn key_up(event: KeyEvent) {
  if event.key == " " { game.release(:space_bar) }
  if event.key == "Enter" { game.release(:enter_key) }
}

// Pressing anywhere in this holds the line.
pub view TugArea(children: view(), ...div) {
  <div
    ...
    on.pointerdown={if event.button == 0 { game.press(:pointer(event.id)) }}
    // Having this handler makes the area follow a pointer that's dragged out of it.
    on.pointermove={}
    on.pointerup={game.release(:pointer(event.id))}
    on.pointercancel={game.release(:pointer(event.id))}
    on.contextmenu.prevent={}
  >
    children()
  </div>
}
