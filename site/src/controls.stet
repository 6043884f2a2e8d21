// What the keyboard and the pointer do.
import browser
import widgets/shortcuts { Command }
import ./game
import ./saved
import ./sound

pub type Shortcut = pause | rewind | start_over | mute

pub live commands = [
  Command { id: Shortcut.pause, label: "Pause, or go on", keys: "p" },
  Command { id: Shortcut.rewind, label: "Rewind, once a try", keys: "z" },
  Command { id: Shortcut.start_over, label: "Start over", keys: "r" },
  Command { id: Shortcut.mute, label: "Sound off or on", keys: "m" },
]

var listener = shortcuts.Listener()

fn run_shortcut(event: KeyEvent) {
  if event.repeat { return }

  shortcut = @listener.press(event, @commands) else return
  match shortcut {
    :pause => if game.is_paused { game.resume() } else { game.pause() }
    :rewind => game.rewind()
    :start_over => game.start_over()
    :mute => saved.toggle_sound()
  }
}

// Outside a dialog, Space always works the line, whichever button has the focus.
pub fn key_down(event: KeyEvent) {
  if event.key is " " | "Enter" { sound.wake() }

  match event.key {
    " " => if not event.repeat { game.press(:space_bar) }
    "Escape" => if not event.repeat { game.pause() }
    else => return run_shortcut(event)
  }

  event.prevent_default()
}

// A dialog can open while a key is still held, and its repeats mustn't press a button or close it.
pub fn ignore_held_key(event: KeyEvent) {
  if event.repeat and event.key is " " | "Enter" | "Escape" { event.prevent_default() }
}

pub fn key_down_in_dialog(event: KeyEvent) {
  if event.key == " " and not event.repeat { game.press(:space_bar) }

  ignore_held_key(event)
  run_shortcut(event)
}

pub fn key_up(event: KeyEvent) {
  if event.key == " " { game.release(:space_bar) }
  if event.key == "Enter" { game.release(:enter_key) }
}

fn pointer_down(event: PointerEvent) {
  if event.button != 0 { return }

  game.press(:pointer(event.id))
  if not event.touch { sound.wake() }
}

// The dialog's own element stands for the sea around it, since all of its box is filled.
pub fn pointer_down_in_pause(event: PointerEvent) {
  if event.target_is_self { pointer_down(event) }
}

// What a pointer pressed may be gone when it lets go, as the pause dialog is after a rewind.
pub fn listen_for_releases() {
  window.on_pointerup(event => game.release(:pointer(event.pointer_id)), capture: true)
  window.on_pointercancel(event => game.release(:pointer(event.pointer_id)), capture: true)
}

// Pressing anywhere in this holds the line.
pub view TugArea(children: view(), ...div) {
  <div
    ...
    on.pointerdown={pointer_down(event)}
    // Having this handler makes the area follow a pointer that's dragged out of it.
    on.pointermove={}
    on.pointerup={sound.wake()}
    on.contextmenu.prevent={}
  >
    children()
  </div>
}
