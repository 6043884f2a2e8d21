// What the keys do, on the page and in a dialog.
import widgets/shortcuts { Command }
import ./game
import ./holding
import ./pause
import ./saved
import ./sound

pub type Shortcut = pause | rewind | start_over | mute

pub live commands = [
  Command { id: Shortcut.pause, label: "Pause, or go on", keys: "p" },
  Command { id: Shortcut.rewind, label: "Rewind, once a try", keys: "z" },
  Command { id: Shortcut.start_over, label: "Start over", keys: "r" },
  Command { id: Shortcut.mute, label: "Sound off or on", keys: "m" },
]

var listener = shortcuts.Listener()

fn run_shortcut(event: KeyEvent) {
  if event.repeat { return }

  shortcut = @listener.press(event, @commands) else return
  match shortcut {
    :pause => if pause.is_on { pause.go_on() } else { pause.begin() }
    :rewind => game.rewind()
    :start_over => game.start_over()
    :mute => saved.toggle_sound()
  }
}

// These keys work in a dialog just as they do outside it.
fn play_key(event: KeyEvent) {
  holding.key_down(event)
  run_shortcut(event)
}

pub fn key_down(event: KeyEvent) {
  sound.wake(:key_down(event.key))
  play_key(event)
  if event.key == "Escape" and not event.repeat { pause.begin() }

  // Here Space only works the line, whichever button has the focus, and Escape only pauses.
  if event.key is " " | "Escape" { event.prevent_default() }
}

pub fn key_down_in_dialog(event: KeyEvent) {
  ignore_held_key(event)
  play_key(event)
}

// A dialog can open or close while a key is still held, and its repeats mustn't press the button
// that then has the focus, or close the dialog.
pub fn ignore_held_key(event: KeyEvent) {
  if event.repeat and event.key is " " | "Enter" | "Escape" { event.prevent_default() }
}
