// Everything that takes hold of the kite's line, or lets go of it. It's followed during a pause
// too, since a rewind goes by what's being held.
import browser
import ./rules/grip { Grip, Holder }
import ./rules/kite { Line }
import ./sound

var grip = Grip()

// Call this once for each tick.
pub fn next_line() -> Line { @grip.next_line() }

pub fn forget_taps() { @grip.forget_taps() }

// A key or a pointer that's still down holds nothing until it's pressed afresh.
pub fn let_go_of_everything() { @grip = Grip() }

// Space holds the line wherever the focus is, and Enter only on the TugButton.
pub fn key_down(event: KeyEvent) {
  if event.key == " " { press_key(:space_bar, event) }
}

fn press_key(key: Holder, event: KeyEvent) {
  if not event.repeat { @grip.press(key) }
}

pub fn key_up(event: KeyEvent) {
  if event.key == " " { @grip.release(:space_bar) }
  if event.key == "Enter" { @grip.release(:enter_key) }
}

pub fn pointer_down(event: PointerEvent) {
  if event.button != 0 { return }

  @grip.press(:pointer(event.id))
  sound.wake(if event.touch { :finger_down } else { :mouse_down })
}

// What a pointer pressed may be gone when it lets go, as the pause dialog is after a rewind.
pub fn listen_for_releases() {
  window.on_pointerup(event => @grip.release(:pointer(event.pointer_id)), capture: true)
  window.on_pointercancel(event => @grip.release(:pointer(event.pointer_id)), capture: true)
}

// Pressing anywhere in this holds the line.
pub view TugArea(children: view(), ...div) {
  <div
    ...
    on.pointerdown={pointer_down(event)}
    // Having this handler makes the area follow a pointer that's dragged out of it.
    on.pointermove={}
    on.pointerup={sound.wake(:pointer_up)}
    on.contextmenu.prevent={}
  >
    children()
  </div>
}

pub view TugButton(children: view(), ...button) {
  <TugArea class="tug">
    <button ... aria-keyshortcuts="Space" on.keydown.enter={press_key(:enter_key, event)}>
      children()
    </button>
  </TugArea>
}
