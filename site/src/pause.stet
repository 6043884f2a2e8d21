// Pausing, and its dialog. While the tub is moored, the same dialog serves as the help.
import widgets/dialog
import ./button { Button }
import ./controls
import ./game
import ./help { Help }
import ./holding
import ./rules/attempt { rewind_seconds }

pub var is_on = false

// There's nothing left to pause at the beach.
pub fn begin() { @is_on = game.stage != :arrived }

// This leaves the line as it's being held, which is what a rewind needs.
pub fn end() { @is_on = false }

pub fn go_on() {
  holding.let_go_of_everything()
  end()
}

// A key that's let go in another window is never reported, so leaving lets go of the line.
task pause_when_away {
  loop {
    await Window.wait_for(["blur", "visibilitychange"])
    holding.let_go_of_everything()
    if game.stage == :under_way { begin() }
  }
}

pub view PauseDialog() {
  live title = if game.stage == :moored { "How to play" } else { "Paused" }

  <dialog.Dialog
    class="pause"
    aria-label={@title}
    on.close={go_on()}
    on.keydown={controls.key_down_in_dialog(event)}
    // The dialog's own element stands for the sea around it, since all of its box is filled. A
    // press there holds the line for a rewind, and a long one mustn't open a menu, which would end
    // it.
    on.pointerdown={if event.target_is_self { holding.pointer_down(event) }}
    on.contextmenu={if event.target_is_self { event.prevent_default() }}
  >
    <div class="help">
      <h2>{@title}</h2>
      <Help/>
      <footer>
        if game.can_rewind {
          <Button class="rewind" on.press={game.rewind()}>"Rewind {rewind_seconds} seconds"</Button>
        }
        if game.stage != :moored { <Button on.press={game.start_over()}>"Start over"</Button> }
        <Button class="primary" autofocus on.press={go_on()}>"Back to the bath"</Button>
      </footer>
    </div>
  </dialog.Dialog>
}
