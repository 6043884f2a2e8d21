// The buttons in the top corner, and the dialog for a paused game.
import icons { Icon }
import widgets/dialog
import widgets/shortcuts
import widgets/tooltips
import ./button { Button }
import ./controls
import ./game
import ./harbor { HowToPlay }
import ./holding
import ./rules/attempt { rewind_seconds }
import ./rules/score { points_per_cup, points_per_second, warm_seconds }
import ./rules/tour { tour_marks }
import ./saved

pub view Toolbar() {
  <div class="panel toolbar">
    <ToolButton
      label={if saved.is_muted { "Unmute" } else { "Mute" }}
      keys="M"
      on.press={saved.toggle_sound()}
    >
      <Icon name={if saved.is_muted { icons.volume_x } else { icons.volume_2 }}/>
    </ToolButton>
    if game.stage == :moored {
      <ToolButton label="How to play" keys="P" on.press={game.pause()}>
        <Icon name={icons.circle_question_mark}/>
      </ToolButton>
    } else {
      <ToolButton label="Start over" keys="R" on.press={game.start_over()}>
        <Icon name={icons.rotate_ccw}/>
      </ToolButton>
      <ToolButton label="Pause" keys="P" on.press={game.pause()}>
        <Icon name={icons.pause}/>
      </ToolButton>
    }
  </div>
  <tooltips.Tooltips/>
}

view ToolButton(label: Str, keys: Str, on.press, children: view()) {
  <Button
    on.press={on.press()}
    class="ghost icon"
    aria-label={label}
    data-tip={label}
    data-tip-keys={keys}
  >
    children()
  </Button>
}

pub view PauseDialog() {
  live title = if game.stage == :moored { "How to play" } else { "Paused" }

  <dialog.Dialog
    class="pause"
    aria-label={@title}
    on.close={game.resume()}
    on.keydown={controls.key_down_in_dialog(event)}
    // The dialog's own element stands for the sea around it, since all of its box is filled. A
    // press there holds the line for a rewind, and a long one mustn't open a menu, which would end
    // it.
    on.pointerdown={if event.target_is_self { holding.pointer_down(event) }}
    on.contextmenu={if event.target_is_self { event.prevent_default() }}
  >
    <div class="help">
      <h2>{@title}</h2>
      <Help/>
      <footer>
        if game.can_rewind {
          <Button class="rewind" on.press={game.rewind()}>"Rewind {rewind_seconds} seconds"</Button>
        }
        if game.stage != :moored { <Button on.press={game.start_over()}>"Start over"</Button> }
        <Button class="primary" autofocus on.press={game.resume()}>"Back to the bath"</Button>
      </footer>
    </div>
  </dialog.Dialog>
}

view Help() {
  <HowToPlay/>
  <p>
    "The kite pulls hardest when it’s straight ahead. Each tug throws the water toward your head, "
    "so a tug calms water that’s running toward the taps. Bumping a shore sloshes it too. "
    "Watch for shores yourself, even when it’s “Safe to tug”."
  </p>
  <p>"“Too late, it’ll spill” means that you’ll lose some water whether you tug or wait."</p>
  <p>
    "Once in each try you can rewind {rewind_seconds} seconds, with Z or by pausing, and it "
    "costs no points. It needs more than that on the clock, and it’s too late at the beach. "
    "On the Grand Tour, you can’t rewind past a spill."
  </p>
  <p>
    "You score {points_per_cup} points for each cup you arrive with, and {points_per_second} for "
    "each second to spare before the bath goes cold at {warm_seconds} seconds."
  </p>
  <p>
    "The Grand Tour is all five crossings on one bath. Each leg is scored on the cups that reach "
    "its beach, so an early spill costs again and again. Finishing wins a duck, a total of "
    "{tour_marks.two_ducks.with_commas()} wins two, and "
    "{tour_marks.three_ducks.with_commas()} wins three. After the first leg your tour is kept, and "
    "starting over or leaving gives back the time, but never the water."
  </p>
  <shortcuts.Sheet commands={controls.commands}/>
}
