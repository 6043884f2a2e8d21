// The buttons in the top corner.
import icons { Icon }
import widgets/tooltips
import ./button { Button }
import ./game
import ./pause
import ./saved

pub view Toolbar() {
  <div class="panel toolbar">
    <ToolButton
      label={if saved.is_muted { "Unmute" } else { "Mute" }}
      keys="M"
      on.press={saved.toggle_sound()}
    >
      <Icon name={if saved.is_muted { icons.volume_x } else { icons.volume_2 }}/>
    </ToolButton>
    if game.stage == :moored {
      <ToolButton label="How to play" keys="P" on.press={pause.begin()}>
        <Icon name={icons.circle_question_mark}/>
      </ToolButton>
    } else {
      <ToolButton label="Start over" keys="R" on.press={game.start_over()}>
        <Icon name={icons.rotate_ccw}/>
      </ToolButton>
      <ToolButton label="Pause" keys="P" on.press={pause.begin()}>
        <Icon name={icons.pause}/>
      </ToolButton>
    }
  </div>
  <tooltips.Tooltips/>
}

view ToolButton(label: Str, keys: Str, on.press, children: view()) {
  <Button
    on.press={on.press()}
    class="ghost icon"
    aria-label={label}
    data-tip={label}
    data-tip-keys={keys}
  >
    children()
  </Button>
}
