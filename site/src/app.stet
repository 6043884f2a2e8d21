import ./canvases { Painting }
import ./controls { TugArea }
import ./hud

view Page() {
  <main class="light" on.keydown={controls.key_down(event)} on.keyup={controls.key_up(event)}>
    <TugArea class="bay"><Painting subject={:bay}/></TugArea>
    <hud.Progress/>
    <hud.BathGauge/>
    <hud.TugButton/>
  </main>
}
