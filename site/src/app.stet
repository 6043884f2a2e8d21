import browser
import ./controls { TugArea }
import ./drawing/brush { Brush }
import ./drawing/picture { draw_picture }
import ./game
import ./hud

fn paint_bay(canvas: HTMLCanvasElement) {
  loop {
    _ = await Window.next_frame()
    brush = Brush.for_canvas(canvas) else continue
    draw_picture(brush, game.course, game.voyage, game.pose, game.seconds_shown)
  }
}

view Page() {
  <main class="light" on.keydown={controls.key_down(event)} on.keyup={controls.key_up(event)}>
    <TugArea class="bay">
      <canvas
        id="bay"
        role="img"
        aria-label="A bathtub on a bay full of islands, with a kite looping ahead of it"
        on.mount={await paint_bay(element)}
      ></canvas>
    </TugArea>
    <hud.Progress/>
    <hud.TugButton/>
  </main>
}
