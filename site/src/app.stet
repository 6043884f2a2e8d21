import browser
import ./drawing/brush { Brush }
import ./drawing/picture { draw_picture }
import ./rules/courses { Course }
import ./rules/voyage { Voyage }

fn paint_bay(canvas: HTMLCanvasElement) {
  voyage = Voyage(Course.morning.bay())
  loop {
    now = await Window.next_frame()
    if Brush.for_canvas(canvas) is some(brush) {
      draw_picture(brush, :morning, voyage, now / 1000.0)
    }
  }
}

view Page() {
  <main>
    <canvas id="bay" role="img" aria-label="The bay" on.mount={await paint_bay(element)}></canvas>
  </main>
}
