// The page's canvases, each of which is painted afresh in every frame.
import browser
import ./drawing/brush { Brush }
import ./drawing/chart { draw_chart }
import ./drawing/cutaway { draw_cutaway }
import ./drawing/picture { draw_picture }
import ./drawing/frame { Frame }
import ./frame_loop
import ./game

pub table Subject | description: Str {
  bay             | "A bathtub on a bay full of islands, with a kite looping ahead of it"
  cutaway         | "The bathwater from the side"
  chart           | "A chart of the bay"
}

pub view Painting(subject: Subject) {
  <canvas
    id={subject.name}
    role="img"
    aria-label={subject.description}
    on.mount={await keep_painted(element, subject)}
  ></canvas>
}

fn keep_painted(canvas: HTMLCanvasElement, subject: Subject) {
  loop {
    _ = await Window.next_frame()
    brush = Brush.for_canvas(canvas) else continue
    frame = Frame {
      course: game.course,
      voyage: game.voyage,
      cue: game.cue,
      pose: game.pose,
      ghost: game.ghost,
      splashes: game.splashes,
      seconds: frame_loop.seconds_shown,
    }

    match subject {
      :bay => draw_picture(brush, frame)
      :cutaway => draw_cutaway(brush, frame)
      :chart => draw_chart(brush, frame)
    }
  }
}
