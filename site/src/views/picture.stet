// A canvas that's painted afresh in every frame.
import browser
import ../draw/beats { draw_beats }
import ../draw/layout { Frame }
import ../draw/stage { draw_stage }
import ../game

pub table Subject | description: Str {
  stage           | "The jelly castle on its staircase"
  beats           | "The coming beats"
}

fn animate(canvas: HTMLCanvasElement, subject: Subject) {
  pen = canvas.get_context("2d") else return
  loop {
    frame = Frame { ride: game.current, spare: game.spare }
    match subject {
      :stage => draw_stage(pen, frame)
      :beats => draw_beats(pen, frame)
    }

    game.catch_up(await Window.next_frame())
  }
}

pub view Picture(subject: Subject, ...canvas) {
  <canvas
    role="img"
    aria-label={subject.description}
    on.mount={await animate(element, subject)}
    ...
  ></canvas>
}
