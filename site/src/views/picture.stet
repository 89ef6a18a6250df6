// A canvas that's painted afresh in every frame.
import browser
import ../draw/beats { draw_beats }
import ../draw/closing_map { draw_closing_map }
import ../draw/layout { Frame }
import ../draw/stage { draw_stage }
import ../draw/words { proofread }
import ../frames { Frames }
import ../game
import ../ride_clock

pub table Subject | description: Str {
  stage           | "The jelly castle on its staircase"
  beats           | "The coming beats"
  closing_map     | "A map of where every rider ended up"
}

fn animate(canvas: HTMLCanvasElement, subject: Subject) {
  pen = canvas.get_context("2d") else return
  loop {
    frame = Frame { ride: game.current, spare: ride_clock.spare }
    proofread(subject.name, () => match subject {
      :stage => draw_stage(pen, frame)
      :beats => draw_beats(pen, frame)
      :closing_map => draw_closing_map(pen, frame)
    })

    game.catch_up(Frames.time_of(await Window.next_frame()))
  }
}

pub view Picture(subject: Subject, ...canvas) {
  <canvas
    role="img"
    aria-label={subject.description}
    on.mount={await animate(element, subject)}
    ...
  ></canvas>
}
