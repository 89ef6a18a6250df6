// The Jelly Castle Express: tap in time with one tower to fling its riders home.
import browser
import ./draw/layout { Frame }
import ./draw/stage { draw_stage }
import ./game

fn animate(canvas: HTMLCanvasElement) {
  pen = canvas.get_context("2d") else return
  loop {
    _ = await Window.next_frame()
    draw_stage(pen, Frame { ride: game.current, spare: game.spare })
  }
}

view Page() {
  <main class="dark" on.keydown.space={game.squeeze(event.time_stamp)}>
    <canvas
      class="stage"
      role="img"
      aria-label="The jelly castle"
      on.mount={await animate(element)}
    ></canvas>
  </main>
}
