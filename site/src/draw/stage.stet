// Draws the whole scene, from the back to the front.
import browser
import ./brush { Pen, fit_canvas, placed }
import ./flings { draw_flung_riders, draw_streamers }
import ./jelly { draw_castle, draw_wanted_lollipops }
import ./layout { Frame }
import ./point { at }
import ./sky { draw_sky }
import ./stairs { draw_stairs }

// This much of a landing is always in view, around this center.
const view_size = at(960.0, 630.0)
const view_center = at(98.0, -190.0)

pub fn draw_stage(pen: Pen, frame: Frame) {
  size = fit_canvas(pen)
  scale = min(size.x / view_size.x, size.y / view_size.y)
  draw_sky(pen, size, scale, frame.seconds())
  placed(pen, size / 2.0 - (frame.camera() + view_center) * scale, 0.0, scale, () => {
    draw_stairs(pen, frame.ride)

    // Streamers go behind the castle, so that they never hide a sway.
    draw_streamers(pen, frame)
    draw_castle(pen, frame)
    draw_flung_riders(pen, frame)
    draw_wanted_lollipops(pen, frame)
  })
}
