// Draws the whole scene, from the back to the front.
import browser
import ./brush { Pen, express_orange, fit_canvas, placed, track }
import ./jelly { draw_castle }
import ./layout { Frame, flight }
import ./point { Point, at }

// This much of a landing is always in view, around this center.
const view_size = at(860.0, 630.0)
const view_center = at(130.0, -190.0)

pub fn draw_stage(pen: Pen, frame: Frame) {
  size = fit_canvas(pen)
  scale = min(size.x / view_size.x, size.y / view_size.y)
  placed(pen, size / 2.0 - (frame.camera() + view_center) * scale, 0.0, scale, () => {
    stop = frame.ride.stop
    track(pen, flight(stop - 2) + flight(stop - 1) + flight(stop), 14.0, express_orange)
    draw_castle(pen, frame)
  })
}
