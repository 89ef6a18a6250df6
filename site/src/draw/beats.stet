// The strip under the stage. It unrolls each wanted tower's sway as a wave, with a bead on each
// beat.
import browser
import math { tau }
import ../rules/castle { Tower }
import ../rules/coach { ticks_to_beat, wanted_towers }
import ./brush { Pen, fit_canvas, line_badge, polyline, slab, stroke, tint }
import ./layout { Frame }
import ./point { Point, at }

// Beads slide in from the right, and reach the hoop here just as their tower passes upright.
const hoop_x = 60.0
const pixels_per_tick = 1.5

pub fn draw_beats(pen: Pen, frame: Frame) {
  size = fit_canvas(pen)
  towers = wanted_towers(frame.ride)
  if towers.is_empty() {
    polyline(pen, [at(0.0, size.y / 2.0), at(size.x, size.y / 2.0)], 3.0, "#fff2")
  }

  for lane, tower in towers {
    height = size.y / F64(towers.size)
    draw_lane(pen, frame, tower, at(size.x, height), height * (F64(lane) + 0.5))
  }

  slab(pen, at(hoop_x, size.y / 2.0), at(36.0, size.y - 4.0), 18.0, "#fff1")
  stroke(pen, 3.0, "white")
}

fn draw_lane(pen: Pen, frame: Frame, tower: Tower, size: Point, middle: F64) {
  wavelength = F64(tower.line.period) * pixels_per_tick
  next_beat = hoop_x + (ticks_to_beat(tower) - frame.spare) * pixels_per_tick
  reach = min(tower.sway.swing(), 1.0) * (size.y / 2.0 - 3.0)
  wave = List.filled_by((size.x / 5.0).to_int_clamped(0, 2000) + 2, i => {
    x = 5.0 * F64(i)
    at(x, middle - reach * (tau * (x - next_beat) / wavelength).sin())
  })

  polyline(pen, wave, 4.0, tint(tower.line, lightness: 62.0))
  for beat in -1..=(size.x / wavelength).to_int_clamped() {
    line_badge(
      pen,
      tower.line,
      at(next_beat + wavelength * F64(beat), middle),
      min(12.0, size.y / 2.4),
    )
  }
}
