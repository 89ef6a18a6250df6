// Draws the marks that a lollipop swings against: a hoop where it's upright, and a bell where it
// flings.
import browser
import math { pi }
import ../rules/castle { Tower }
import ../rules/coach { is_waking, wanted_towers }
import ../rules/lines { Line }
import ../rules/ride { Ride }
import ./brush { Pen, disc, fill, gold, ink, label, placed, polyline, ring, tint }
import ./layout { Frame, bell_hook, spine }
import ./point { Point, at }

pub fn draw_gauges(pen: Pen, frame: Frame) {
  wanted = wanted_towers(frame.ride)
  for tower in wanted {
    draw_reach(pen, frame.ride, tower)
    draw_hoop(pen, frame.ride, tower)
  }

  // The bells come after, so that a neighbor's glow doesn't wash one out.
  for tower in frame.ride.castle.towers {
    if wanted.has(tower) {
      draw_bell(pen, frame, tower, gold)
    } else if is_waking(frame.ride, tower) {
      draw_reach(pen, frame.ride, tower)
      draw_bell(pen, frame, tower, "#ff5a5a")
      warning = lollipop(frame.ride, tower.line, frame.tilt(tower)) - at(0.0, 32.0)
      disc(pen, warning, 12.0, "#ff5a5a")
      label(pen, "!", warning, 19.0, ink)
    }
  }
}

fn lollipop(ride: Ride, line: Line, tilt: F64) -> Point { spine(ride, line, tilt).lollipop() }

// Dots mark the way to the bell, and a band covers as much of it as the tower now swings through.
fn draw_reach(pen: Pen, ride: Ride, tower: Tower) {
  for i in -6..=6 {
    disc(pen, lollipop(ride, tower.line, F64(i) / 6.0), 2.0, "#fff9")
  }

  band = List.filled_by(17, i => lollipop(ride, tower.line, tower.sway.swing() * F64(i - 8) / 8.0))
  polyline(pen, band, 26.0, tint(tower.line, lightness: 66.0, opacity: 0.38))
}

// The hoop lights up while a squeeze would be on the beat.
fn draw_hoop(pen: Pen, ride: Ride, tower: Tower) {
  center = lollipop(ride, tower.line, 0.0)
  glow = max(tower.sway.timing(), 0.0).powi(4)
  disc(pen, center, 22.0 + 14.0 * glow, "rgb(255 255 255 / {0.45 * glow})")
  ring(pen, center, 21.0, 4.0 + 2.0 * glow, "white")
}

fn draw_bell(pen: Pen, frame: Frame, tower: Tower, color: Str) {
  knock = (6.0 * (frame.tilt(tower) - 1.0)).clamp(0.0, 1.3)
  placed(pen, bell_hook(frame.ride, tower.line), -knock, 1.0, () => {
    disc(pen, at(0.0, 0.0), 3.5, color)
    disc(pen, at(0.0, 27.0), 4.5, "white")
    pen.begin_path()
    pen.arc(0, 11, 10, pi, 0)
    pen.quadratic_curve_to(10, 21, 16, 26)
    pen.line_to(-16, 26)
    pen.quadratic_curve_to(-10, 21, -10, 11)
    fill(pen, color)
  })
}
