// Draws the marks that a lollipop swings against: a hoop where it's upright, and a bell where it
// flings.
import browser
import math { pi }
import ../rules/castle { Tower }
import ../rules/coach { is_waking, wanted_towers }
import ../rules/lines { Line }
import ../rules/ride { Ride }
import ./brush { Pen, disc, fill, ink, label, paper, placed, polyline, ring, slab, stroke, tint }
import ./layout { Frame, bell_hook, spine }
import ./point { Point, at }

const warning_red = "#ff5a5a"
const widest_knock = 1.3

pub fn draw_gauges(pen: Pen, frame: Frame) {
  wanted = wanted_towers(frame.ride)
  for tower in wanted {
    draw_reach(pen, frame.ride, tower)
    draw_hoop(pen, frame.ride, tower)
  }

  waking = frame.ride.shown_towers().filter(it => is_waking(frame.ride, it))
  for tower in waking {
    draw_reach(pen, frame.ride, tower)
    warning = lollipop(frame.ride, tower.line, frame.tilt(tower)) - at(0.0, 32.0)
    disc(pen, warning, 12.0, warning_red)
    label(pen, "!", warning, 19.0, ink)
  }

  // The bells come after, so that a neighbor's glow or warning doesn't hide one.
  for tower in wanted { draw_bell(pen, frame, tower) }
  for tower in waking { draw_bell(pen, frame, tower, is_warning: true) }
}

fn lollipop(ride: Ride, line: Line, tilt: F64) -> Point { spine(ride, line, tilt).lollipop() }

// Dots mark the way to the bell, and a band covers as much of it as the tower now swings through.
fn draw_reach(pen: Pen, ride: Ride, tower: Tower) {
  for i in -6..=6 {
    disc(pen, lollipop(ride, tower.line, F64(i) / 6.0), 2.0, "#fff9")
  }

  band = List.filled_by(17, i => lollipop(ride, tower.line, tower.sway.swing() * F64(i - 8) / 8.0))
  polyline(pen, band, 26.0, tint(tower.line, lightness: 66.0, opacity: 0.38))
}

// The hoop lights up while a squeeze would be on the beat.
fn draw_hoop(pen: Pen, ride: Ride, tower: Tower) {
  center = lollipop(ride, tower.line, 0.0)
  glow = max(tower.sway.timing(), 0.0).powi(4)
  disc(pen, center, 22.0 + 14.0 * glow, "rgb(255 255 255 / {0.45 * glow})")
  ring(pen, center, 21.0, 4.0 + 2.0 * glow, "white")
}

// The angle through which a bell has been swung aside. A run-up flings nobody, so there a bell
// that its lollipop would strike is held out of the way.
fn knock(frame: Frame, tower: Tower) -> F64 {
  if frame.ride.is_in_run_up() and tower.sway.swing() >= 1.0 { return widest_knock }
  (6.0 * (frame.tilt(tower) - 1.0)).clamp(0.0, widest_knock)
}

// A bell has its tower's color and letter. A warning bell is hollow, and hangs from a no-entry
// sign.
fn draw_bell(pen: Pen, frame: Frame, tower: Tower, is_warning: Bool = false) {
  color = tint(tower.line, lightness: 66.0)
  placed(pen, bell_hook(frame.ride, tower.line), -knock(frame, tower), 1.0, () => {
    disc(pen, at(0.0, -2.0), 3.5, color)

    // The clapper is off to one side, where it clears the next tower's hoop.
    disc(pen, at(10.5, 27.0), 3.5, "white")
    pen.begin_path()
    pen.arc(0, 11, 11, pi, 0)
    pen.quadratic_curve_to(11, 21, 16, 26)
    pen.line_to(-16, 26)
    pen.quadratic_curve_to(-11, 21, -11, 11)
    fill(pen, if is_warning { ink } else { color })
    stroke(pen, 3.0, color)
    label(pen, tower.line.letter(), at(0.0, 16.0), 18.0, if is_warning { paper } else { ink })
    if is_warning {
      disc(pen, at(0.0, -9.0), 10.0, warning_red)
      slab(pen, at(0.0, -9.0), at(14.0, 5.0), 1.0, "white")
    }
  })
}
