// Draws the castle. A tower's bend comes from its sway and from nothing else.
import browser
import math { pi }
import ../rules/castle { Tower }
import ../rules/lines { Line }
import ../rules/ride { Ride }
import ../rules/sway { full_push }
import ./brush {
  Pen, disc, fill, ink, line_badge, outline, paper, placed, polyline, slab, stroke, tint,
}
import ./gauges { draw_gauges }
import ./layout { Frame, Spine, body_height, spine }
import ./point { Point, at }
import ./riders { Mood, draw_party }

pub fn draw_castle(pen: Pen, frame: Frame) {
  on_castle(pen, frame, () => {
    draw_towers(pen, frame)
    pen.scale(1.0 - 1.6 * pinch(frame.ride), 1.0)
    draw_body(pen)
    draw_face(
      pen,
      is_squeezed: recovered(frame.ride) < 0.8 or frame.seconds().floor_mod(3.7) > 3.58,
    )
  })
}

// The lollipops to tap by are bigger than the others, and go in front of everything.
pub fn draw_wanted_lollipops(pen: Pen, frame: Frame) {
  on_castle(pen, frame, () => {
    for tower in frame.ride.shown_towers() {
      if is_called_for(frame.ride, tower) { draw_lollipop(pen, frame, tower, 15.0) }
    }
  })
}

// Draws something that hops, splats and stretches with the castle.
fn on_castle(pen: Pen, frame: Frame, draw: fn()) {
  pose = frame.castle_pose()
  placed(pen, pose.origin - at(0.0, 9.0), pose.angle, 1.0, () => {
    pen.scale(1.0 - 0.7 * pose.stretch, 1.0 + pose.stretch + pinch(frame.ride))
    draw()
  })
}

fn recovered(ride: Ride) -> F64 { F64(ride.castle.push()) / F64(full_push) }

// The castle looks pinched for as long as its next squeeze would be a weak one.
fn pinch(ride: Ride) -> F64 { 0.05 * (pi * recovered(ride).sqrt()).sin() }

fn is_called_for(ride: Ride, tower: Tower) -> Bool {
  ride.station() is some(station) and station.lines.has(tower.line)
}

// The towers to tap for are drawn last, so that no neighbor hides them.
fn draw_towers(pen: Pen, frame: Frame) {
  towers = frame.ride.shown_towers()
  for tower in towers.filter(it => not is_called_for(frame.ride, it)) {
    draw_tower(pen, frame, tower)
    draw_lollipop(pen, frame, tower, 10.0)
  }

  draw_gauges(pen, frame)
  for tower in towers.filter(it => is_called_for(frame.ride, it)) { draw_tower(pen, frame, tower) }
}

fn draw_lollipop(pen: Pen, frame: Frame, tower: Tower, radius: F64) {
  line_badge(pen, tower.line, spine(frame.ride, tower.line, frame.tilt(tower)).lollipop(), radius)
}

fn draw_tower(pen: Pen, frame: Frame, tower: Tower) {
  curve = spine(frame.ride, tower.line, frame.tilt(tower))
  draw_wall(pen, tower.line, curve)
  polyline(pen, [curve.point(1.0), curve.lollipop()], 3.0, paper)
  draw_passengers(pen, frame, tower, curve)
  placed(pen, curve.point(1.0), curve.bend, 1.0, () => draw_roof(pen, tower.line))
}

// One side of a tower, with the ribs that its mould left. `side` is -1 for the left and 1 for the
// right.
fn wall(curve: Spine, side: F64) -> List<Point> {
  ribs = (curve.height / 42.0).round()
  List.filled_by(37, i => {
    share = F64(i) / 36.0
    curve.point(
      share * 1.1 - 0.1,
      aside: side * (37.0 - 6.0 * share + 5.0 * (pi * ribs * share).sin().abs()),
    )
  })
}

fn draw_wall(pen: Pen, line: Line, curve: Spine) {
  (left, right) = (curve.point(0.5, aside: -45.0), curve.point(0.5, aside: 45.0))
  sheen = pen.create_linear_gradient(left.x, left.y, right.x, right.y)
  sheen.add_color_stop(0, tint(line, lightness: 68.0, opacity: 0.95))
  sheen.add_color_stop(0.5, tint(line, lightness: 52.0, opacity: 0.85))
  sheen.add_color_stop(1, tint(line, lightness: 42.0, opacity: 0.95))
  outline(pen, wall(curve, -1.0) + wall(curve, 1.0).reversed())
  pen.fill_style = sheen
  pen.fill()
  stroke(pen, 2.5, tint(line, lightness: 78.0))
  polyline(
    pen,
    List.filled_by(8, i => curve.point(0.2 + 0.09 * F64(i), aside: -27.0)),
    5.0,
    "#fff7",
  )
}

// The next party to go stands on the roof, and the rest are set in the jelly like fruit.
fn draw_passengers(pen: Pen, frame: Frame, tower: Tower, curve: Spine) {
  riding = frame.ride.riding(tower.line)
  storey = min(0.42, 0.86 / F64(max(riding.size - 1, 1)))
  mood = mood_in(frame.ride, tower)
  for i, passenger in riding {
    (share, width) = if i == 0 {
      (1.0 + 5.0 / curve.height, 96.0)
    } else {
      (1.0 - storey * F64(i), 64.0)
    }

    // Newcomers float down by balloon while the castle is on the stairs.
    is_new = passenger.boards_at == frame.ride.stop
    altitude = if is_new { 1200.0 * (1.0 - frame.flop_progress()).powi(3) } else { 0.0 }
    placed(pen, curve.point(share) - at(0.0, altitude), curve.bend * share, 1.0, () => {
      if altitude > 0.0 { draw_balloon(pen, tower.line) }
      draw_party(pen, passenger.party, mood, width)
    })
  }
}

fn mood_in(ride: Ride, tower: Tower) -> Mood {
  if tower.sway.swing() < 0.6 { return :calm }
  if ride.wanted().has(tower.line) { :cheering } else { :aghast }
}

fn draw_balloon(pen: Pen, line: Line) {
  polyline(pen, [at(0.0, -10.0), at(0.0, -50.0)], 1.5, paper)
  slab(pen, at(0.0, -64.0), at(32.0, 38.0), 16.0, tint(line, lightness: 74.0))
}

fn draw_roof(pen: Pen, line: Line) {
  icing = tint(line, lightness: 76.0)
  for i in 0..4 {
    slab(pen, at(23.0 * F64(i) - 34.5, -2.0), at(15.0, 14.0), 5.0, icing)
  }

  slab(pen, at(0.0, 4.0), at(84.0, 14.0), 7.0, icing)
}

// The body is a fluted mould. Its lobes are drawn from the outside in, so the middle is in front.
fn draw_body(pen: Pen) {
  glow = pen.create_linear_gradient(0, -body_height, 0, 0)
  glow.add_color_stop(0, "#ffb061")
  glow.add_color_stop(1, "#f5562e")
  for x in [-205.0, 205.0, -145.0, 145.0, -82.0, 82.0, 0.0] {
    width = if x == 0.0 { 136.0 } else { 84.0 }
    pen.begin_path()
    pen.round_rect(x - width / 2.0, -body_height - 12.0, width, body_height + 12.0, [
      36, 36, 16, 16,
    ])
    pen.fill_style = glow
    pen.fill()
    stroke(pen, 2.5, "#ffd0a0aa")
    shine = at(x + (if x > 0.0 { 25.0 } else { 15.0 - width / 2.0 }), -84.0)
    polyline(pen, [shine, shine + at(0.0, 26.0)], 6.0, "#fff7")
    disc(pen, shine + at(0.0, 39.0), 3.0, "#fff7")
  }
}

fn draw_face(pen: Pen, is_squeezed: Bool = false) {
  for side in [-1.0, 1.0] {
    eye = at(27.0 * side, -72.0)
    disc(pen, at(45.0 * side, -48.0), 10.0, "#ff3d6e77")
    if is_squeezed {
      polyline(
        pen,
        [eye + at(9.0 * side, -8.0), eye - at(8.0 * side, 0.0), eye + at(9.0 * side, 8.0)],
        5.0,
        ink,
      )
    } else {
      disc(pen, eye, 14.0, "white")
      disc(pen, eye + at(4.0, 1.0), 8.0, ink)
      disc(pen, eye + at(6.0, -2.0), 2.5, "white")
    }
  }

  pen.begin_path()
  pen.arc(0, -44, 20, 0, pi)
  fill(pen, ink)
  slab(pen, at(0.0, -30.0), at(20.0, 10.0), 5.0, "#ff7d9c")
}
