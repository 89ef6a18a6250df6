// Draws the closing map, on which every rider travels to the place where they really ended up.
import browser
import ../rules/outcome { Destination, arrivals, destinations }
import ../rules/passengers { Tally, tally }
import ../rules/ride { Ride }
import ./brush {
  Pen, disc, express_orange, fit_canvas, ink, label, paper, placed, slab, station_dot, stroke, tint,
  track,
}
import ./layout { Frame }
import ./plan {
  destination_spot, express_route, line_route, line_routes, map_size, station_spot, tread, yard,
}
import ./point { along, at, eased }
import ./riders { Mood, draw_rider }
import ./stairs { draw_grid, draw_terminus }

const journey_seconds = 1.8

pub fn draw_closing_map(pen: Pen, frame: Frame) {
  size = fit_canvas(pen)
  scale = min(size.x / map_size.x, size.y / map_size.y)
  draw_grid(pen, at(0.0, 0.0), size, 28.0)

  places = destinations(frame.ride)
  placed(pen, (size - map_size * scale) / 2.0, 0.0, scale, () => {
    draw_network(pen, frame.ride)
    for place in places { draw_destination(pen, frame.ride, place) }
    for place in places { draw_crowd(pen, frame, place) }
  })
}

fn draw_network(pen: Pen, ride: Ride) {
  draw_lines(pen, ride)
  track(pen, express_route(ride), 18.0, ink)
  track(pen, express_route(ride), 12.0, express_orange)
  for index, station in ride.staircase.stations {
    spot = station_spot(ride, index)
    station_dot(pen, spot - at(2.0, 0.0), 9.0 + 3.0 * F64(station.lines.size))
    label(pen, station.name, spot - at(tread(ride) + 16.0, 0.0), 18.0, ink, align: :right)
  }
}

fn draw_lines(pen: Pen, ride: Ride) {
  routes = line_routes(ride)
  for (line, route) in routes { track(pen, route, 9.0, tint(line, lightness: 50.0)) }

  // Level stretches are drawn again on a margin of paper, as bridges. So only a column ever passes
  // under another line, and its crossings are far apart.
  for (_, route) in routes {
    for (from, to) in [(route[0], route[1]), (route[4], route[5])] {
      slab(pen, from.toward(to, 0.5), at(to.x - from.x, 12.0), 0.0, paper)
    }
  }

  for (line, route) in routes {
    for arm in [route[..3], route[3..]] { track(pen, arm, 9.0, tint(line, lightness: 50.0)) }
  }
}

fn draw_destination(pen: Pen, ride: Ride, place: Destination) {
  spot = destination_spot(ride, place)
  if place is :terminus(line) {
    draw_terminus(pen, line, spot, 25.0)
  } else {
    disc(pen, spot, 25.0, "white")
    stroke(pen, 6.0, express_orange)
    label(pen, "🧊", spot + at(0.0, 2.0), 25.0, ink)
  }

  (side, align) = if place == :depot {
    (-1.0, CanvasTextAlign.right)
  } else {
    (1.0, CanvasTextAlign.left)
  }

  corner = at(spot.x + 38.0 * side, yard(ride, place).corner.y)
  words = caption(tally(arrivals(ride.passengers, place)))
  label(pen, place.title(), corner - at(0.0, 32.0), 22.0, ink, align: align)
  label(pen, words, corner - at(0.0, 11.0), 17.0, "#66548f", align: align)
}

fn caption(here: Tally) -> Text {
  counts = [(here.home, "home"), (here.astray, "astray"), (here.aboard, "still aboard")]
  parts = counts.filter(((riders, _)) => riders > 0).map(((riders, fate)) => "{riders} {fate}")
  if parts.is_empty() { "nobody" } else { parts.join(", ") }
}

expect caption(Tally { home: 20, astray: 6 }) == "20 home, 6 astray"
expect caption(Tally { aboard: 3 }) == "3 still aboard"
expect caption(Tally {}) == "nobody"

fn draw_crowd(pen: Pen, frame: Frame, place: Destination) {
  here = arrivals(frame.ride.passengers, place)
  riders = tally(here).total()
  ground = yard(frame.ride, place)
  scale = ground.scale(riders)
  var rider = 0
  for passenger in here {
    route = passenger.exit.map(exit => line_route(frame.ride, exit.station, exit.line))
      else express_route(frame.ride)
    mood: Mood = if passenger.fate() == :home { :cheering } else { :aghast }
    for member in 0..passenger.party.riders {
      // They set off one after another, in the map's first second.
      seconds = frame.phase_seconds() - F64(rider) / F64(riders)
      feet = along(copy route + [ground.feet(rider, scale)], eased(seconds / journey_seconds))
      dance = if mood == :cheering { 0.14 * (seconds * 6.0).sin() } else { 0.0 }
      placed(pen, feet, dance, scale, () => draw_rider(pen, passenger.party, member, mood))
      rider += 1
    }
  }
}
