// The staircase, which is the cut edge of a paper transit map.
import browser
import ../rules/lines { Line }
import ../rules/ride { Ride }
import ../rules/staircases { Station, depot }
import ./brush {
  Pen, disc, express_orange, ink, label, outline, paper, placed, polygon, polyline, slab,
  station_dot, stroke, tint, track,
}
import ./layout { branch, flight, landing }
import ./point { Point, at }

pub fn draw_stairs(pen: Pen, ride: Ride) {
  // A very wide window can see this many landings.
  nearby = List.filled_by(5, i => ride.stop - 3 + i)
  edge = nearby.flat_map(stop => flight(stop))
  depth = at(0.0, 4000.0)
  polygon(pen, edge + [edge[edge.size - 1] + depth, edge[0] + depth], paper)

  pen.save()
  pen.clip()
  draw_grid(pen, landing(ride.stop) - at(2700.0, 1080.0), at(4500.0, 2400.0), 30.0)
  for stop in nearby {
    placed(pen, landing(stop), 0.0, 1.0, () => draw_rest_of_network(pen))
  }

  pen.restore()

  track(pen, edge, 22.0, ink)
  track(pen, edge, 14.0, express_orange)
  for stop in nearby {
    placed(pen, landing(stop), 0.0, 1.0, () => {
      if ride.staircase.stations.get(stop) is some(station) { draw_station(pen, station) }
      if stop == -1 { draw_name_board(pen, ride.staircase.title) }
      if stop == ride.staircase.stations.size { draw_depot(pen) }
    })
  }
}

pub fn draw_grid(pen: Pen, corner: Point, size: Point, spacing: F64) {
  pen.fill_style = "#24165010"
  for i in 0..=(size.x / spacing).to_int_clamped() {
    pen.fill_rect(corner.x + spacing * F64(i), corner.y, 1, size.y)
  }

  for i in 0..=(size.y / spacing).to_int_clamped() {
    pen.fill_rect(corner.x, corner.y + spacing * F64(i), size.x, 1)
  }
}

// The river, and the lines that aren't running tonight. Each joins up with the next landing's.
fn draw_rest_of_network(pen: Pen) {
  source = at(-520.0, 130.0)
  track(
    pen,
    [
      source,
      at(-260.0, 130.0),
      at(-180.0, 210.0),
      at(300.0, 210.0),
      at(550.0, 460.0),
      source + landing(1),
    ],
    38.0,
    "#ffe39a",
  )
  label(pen, "River Custard", at(-40.0, 211.0), 18.0, "#b98a2a")

  start = at(-760.0, -130.0)
  closed = [
    start,
    at(-620.0, -130.0),
    at(-430.0, 60.0),
    at(-430.0, 330.0),
    at(160.0, 330.0),
    at(290.0, 200.0),
    start + landing(1),
  ]
  track(pen, closed, 8.0, "#d9cbc6")
  for halt in [start, at(-525.0, -35.0), at(-430.0, 240.0), at(-130.0, 330.0)] {
    disc(pen, halt, 9.0, paper)
    stroke(pen, 4.0, "#c4b5b8")
  }
}

fn draw_station(pen: Pen, station: Station) {
  draw_bunting(pen)
  for line in station.lines {
    route = branch(station, line)
    beyond = [route[0] + at(-1500.0, 1570.0), route[0] + at(0.0, 70.0)]
    track(pen, route, 26.0, tint(line, opacity: 0.2))
    track(pen, beyond + route, 12.0, tint(line))
    station_dot(pen, route[0], 14.0)

    end = route[route.size - 1]
    draw_terminus(pen, line, end, 30.0)
    label(pen, line.terminus, end - at(0.0, 52.0), 22.0, tint(line, lightness: 82.0))
  }

  draw_name_board(pen, station.name)
}

// It hangs from the edge of the platform.
fn draw_bunting(pen: Pen) {
  for i in 0..10 {
    corner = at(250.0 + 25.0 * F64(i), 11.0)
    color = tint(Line.all[i % Line.all.size])
    polygon(pen, [corner, corner + at(24.0, 0.0), corner + at(12.0, 22.0)], color)
  }
}

table emblem(line: Line) -> Str {
  :raspberry => "🏖️"
  :blueberry => "✈️"
  :lemon     => "🎺"
  :grape     => "🔭"
  :mint      => "🦒"
}

pub fn draw_terminus(pen: Pen, line: Line, center: Point, radius: F64) {
  disc(pen, center, radius, "white")
  stroke(pen, radius / 4.0, tint(line))
  label(pen, emblem(line), center + at(0.0, radius / 12.0), radius, ink)
}

fn draw_name_board(pen: Pen, name: Str) {
  center = at(0.0, 64.0)
  disc(pen, center, 35.0, "white")
  stroke(pen, 12.0, express_orange)
  slab(pen, center, at(40.0 + 14.0 * F64(name.size), 36.0), 8.0, ink)
  label(pen, name, center + at(0.0, 1.0), 24.0, paper)
}

// A fridge that's big enough for a castle, with its door open and its light on.
fn draw_depot(pen: Pen) {
  (enamel, trim) = ("#e3f4fb", "#9cc4dc")
  for (x, width) in [(370.0, 170.0), (0.0, 570.0)] {
    slab(pen, at(x, -256.0), at(width, 488.0), 30.0, enamel)
    stroke(pen, 5.0, trim)
  }

  slab(pen, at(0.0, -250.0), at(526.0, 456.0), 20.0, "#5f8fc0")
  slab(pen, at(428.0, -250.0), at(12.0, 110.0), 6.0, trim)
  disc(pen, at(190.0, -420.0), 40.0, "#fff4dc55")
  disc(pen, at(190.0, -420.0), 18.0, paper)
  draw_name_board(pen, "The {depot}")
}
