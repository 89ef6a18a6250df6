// Where things are on the closing map. The staircase is on the left, and the termini on the right.
import ../rules/lines { Line }
import ../rules/outcome { Destination }
import ../rules/ride { Ride }
import ../rules/staircases { Station }
import ./point { Point, at }

pub const map_size = at(820.0, 780.0)
const termini_x = 545.0

// Every staircase is equally wide, which leaves the lines their room however many stations it has.
pub fn tread(ride: Ride) -> F64 { 144.0 / F64(ride.staircase.stations.size) }

// Even six interchanges would leave a terminus's line room to run between each and the next.
pub fn station_spot(ride: Ride, station: Int) -> Point {
  at(
    194.0 + tread(ride) * F64(station + 1),
    57.0 + 400.0 * F64(station) / F64(ride.staircase.stations.size - 1),
  )
}

// The express turns down a step at each station, and ends at the depot.
pub fn express_route(ride: Ride) -> List<Point> {
  var route = List<Point>()
  for station in 0..ride.staircase.stations.size {
    spot = station_spot(ride, station)
    route.extend([spot - at(tread(ride), 0.0), spot])
  }

  [route[0] - at(0.0, 44.0)] + route + [destination_spot(ride, :depot)]
}

// The termini are in the order of their lines' stations, so that few lines have to cross.
fn lines_by_row(ride: Ride) -> List<Line> {
  ride.staircase.lines().sorted_by(it => {
    first = ride.staircase.stations.find_where(station => station.lines.has(it)) else 0
    first + (ride.staircase.stations.find_last_where(station => station.lines.has(it)) else 0)
  })
}

fn row_of(rows: [Line], line: Line) -> Int {
  rows.find(line) else panic("the staircase has no such line")
}

// How far below a station's middle a line leaves it, with the lines in the order of their termini.
fn offset_at(station: Station, rows: [Line], line: Line) -> F64 {
  11.0 * F64(station.lines.sum(other => (row_of(rows, line) - row_of(rows, other)).clamp(-1, 1)))
}

// A terminus needs this much height for its title and its crowd.
const row_height = 131.0

// Two level stretches this far apart have room between them for a bend.
const headroom = 28.5

// The termini are evenly spaced where they can be. But a line that's bound for a higher one runs
// out past the columns of those below, so each of those moves down until it's clear of such lines.
fn terminus_heights(ride: Ride, rows: [Line]) -> List<F64> {
  var heights = List<F64>()
  for row in 0..rows.size {
    var height = 20.0 + 680.0 * (F64(row) + 0.4) / F64(rows.size)
    if heights.last() is some(above) { height = max(height, above + row_height) }
    for index, station in ride.staircase.stations {
      for line in rows[..row] {
        if not station.lines.has(line) { continue }
        level = station_spot(ride, index).y + offset_at(station, rows, line)
        if (height - level).abs() < headroom { height = level + headroom }
      }
    }

    heights.push(height)
  }

  heights
}

pub fn destination_spot(ride: Ride, place: Destination) -> Point {
  match place {
    :depot => at(station_spot(ride, ride.staircase.stations.size - 1).x, 690.0)
    :terminus(line) => {
      rows = lines_by_row(ride)
      at(termini_x, terminus_heights(ride, rows)[row_of(rows, line)])
    }
  }
}

// A line's way from a station to its terminus. Each line has a column of its own to run up or down,
// with room for a bend between it and the next.
pub fn line_route(ride: Ride, station: Int, line: Line) -> List<Point> {
  rows = lines_by_row(ride)
  (row, heights) = (row_of(rows, line), terminus_heights(ride, rows))
  (here, spot) = (ride.staircase.stations[station], station_spot(ride, station))

  // Two lines that both climb change sides, or one would pass under the other at its first bend.
  do_all_climb = here.lines.all(it => heights[row_of(rows, it)] < spot.y)
  start = spot + at(0.0, offset_at(here, rows, line) * if do_all_climb { -1.0 } else { 1.0 })
  end = at(termini_x, heights[row])
  column = 498.0 - 112.0 * F64(row) / F64(ride.castle.towers.size - 1)
  bevel = ((end.y - start.y) / 2.0).clamp(-10.0, 10.0)
  [
    start,
    at(column - bevel.abs(), start.y),
    at(column, start.y + bevel),
    at(column, end.y - bevel),
    at(column + bevel.abs(), end.y),
    end,
  ]
}

// Every line's way from each of its stations.
pub fn line_routes(ride: Ride) -> List<(Line, List<Point>)> {
  var routes = List<(Line, List<Point>)>()
  for index, station in ride.staircase.stations {
    for line in station.lines { routes.push((line, line_route(ride, index, line))) }
  }

  routes
}

// The ground on which a destination's riders stand.
pub data Yard { corner: Point, size: Point }

pub fn yard(ride: Ride, place: Destination) -> Yard {
  spot = destination_spot(ride, place)
  match place {
    :depot => Yard { corner: spot - at(300.0, 24.0), size: at(260.0, 94.0) }
    :terminus(_) => Yard { corner: spot + at(38.0, 14.0), size: at(220.0, 86.0) }
  }
}

// The room that one rider takes, at a scale of 1.
const elbow_room = at(21.0, 42.0)

// Riders are drawn as large as they can be while they all fit.
pub fn Yard.scale(self, riders: Int) -> F64 {
  var scale = 1.4
  while @columns(scale) * (@size.y / (elbow_room.y * scale)).to_int_clamped() < riders {
    scale *= 0.97
  }

  scale
}

fn Yard.columns(self, scale: F64) -> Int { (@size.x / (elbow_room.x * scale)).to_int_clamped() }

pub fn Yard.feet(self, rider: Int, scale: F64) -> Point {
  (column, row) = (rider % @columns(scale), rider / @columns(scale))
  @corner + at(elbow_room.x * (F64(column) + 0.5), elbow_room.y * F64(row + 1)) * scale
}
