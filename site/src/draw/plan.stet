// Where things are on the closing map. The staircase is on the left, and the termini on the right.
import ../rules/lines { Line }
import ../rules/outcome { Destination }
import ../rules/ride { Ride }
import ./point { Point, at }

pub const map_size = at(820.0, 780.0)

// Every staircase is equally wide, which leaves the lines their room however many stations it has.
pub fn tread(ride: Ride) -> F64 { 144.0 / F64(ride.stations.size) }

// These heights keep a line that leaves a station clear of any that turns off for a terminus.
pub fn station_spot(ride: Ride, station: Int) -> Point {
  at(
    194.0 + tread(ride) * F64(station + 1),
    57.0 + 400.0 * F64(station) / F64(ride.stations.size - 1),
  )
}

// The express turns down a step at each station, and ends at the depot.
pub fn express_route(ride: Ride) -> List<Point> {
  var route = List<Point>()
  for station in 0..ride.stations.size {
    spot = station_spot(ride, station)
    route.extend([spot - at(tread(ride), 0.0), spot])
  }

  [route[0] - at(0.0, 44.0)] + route + [destination_spot(ride, :depot)]
}

// The termini are in the order of their lines' stations, so that few lines have to cross.
fn row_of(ride: Ride, line: Line) -> Int {
  lines = ride.staircase.lines().sorted_by(it => {
    first = ride.stations.find_where(station => station.lines.has(it)) else 0
    first + (ride.stations.find_last_where(station => station.lines.has(it)) else 0)
  })

  lines.find(line) else panic("the staircase has no such line")
}

pub fn destination_spot(ride: Ride, place: Destination) -> Point {
  match place {
    :depot => at(station_spot(ride, ride.stations.size - 1).x, 690.0)
    :terminus(line) => {
      at(545.0, 20.0 + 680.0 * (F64(row_of(ride, line)) + 0.4) / F64(ride.castle.towers.size))
    }
  }
}

// A line's way from a station to its terminus. Each line has a column of its own to run up or down,
// with room for a bend between it and the next.
pub fn line_route(ride: Ride, station: Int, line: Line) -> List<Point> {
  row = row_of(ride, line)
  side = ride.stations[station].lines.sum(other => (row - row_of(ride, other)).clamp(-1, 1))
  start = station_spot(ride, station) + at(0.0, 11.0 * F64(side))
  end = destination_spot(ride, :terminus(line))
  column = 498.0 - 112.0 * F64(row) / F64(ride.castle.towers.size - 1)
  bevel = ((end.y - start.y) / 2.0).clamp(-10.0, 10.0)
  [
    start,
    at(column - bevel.abs(), start.y),
    at(column, start.y + bevel),
    at(column, end.y - bevel),
    at(column + bevel.abs(), end.y),
    end,
  ]
}

// Every line's way from each of its stations.
pub fn line_routes(ride: Ride) -> List<(Line, List<Point>)> {
  var routes = List<(Line, List<Point>)>()
  for index, station in ride.stations {
    for line in station.lines { routes.push((line, line_route(ride, index, line))) }
  }

  routes
}

// The ground on which a destination's riders stand.
pub data Yard { corner: Point, size: Point }

pub fn yard(ride: Ride, place: Destination) -> Yard {
  spot = destination_spot(ride, place)
  match place {
    :depot => Yard { corner: spot - at(300.0, 24.0), size: at(260.0, 94.0) }
    :terminus(_) => Yard { corner: spot + at(38.0, 14.0), size: at(220.0, 86.0) }
  }
}

// The room that one rider takes, at a scale of 1.
const elbow_room = at(21.0, 42.0)

// Riders are drawn as large as they can be while they all fit.
pub fn Yard.scale(self, riders: Int) -> F64 {
  var scale = 1.4
  while @columns(scale) * (@size.y / (elbow_room.y * scale)).to_int_clamped() < riders {
    scale *= 0.97
  }

  scale
}

fn Yard.columns(self, scale: F64) -> Int { (@size.x / (elbow_room.x * scale)).to_int_clamped() }

pub fn Yard.feet(self, rider: Int, scale: F64) -> Point {
  (column, row) = (rider % @columns(scale), rider / @columns(scale))
  @corner + at(elbow_room.x * (F64(column) + 0.5), elbow_room.y * F64(row + 1)) * scale
}
