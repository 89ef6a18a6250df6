import ../rules/outcome { destinations }
import ../rules/passengers { tally }
import ../rules/staircases { Classic }
import ./point { along }

test "every rider has a place on the map, even if they all end up together" {
  ride = Ride(Classic.all[each(0..5)].staircase())
  for place in destinations(ride) {
    ground = yard(ride, place)
    for riders in 1..=tally(ride.passengers).total() {
      last = ground.feet(riders - 1, ground.scale(riders))
      expect 0.0 < last.x < ground.corner.x + ground.size.x <= map_size.x
      expect 0.0 < last.y <= ground.corner.y + ground.size.y <= map_size.y
    }
  }
}

fn are_apart(one: Yard, other: Yard) -> Bool {
  gap = other.corner - one.corner
  not (-other.size.x < gap.x < one.size.x and -other.size.y < gap.y < one.size.y)
}

test "each crowd stands beside its own destination, and clear of the other crowds" {
  ride = Ride(Classic.all[each(0..5)].staircase())
  for place in destinations(ride) {
    ground = yard(ride, place)
    top_corners = [ground.corner, ground.corner + at(ground.size.x, 0.0)]
    expect top_corners.any(it => it.distance(destination_spot(ride, place)) < 50.0)
    expect destinations(ride).all(other => other == place or are_apart(ground, yard(ride, other)))
  }
}

test "no rider stands on another, in a crowd of any size" {
  ground =
    yard(Ride(Classic.midnight.staircase()), each(Destination.terminus(:mint), Destination.depot))
  for riders in 1..=100 {
    scale = ground.scale(riders)
    for later in 0..riders {
      for earlier in 0..later {
        expect ground.feet(earlier, scale).distance(ground.feet(later, scale)) > 18.0 * scale
      }
    }
  }
}

test "each line runs from its station to its own terminus" {
  ride = Ride(Classic.all[each(0..5)].staircase())
  for index, station in ride.stations {
    for line in station.lines {
      route = line_route(ride, index, line)
      aside = if station.lines.size == 1 { 0.0 } else { 11.0 }
      expect route[0].distance(station_spot(ride, index)) == aside
      expect route.last() == destination_spot(ride, :terminus(line))
    }
  }
}

fn distance_to_route(spot: Point, route: [Point]) -> F64 {
  List.filled_by(1000, i => along(route, F64(i) / 999.0).distance(spot)).min()
    else panic("no route")
}

// A line is 9 wide, so one that's 18 away leaves a line's width of paper between them.
test "every bend and fork is clear of the other lines, the express, the stations and the termini" {
  ride = Ride(Classic.all[each(0..5)].staircase())
  for (line, route) in line_routes(ride) {
    for bend in route[1..route.size - 1] {
      for (other, other_route) in line_routes(ride) {
        if other != line { expect distance_to_route(bend, other_route) > 18.0 }
      }

      // The stations are on the express, and a line leaves its own by more than a stub.
      expect distance_to_route(bend, express_route(ride)) > 30.0

      // A terminus's sign reaches just over 28 from its middle.
      for place in destinations(ride) { expect bend.distance(destination_spot(ride, place)) > 32.7 }
    }
  }
}
