import ../rules/nights { staircases_of }
import ../rules/outcome { destinations }
import ../rules/passengers { tally }
import ../rules/staircases { Classic }

test "every rider has a place on the map, even if they all end up together" {
  ride = Ride(Classic.all[each(0..5)].staircase())
  for place in destinations(ride) {
    ground = yard(ride, place)
    for riders in 1..=tally(ride.passengers).total() {
      last = ground.feet(riders - 1, ground.scale(riders))
      expect 0.0 < last.x < ground.corner.x + ground.size.x <= map_size.x
      expect 0.0 < last.y <= ground.corner.y + ground.size.y <= map_size.y
    }
  }
}

fn are_apart(one: Yard, other: Yard) -> Bool {
  gap = other.corner - one.corner
  not (-other.size.x < gap.x < one.size.x and -other.size.y < gap.y < one.size.y)
}

test "each crowd stands beside its own destination, and clear of the other crowds" {
  ride = Ride(Classic.all[each(0..5)].staircase())
  for place in destinations(ride) {
    ground = yard(ride, place)
    top_corners = [ground.corner, ground.corner + at(ground.size.x, 0.0)]
    expect top_corners.any(it => it.distance(destination_spot(ride, place)) < 50.0)
    expect destinations(ride).all(other => other == place or are_apart(ground, yard(ride, other)))
  }
}

test "no rider stands on another, in a crowd of any size" {
  ground =
    yard(Ride(Classic.midnight.staircase()), each(Destination.terminus(:mint), Destination.depot))
  for riders in 1..=100 {
    scale = ground.scale(riders)
    for later in 0..riders {
      for earlier in 0..later {
        expect ground.feet(earlier, scale).distance(ground.feet(later, scale)) > 18.0 * scale
      }
    }
  }
}

test "each line runs from its station to its own terminus" {
  ride = Ride(Classic.all[each(0..5)].staircase())
  for index, station in ride.staircase.stations {
    for line in station.lines {
      route = line_route(ride, index, line)
      aside = if station.lines.size == 1 { 0.0 } else { 11.0 }
      expect route[0].distance(station_spot(ride, index)) == aside
      expect route.last() == destination_spot(ride, :terminus(line))
    }
  }
}

fn distance_to_route(spot: Point, route: [Point]) -> F64 {
  stretches = List.filled_by(route.size - 1, i => {
    (way, offset) = (route[i + 1] - route[i], spot - route[i])
    share = (offset.x * way.x + offset.y * way.y) / max(way.x * way.x + way.y * way.y, 0.000001)
    route[i].toward(route[i + 1], share.clamp(0.0, 1.0)).distance(spot)
  })

  stretches.min() else panic("no route")
}

// A line is 9 wide, so one that's 18 away leaves a line's width of paper between them.
fn expect_clear_bends(ride: Ride) {
  (routes, express) = (line_routes(ride), express_route(ride))
  signs = destinations(ride).map(place => destination_spot(ride, place))
  for (line, route) in routes {
    for bend in route[1..route.size - 1] {
      for (other, other_route) in routes {
        if other != line { expect distance_to_route(bend, other_route) >= 18.0 }
      }

      // The stations are on the express, and a line leaves its own by more than a stub.
      expect distance_to_route(bend, express) > 30.0

      // A terminus's sign reaches just over 28 from its middle.
      for sign in signs { expect bend.distance(sign) > 32.7 }
    }
  }
}

test "every bend and fork is clear of the other lines, the express, the stations and the termini" {
  expect_clear_bends(Ride(Classic.all[each(0..5)].staircase()))
}

// A ride on each staircase that any night has, leaving out those that differ only in their names.
fn every_nightly_ride() -> List<Ride> {
  var rides = Map<List<List<Line>>, Ride>()
  for night in 1..=9999 {
    for staircase in staircases_of(night) {
      calls = staircase.stations.map(it => it.lines)
      if not rides.has(calls) { rides[calls] = Ride(staircase) }
    }
  }

  rides.values()
}

test "on every night, every bend and fork is clear of everything else on the map" {
  set_time_limit(5m)
  for ride in every_nightly_ride() { expect_clear_bends(ride) }
}

test "on every night, each crowd has its room, between its own title and the next" {
  set_time_limit(5m)
  for ride in every_nightly_ride() {
    termini = ride.staircase.lines().map(line => Destination.terminus(line))
    var free_from = 0.0
    for place in termini.sorted_by(it => destination_spot(ride, it).y.to_int_clamped()) {
      // A title reaches 29 above its terminus.
      expect destination_spot(ride, place).y - 29.0 > free_from
      free_from = yard(ride, place).corner.y + yard(ride, place).size.y
    }

    expect free_from <= map_size.y
  }
}

test "the classic maps have their termini evenly spaced, and their lines in order at each station" {
  ride = Ride(Classic.all[each(0..5)].staircase())
  lines = lines_by_row(ride)
  for line in lines {
    expect destination_spot(ride, :terminus(line)).y
      == 20.0 + 680.0 * (F64(row_of(lines, line)) + 0.4) / F64(lines.size)
  }

  for index, station in ride.staircase.stations {
    routes = station.lines.sorted_by(it => row_of(lines, it)).map(it => line_route(ride, index, it))
    expect routes[0][0].y <= routes[routes.size - 1][0].y
  }
}
