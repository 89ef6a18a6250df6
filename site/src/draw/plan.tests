import ../rules/passengers { tally }
import ../rules/staircases { Staircase }

test "every rider has a place on the map, even if they all end up together" {
  ride = Ride(Staircase.all[each(0..5)])
  for place in ride.staircase.lines().map(line => Destination.terminus(line))
      + [Destination.depot] {
    ground = yard(ride, place)
    for riders in 1..=tally(ride.passengers).total() {
      last = ground.feet(riders - 1, ground.scale(riders))
      expect 0.0 < last.x < ground.corner.x + ground.size.x <= map_size.x
      expect 0.0 < last.y <= ground.corner.y + ground.size.y <= map_size.y
    }
  }
}

test "each line runs from its station to its own terminus" {
  ride = Ride(Staircase.all[each(0..5)])
  for index, station in ride.stations {
    for line in station.lines {
      route = line_route(ride, index, line)
      expect route[0].distance(station_spot(ride, index)) < 7.0
      expect route.last() == destination_spot(ride, :terminus(line))
    }
  }
}
