// How a ride turned out, as the closing map tells it.
import ./lines { Line }
import ./passengers { Passenger, Tally, tally }
import ./ride { Ride }
import ./staircases { depot }
import ./sway { ticks_per_second }

pub type Destination = terminus(Line) | depot

pub fn Destination.title(self) -> Text {
  match self {
    :terminus(line) => line.terminus
    :depot => depot
  }
}

pub fn destination_of(passenger: Passenger) -> Destination {
  if passenger.exit is some(exit) { :terminus(exit.line) } else { :depot }
}

// The places that the closing map shows.
pub fn destinations(ride: Ride) -> List<Destination> {
  // Nobody ends up off the map, and no place is on it twice.
  claim every passenger in ride.passengers {
    result.has(if passenger.exit is some(exit) { :terminus(exit.line) } else { :depot })
  }

  claim every later, place in result {
    every earlier in 0..later { result[earlier] != place }
  }

  ride.staircase.lines().map(line => Destination.terminus(line)) + [Destination.depot]
}

pub fn arrivals(passengers: [Passenger], place: Destination) -> List<Passenger> {
  // A party is listed at the end of the line that it really caught, and nowhere else.
  claim every passenger in passengers {
    result.has(passenger) == match place {
      :terminus(line) => passenger.exit?.line == line
      :depot => passenger.exit is none
    }
  }

  claim every passenger in result { passengers.has(passenger) }

  // Nobody is listed twice.
  claim every passenger in result {
    result.count(it => it == passenger) == passengers.count(it => it == passenger)
  }

  passengers.filter(it => destination_of(it) == place)
}

pub type Stars = Int where 0 <= it <= 3

pub fn stars(home: Int, total: Int) -> Stars {
  claim (result == 3) == (home == total)

  // A saved record could be any number.
  claim never panics

  if home == total { return 3 }
  if home >= total - total / 3 { 2 } else if home >= total.ceil_div(3) { 1 } else { 0 }
}

pub proof fn three_stars_mean_everybody_home(passengers: [Passenger]) {
  claim (stars(tally(passengers).home, tally(passengers).total()) == 3)
    == every passenger in passengers { passenger.exit?.line == passenger.party.line }
}

pub fn headline(score: Tally) -> Text {
  match stars(score.home, score.total()) {
    3 => "Everybody home!"
    2 => "A good service, mostly"
    1 => "Minor wobbles on all lines"
    else => if score.astray > score.aboard {
      "A mystery tour"
    } else {
      "A cold night in the {depot}"
    }
  }
}

pub fn in_seconds(ticks: Int) -> Text { "{(F64(ticks) / F64(ticks_per_second)).to_fixed(2)} s" }

expect [1, 2731, 3705, 12000].map(in_seconds) == ["0.01 s", "27.31 s", "37.05 s", "120.00 s"]
expect [0, 13, 14, 27, 28, 40, 41].map(home => stars(home, 41)) == [0, 0, 1, 1, 2, 2, 3]
expect [20, 21, 41, 42].map(home => stars(home, 63)) == [0, 1, 1, 2]
