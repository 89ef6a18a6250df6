// How a ride turned out, as the closing map tells it.
import ./lines { Line }
import ./passengers { Passenger, Tally }
import ./staircases { depot }

pub type Destination = terminus(Line) | depot

pub fn Destination.title(self) -> Text {
  match self {
    :terminus(line) => line.terminus
    :depot => depot
  }
}

pub fn destination_of(passenger: Passenger) -> Destination {
  if passenger.exit is some(exit) { :terminus(exit.line) } else { :depot }
}

pub fn arrivals(passengers: [Passenger], place: Destination) -> List<Passenger> {
  // A party is listed at the end of the line that it really caught, and nowhere else.
  claim every passenger in passengers {
    result.has(passenger) == match place {
      :terminus(line) => passenger.exit?.line == line
      :depot => passenger.exit is none
    }
  }

  claim every passenger in result { passengers.has(passenger) }

  passengers.filter(it => destination_of(it) == place)
}

pub type Stars = Int where 0 <= it <= 3

pub fn stars(home: Int, total: Int) -> Stars {
  claim (result == 3) == (home == total)

  if home == total { return 3 }
  if 3 * home >= 2 * total { 2 } else if 3 * home >= total { 1 } else { 0 }
}

pub fn headline(tally: Tally) -> Text {
  match stars(tally.home, tally.total()) {
    3 => "Everybody home!"
    2 => "A good service, mostly"
    1 => "Minor wobbles on all lines"
    else => if tally.astray > tally.aboard {
      "A mystery tour"
    } else {
      "A cold night in the {depot}"
    }
  }
}

expect [0, 13, 14, 27, 28, 40, 41].map(home => stars(home, 41)) == [0, 0, 1, 1, 2, 2, 3]
