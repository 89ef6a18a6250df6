// What a staircase is, and the five classic ones, with their stations and their timetables.
import ./lines { Line }
import ./parties { Party, parties_for }

const parties_per_call = 3

// The castle spends the night here, with anyone who's still aboard.
pub const depot = "Fridge"

// Anyone who's flung off here and wants none of these lines is swept onto the first of them.
pub data Station { name: Text, lines: List<Line> } where lines.size > 0

// `seconds` is how long the castle waits at each station.
pub data Staircase { title: Text, seconds: Int, stations: List<Station> }

pub table Classic | title: Str           | seconds: Int | blurb: Str {
  trifle          | "Trifle Steps"       | 30           | "Three towers, and no hurry"
  sundae          | "Sundae Stairs"      | 22           | "A fourth tower, and a quicker beat"
  parfait         | "Parfait Parade"     | 26           | "Interchanges: two rhythms at once"
  bombe           | "Bombe Cascade"      | 20           | "Close rhythms on a brisk timetable"
  midnight        | "The Midnight Mould" | 16           | "All interchanges, and no dawdling"
}

pub fn Classic.staircase(self) -> Staircase {
  Staircase { title: @title, seconds: @seconds, stations: @stations() }
}

pub fn Classic.next(self) -> Classic? { Classic.all.get(Int(self) + 1) }

fn station(name: Str, lines: [Line]) -> Station { Station { name, lines } }

fn Classic.stations(self) -> List<Station> {
  match self {
    :trifle => [
      station("Custard Cross", [:blueberry]),
      station("Wibbledon", [:raspberry]),
      station("Oompah Circus", [:lemon]),
      station("Spoon Lane", [:blueberry]),
    ]
    :sundae => [
      station("Sprinkle Hill", [:blueberry]),
      station("Wobbley Park", [:grape]),
      station("Quiver Street", [:lemon]),
      station("Cherry Top", [:raspberry]),
      station("Waferloo", [:grape]),
      station("Tooting Horn", [:lemon]),
    ]
    :parfait => [
      station("Jiggle Row", [:mint]),
      station("Double Cream", [:raspberry, :lemon]),
      station("Puddington", [:blueberry]),
      station("Twin Scoops", [:blueberry, :grape]),
      station("Piccajelly", [:lemon, :mint]),
    ]
    :bombe => [
      station("Jam Bridge", [:grape]),
      station("Aspic Arch", [:blueberry, :mint]),
      station("Meringue Gate", [:lemon]),
      station("Fool's Junction", [:raspberry, :grape]),
      station("Tremble Bar", [:mint]),
      station("Gelatin & Castle", [:blueberry, :lemon]),
    ]
    :midnight => [
      station("Lantern Junction", [:blueberry, :grape]),
      station("Saint Pancake", [:raspberry, :lemon]),
      station("Confetti Common", [:grape, :mint]),
      station("Last Orders", [:lemon, :mint]),
      station("Grand Wobble", [:raspberry, :blueberry]),
    ]
  }
}

// The lines that the staircase connects with, which are the castle's towers.
pub fn Staircase.lines(self) -> List<Line> {
  Line.all.filter(line => @stations.any(it => it.lines.has(line)))
}

pub fn Staircase.riders(self) -> Int { @bookings().sum(((party, _)) => party.riders) }

// Each party, with the first station at which it's aboard. A tower fills up again as soon as it has
// passed its line's station, if there's another further down.
pub fn Staircase.bookings(self) -> List<(Party, Int)> {
  var bookings = List<(Party, Int)>()
  for line in Line.all {
    parties = parties_for(line)
    var booked = 0, boards_at = 0
    for index, stop in @stations {
      if not stop.lines.has(line) { continue }
      for party in parties[booked..booked + parties_per_call] { bookings.push((party, boards_at)) }
      booked += parties_per_call
      boards_at = index + 1
    }
  }

  bookings
}
