// Rides that need no page.
import ../rules/lines { Line }
import ../rules/nights { Night }
import ../rules/ride { Ride }
import ../rules/staircases { Staircase, Station }

// Lets time pass, with no taps, until the castle has been at this stop for this many ticks.
pub fn tick_until(edit ride: Ride, stop: Int, ticks: Int) {
  while ride.stop < stop or ride.phase != :calling or ride.phase_ticks < ticks { ride.tick() }
}

// A ride that has been at its first station for this many ticks.
pub fn after_landing(staircase: Staircase, ticks: Int = 0) -> Ride {
  var ride = Ride(staircase)
  tick_until(edit ride, 0, ticks)
  ride
}

// A ride for each castle that a staircase can have, which is any three towers or more.
pub fn every_castle() -> List<Ride> {
  choices = List.filled_by(32, bits => Line.all.filter(line => (bits >> Int(line)) & 1 == 1))
  choices.filter(lines => lines.size >= 3).map(lines => {
    Ride(Staircase { title: "", seconds: 1, stations: [Station { name: "", lines }] })
  })
}

// Each of these maps has an interchange whose lines both climb. The first has three termini, and
// the others have theirs moved down as far as any such map does.
pub const awkward_maps: List<(Night, Int)> = [(6, 0), (23, 1), (67, 2)]
