// Where each party gets off, and where that takes it.
import json { Json }
import ./lines { Line }
import ./parties { Party }
import ./staircases { Station }

// The station at which a party was flung off, the line that it caught there, and when.
pub data Exit { station: Int, line: Line, tick: Int }

pub data Passenger { party: Party, boards_at: Int, exit: Exit? = none }

pub type Fate = home | astray | aboard

pub fn Passenger.fate(self) -> Fate {
  exit = @exit else return :aboard
  if exit.line == @party.line { :home } else { :astray }
}

// Whether the party is in this line's tower when the castle is at this station.
pub fn Passenger.is_in_tower(self, line: Line, station: Int) -> Bool {
  @party.line == line and @boards_at <= station and @exit is none
}

// The line that a party catches when it lands on this station's platform.
pub fn line_caught(station: Station, wanted: Line) -> Line {
  claim station.lines.has(result)
  claim (result == wanted) == station.lines.has(wanted)

  if station.lines.has(wanted) { wanted } else { station.lines[0] }
}

// These count riders, and not parties.
pub data Tally { home: Int = 0, astray: Int = 0, aboard: Int = 0 }
pub Tally is Json

pub fn Tally.total(self) -> Int { @home + @astray + @aboard }

pub fn tally(passengers: [Passenger]) -> Tally {
  // Nobody is lost or counted twice, and only those who caught their own line count as home.
  claim result.home + result.astray + result.aboard == passengers.sum(it => it.party.riders)
  claim result.home == passengers.sum(it => {
    if it.exit is some(exit) and exit.line == it.party.line { it.party.riders } else { 0 }
  })

  claim result.aboard == passengers.sum(it => if it.exit is none { it.party.riders } else { 0 })

  var counted = Tally {}
  for passenger in passengers {
    match passenger.fate() {
      :home => counted.home += passenger.party.riders
      :astray => counted.astray += passenger.party.riders
      :aboard => counted.aboard += passenger.party.riders
    }
  }

  counted
}
