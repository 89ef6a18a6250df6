// One ride down a staircase. Only two things ever happen to it: a tick passes, or it's squeezed.
import ./castle { Castle, is_no_wider }
import ./lines { Line }
import ./passengers { Exit, Passenger, line_caught }
import ./staircases { Staircase, Station }
import ./sway { bell_lean, ticks_per_second }

pub const flop_ticks = 240
const leaving_ticks = 190

// The castle flops down to a station, calls there, and waves its riders off before it leaves. After
// the last station it flops once more, into the depot.
pub type Phase = flopping | calling | leaving | ended

// `stop` is the station that the castle is at or is heading for. `clock` counts the ticks of the
// whole ride, and `phase_ticks` those of this phase.
pub type Ride {
  pub readonly staircase: Staircase,
  pub readonly stations: List<Station>,
  pub readonly passengers: List<Passenger>,
  pub readonly castle: Castle,
  pub readonly stop: Int = 0,
  pub readonly phase: Phase = :flopping,
  pub readonly phase_ticks: Int = 0,
  pub readonly clock: Int = 0,
}
  claim every passenger in @passengers { has_true_exit(passenger, @stations) }

// A party leaves by a line that calls at its station, and by its own line whenever that does.
spec fn has_true_exit(passenger: Passenger, stations: [Station]) -> Bool {
  exit = passenger.exit else return true
  station = stations.get(exit.station) else return false
  wanted = passenger.party.line
  station.lines.has(exit.line) and (exit.line == wanted) == station.lines.has(wanted)
}

pub fn Ride.new(staircase: Staircase) -> Ride {
  Ride {
    staircase,
    stations: staircase.stations(),
    passengers: staircase.bookings().map(((party, boards_at)) => Passenger { party, boards_at }),
    castle: Castle(staircase.lines()),
  }
}

// This is none on the way to the depot.
pub fn Ride.station(self) -> read Station? { @stations.get(@stop) }

// The parties in a line's tower, starting with the one on the roof, which is the next to be flung.
pub fn Ride.riding(self, line: Line) -> List<Passenger> {
  @passengers.filter(it => it.is_in_tower(line, @stop))
}

// The lines at this stop whose towers still hold somebody.
pub fn Ride.wanted(self) -> List<Line> {
  station = @station() else return []
  station.lines.filter(line => @passengers.any(it => it.is_in_tower(line, @stop)))
}

pub fn Ride.ticks_left(self) -> Int {
  whole_wait = @staircase.seconds * ticks_per_second
  match @phase {
    :flopping => whole_wait
    :calling => whole_wait - @phase_ticks
    :leaving | :ended => 0
  }
}

pub fn Ride.squeeze(edit self) {
  // A squeeze acts only through the jelly.
  claim identical(self, Ride { ..old self, castle: @castle })

  @castle.squeeze()
}

pub fn Ride.tick(edit self) {
  // Apart from the jolt of a landing, time alone never widens a swing.
  claim is_no_wider(@castle, old @castle) or (old @phase == :flopping and @phase == :calling)

  // Nobody appears, vanishes or changes their mind, and where a party got off is never rewritten.
  claim @passengers.size == old @passengers.size
  claim every i, before in old @passengers {
    @passengers[i].party == before.party and (before.exit is none or @passengers[i] == before)
  }

  // A party is flung only at a station, and only when its own tower has reached the bell.
  claim every i, before in old @passengers {
    @passengers[i] == before or (old @phase == :calling and is_at_bell(@castle, before.party.line))
  }

  // Its exit names the station that the castle was really at.
  claim every i, before in old @passengers {
    @passengers[i] == before or @passengers[i].exit?.station == old @stop
  }

  @clock += 1
  @phase_ticks += 1
  if @phase == :calling { @swing_towers() } else { @castle.smother() }
  if @is_phase_over() { @begin_next_phase() }
}

spec fn is_at_bell(castle: Castle, line: Line) -> Bool {
  any tower in castle.towers { tower.line == line and tower.sway.lean >= bell_lean }
}

fn Ride.swing_towers(edit self) {
  before = copy @castle.towers
  @castle.tick()
  for i in 0..before.size {
    tower = @castle.towers[i]
    if tower.sway.has_passed(bell_lean, before[i].sway) { @fling(tower.line) }
  }
}

fn Ride.fling(edit self, line: Line) {
  station = @station() else panic("the castle calls only at a station")
  index = @passengers.find_where(it => it.is_in_tower(line, @stop)) else return
  @passengers[index].exit = Exit { station: @stop, line: line_caught(station, line), tick: @clock }
}

fn Ride.is_phase_over(self) -> Bool {
  match @phase {
    :flopping => @phase_ticks >= flop_ticks
    :calling => @ticks_left() <= 0 or @wanted().is_empty()
    :leaving => @phase_ticks >= leaving_ticks
    :ended => false
  }
}

fn Ride.begin_next_phase(edit self) {
  @phase_ticks = 0
  @phase = match @phase {
    :flopping if @stop < @stations.size => :calling
    :calling => :leaving
    :leaving => :flopping
    :flopping | :ended => :ended
  }

  if @phase == :calling { @castle.land() }
  if @phase == :flopping { @stop += 1 }
}
