// One ride down a staircase. Only three things ever happen to it: a tick passes, it's squeezed, or
// it's carried on after a pause.
import ./castle { Castle, Tower, has_just_landed, has_swung_freely, is_no_wider, is_squeezed_once }
import ./lines { Line }
import ./passengers { Exit, Passenger, line_caught }
import ./staircases { Staircase, Station }
import ./sway { bell_lean, ticks_per_second }

pub const flop_ticks = 240
const leaving_ticks = 190
const run_up_ticks = 3 * ticks_per_second

// The castle flops down to a station, calls there, and waves its riders off before it leaves. After
// the last station it flops once more, into the depot.
pub type Phase = flopping | calling | leaving | ended

// `stop` is the station that the castle is at or is heading for. `clock` counts the ticks of the
// whole ride, and `phase_ticks` those of this phase. `open_ticks` is the ride's time.
// `run_up_left` counts down the ticks of a run-up, in which the call stands still. The clock goes
// on, so that riders who were in the air come down.
pub type Ride {
  pub readonly staircase: Staircase,
  pub readonly passengers: List<Passenger>,
  pub readonly castle: Castle,
  pub readonly stop: Int = 0,
  pub readonly phase: Phase = :flopping,
  pub readonly phase_ticks: Int = 0,
  pub readonly clock: Int = 0,
  pub readonly open_ticks: Int = 0,
  pub readonly run_up_left: Int = 0,
}
  // There's a run-up only at open doors.
  claim @run_up_left == 0 or (@run_up_left > 0 and @phase == :calling)
  claim every passenger in @passengers { has_true_exit(passenger, @staircase.stations) }
  // No line has two towers.
  claim every later, tower in @castle.towers {
    every earlier in 0..later { @castle.towers[earlier].line != tower.line }
  }

// A party leaves by a line that calls at its station, and by its own line whenever that does.
spec fn has_true_exit(passenger: Passenger, stations: [Station]) -> Bool {
  exit = passenger.exit else return true
  station = stations.get(exit.station) else return false
  wanted = passenger.party.line
  station.lines.has(exit.line) and (exit.line == wanted) == station.lines.has(wanted)
}

pub fn Ride.new(staircase: Staircase) -> Ride {
  // Every party that's booked sets off, and none has got anywhere yet.
  claim result.passengers.map(it => (it.party, it.boards_at)) == staircase.bookings()
  claim every passenger in result.passengers { passenger.exit is none }
  claim result.stop == 0 and result.phase == :flopping and result.open_ticks == 0
  claim result.run_up_left == 0

  // It's the staircase that was chosen, with a tower for each of its lines.
  claim result.staircase == staircase
  claim result.castle.towers.map(it => it.line) == staircase.lines()

  Ride {
    staircase,
    passengers: staircase.bookings().map(((party, boards_at)) => Passenger { party, boards_at }),
    castle: Castle(staircase.lines()),
  }
}

// This is none on the way to the depot.
pub fn Ride.station(self) -> read Station? { @staircase.stations.get(@stop) }

// The parties in a line's tower, starting with the one on the roof, which is the next to be flung.
pub fn Ride.riding(self, line: Line) -> List<Passenger> {
  claim result == @passengers.filter(it => it.party.line == line and is_aboard(it, @stop))
  claim every i, passenger in @passengers {
    if passenger.party.line == line and is_on_roof(@passengers, i, @stop) {
      result.first() == passenger
    }
  }

  @passengers.filter(it => it.is_in_tower(line, @stop))
}

spec fn is_aboard(passenger: Passenger, stop: Int) -> Bool {
  passenger.boards_at <= stop and passenger.exit is none
}

// Whether the party at this index is aboard, with nobody ahead of it in its tower. So a party on a
// roof has boarded, and no roof has two.
spec fn is_on_roof(passengers: [Passenger], index: Int, stop: Int) -> Bool {
  passenger = passengers.get(index) else return false
  is_aboard(passenger, stop) and every ahead in 0..index {
    passengers[ahead].party.line != passenger.party.line or not is_aboard(passengers[ahead], stop)
  }
}

// The lines at this stop whose towers still hold somebody.
pub fn Ride.wanted(self) -> List<Line> {
  // The hoops and beads go by this, so they never call for a tower whose riders would go astray,
  // nor leave out one whose riders are waiting.
  claim every line: Line {
    result.has(line)
      == (@staircase.stations.get(@stop) is some(here)
        and here.lines.has(line)
        and any passenger in @passengers {
          passenger.party.line == line and is_aboard(passenger, @stop)
        })
  }

  station = @station() else return []
  station.lines.filter(line => @passengers.any(it => it.is_in_tower(line, @stop)))
}

pub fn Ride.ticks_left(self) -> Int {
  whole_wait = @staircase.seconds * ticks_per_second
  match @phase {
    :flopping => whole_wait
    :calling => whole_wait - @phase_ticks
    :leaving | :ended => 0
  }
}

pub fn Ride.is_in_run_up(self) -> Bool { @run_up_left > 0 }

// The towers as they're seen and heard. In a run-up the castle is kept as it was paused, and these
// sway up to it, so that a pause can neither spend a swing nor bring a fling nearer.
pub fn Ride.shown_towers(self) -> List<Tower> {
  claim if @run_up_left == 0 { result == @castle.towers }

  if not @is_in_run_up() { return @castle.towers }
  @castle.towers.map(tower => tower.wound_back(@run_up_left))
}

// Call this when a pause ends.
pub fn Ride.carry_on(edit self) {
  // Open doors get a whole run-up of three seconds, even if one had begun. Nothing else changes.
  claim @run_up_left == if @phase == :calling { 3 * ticks_per_second } else { 0 }
  claim identical(self, Ride { ..old self, run_up_left: @run_up_left })

  if @phase == :calling { @run_up_left = run_up_ticks }
}

pub fn Ride.squeeze(edit self) {
  // The castle gets one squeeze, however well it was timed, and nothing else changes. In a run-up
  // nothing changes at all.
  claim if @run_up_left == 0 {
    is_squeezed_once(@castle, old @castle)
  } else {
    identical(self, old self)
  }

  claim identical(self, Ride { ..old self, castle: @castle })

  if not @is_in_run_up() { @castle.squeeze() }
}

pub fn Ride.tick(edit self) {
  // These are spelled out after the code, in the same order.
  claim only_counts_down_a_run_up(self, old self)
  claim keeps_time(self, old self)
  claim keeps_to_the_timetable(self, old self)
  claim sways_honestly(self, old self)
  claim keeps_every_party(self, old self)
  claim flings_just_at_a_bell(self, old self)
  claim stamps_each_exit(self, old self)

  @clock += 1
  if @is_in_run_up() {
    @run_up_left -= 1
    return
  }

  @phase_ticks += 1
  if @phase == :calling { @open_ticks += 1 }
  if @phase == :calling { @swing_towers() } else { @castle.smother() }
  if @is_phase_over() { @begin_next_phase() }
}

fn Ride.swing_towers(edit self) {
  before = copy @castle.towers
  @castle.tick()
  for i in 0..before.size {
    invariant every index, passenger in old @passengers {
      (@passengers[index] != passenger)
        == (has_rung(@castle.towers[..i], before, passenger.party.line)
          and is_on_roof(old @passengers, index, @stop))
    }

    tower = @castle.towers[i]
    if tower.sway.has_passed(bell_lean, before[i].sway) { @fling(tower.line) }
  }
}

fn Ride.fling(edit self, line: Line) {
  station = @station() else panic("the castle calls only at a station")
  index = @passengers.find_where(it => it.is_in_tower(line, @stop)) else return
  @passengers[index].exit = Exit { station: @stop, line: line_caught(station, line), tick: @clock }
}

fn Ride.is_phase_over(self) -> Bool {
  match @phase {
    :flopping => @phase_ticks >= flop_ticks
    :calling => @ticks_left() <= 0 or @wanted().is_empty()
    :leaving => @phase_ticks >= leaving_ticks
    :ended => false
  }
}

fn Ride.begin_next_phase(edit self) {
  proved require @run_up_left == 0

  @phase_ticks = 0
  @phase = match @phase {
    :flopping if @stop < @staircase.stations.size => :calling
    :calling => :leaving
    :leaving => :flopping
    :flopping | :ended => :ended
  }

  if @phase == :calling { @castle.land() }
  if @phase == :flopping { @stop += 1 }
}

// A tick of a run-up only counts it down, and time alone never starts one.
spec fn only_counts_down_a_run_up(ride: Ride, before: Ride) -> Bool {
  ride.run_up_left == max(before.run_up_left - 1, 0)
    and if before.run_up_left > 0 { is_as_paused(ride, before) }
}

spec fn is_as_paused(ride: Ride, paused: Ride) -> Bool {
  identical(ride, Ride { ..paused, clock: ride.clock, run_up_left: ride.run_up_left })
}

// The clock counts every tick, and a phase's ticks are counted from its start. The ride's time runs
// just while the doors are open, outside a run-up.
spec fn keeps_time(ride: Ride, before: Ride) -> Bool {
  phase_ticks = if ride.phase == before.phase { before.phase_ticks + 1 } else { 0 }
  open_ticks = before.open_ticks + if is_call_running(before) { 1 } else { 0 }
  ride.clock == before.clock + 1
    and ride.open_ticks == open_ticks
    and if before.run_up_left == 0 { ride.phase_ticks == phase_ticks }
}

spec fn is_call_running(ride: Ride) -> Bool { ride.phase == :calling and ride.run_up_left == 0 }

// The route never changes, and the doors close just when the timetable's seconds are up, or once
// nobody aboard wants this station.
spec fn keeps_to_the_timetable(ride: Ride, before: Ride) -> Bool {
  is_time_up = before.phase_ticks + 1 >= ride.staircase.seconds * ticks_per_second
  ride.staircase == before.staircase
    and skips_no_station(ride, before)
    and if is_call_running(before) {
      ride.phase
        == if is_time_up or not has_somebody_to_set_down(ride) { :leaving } else { :calling }
    }
}

// The phases come in their order at every station, and the ride ends only past the last one.
spec fn skips_no_station(ride: Ride, before: Ride) -> Bool {
  if ride.phase == before.phase { return ride.stop == before.stop }
  match before.phase {
    :flopping => ride.stop == before.stop
      and ride.phase == if ride.stop < ride.staircase.stations.size { :calling } else { :ended }
    :calling => ride.stop == before.stop and ride.phase == :leaving
    :leaving => ride.stop == before.stop + 1 and ride.phase == :flopping
    :ended => false
  }
}

spec fn has_somebody_to_set_down(ride: Ride) -> Bool {
  station = ride.staircase.stations.get(ride.stop) else return false
  any passenger in ride.passengers {
    is_aboard(passenger, ride.stop) and station.lines.has(passenger.party.line)
  }
}

// Apart from the jolt of a landing, time alone never widens a swing. At a station no tower is
// helped or held back, whether it's wanted there or not.
spec fn sways_honestly(ride: Ride, before: Ride) -> Bool {
  if before.phase == :flopping and ride.phase == :calling { return has_just_landed(ride.castle) }
  is_no_wider(ride.castle, before.castle)
    and if is_call_running(before) { has_swung_freely(ride.castle, before.castle) }
}

// Nobody appears, vanishes or changes their mind, and where a party got off is never rewritten.
spec fn keeps_every_party(ride: Ride, before: Ride) -> Bool {
  ride.passengers.size == before.passengers.size and every i, passenger in before.passengers {
    ride.passengers[i] == Passenger { ..passenger, exit: ride.passengers[i].exit }
      and (passenger.exit is none or ride.passengers[i] == passenger)
  }
}

// At a station, each ring of a bell flings the party on that tower's roof. Nothing else flings
// anybody.
spec fn flings_just_at_a_bell(ride: Ride, before: Ride) -> Bool {
  every i, passenger in before.passengers {
    (ride.passengers[i] != passenger)
      == (before.phase == :calling
        and has_rung(ride.castle.towers, before.castle.towers, passenger.party.line)
        and is_on_roof(before.passengers, i, before.stop))
  }
}

// Whether this line's tower has just reached its bell.
spec fn has_rung(towers: [Tower], before: [Tower], line: Line) -> Bool {
  any i, tower in towers {
    tower.line == line and i < before.size and before[i].sway.lean < bell_lean <= tower.sway.lean
  }
}

// An exit names the station that the castle was really at, and the time.
spec fn stamps_each_exit(ride: Ride, before: Ride) -> Bool {
  every i, passenger in before.passengers {
    now = ride.passengers[i]
    now == passenger
      or (now.exit is some(exit) and exit.station == before.stop and exit.tick == ride.clock)
  }
}

// On whichever ticks of a run-up the button is pressed, three seconds later the run-up is over, and
// the player has the same wait, time, swings and riders as at the pause.
pub proof fn run_up_costs_nothing(paused: Ride, presses: [Bool]) {
  require paused.phase == :calling, presses.size == 3 * ticks_per_second

  spec after = after_carrying_on(paused, presses)
  claim after.run_up_left == 0 and is_as_paused(after, paused)
}

// `presses` says for each tick whether the button is pressed just before it.
fn after_carrying_on(paused: Ride, presses: [Bool]) -> Ride {
  require paused.phase == :calling, presses.size <= run_up_ticks

  claim result.run_up_left == run_up_ticks - presses.size and is_as_paused(result, paused)

  var ride = paused
  ride.carry_on()
  for is_pressed in presses {
    if is_pressed { ride.squeeze() }
    ride.tick()
  }

  ride
}
