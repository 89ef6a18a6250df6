// A stand-in for a player. The conductor has only what a player has, which is the sight of the
// towers and one button, and shows that every staircase leaves enough time.
import ./ride { Ride }
import ./staircases { Staircase }
import ./sway { ticks_per_second }

// The conductor has an ordinary thumb.
const fewest_ticks_between_taps = 15

pub type Conductor {
  watching_ticks: Int,
  last_leans: List<Int> = [],
  planned_taps: List<Int> = [],
  last_tap: Int = 0,
}

// The conductor watches for this long at each station before joining in.
pub fn Conductor.new(watching_ticks: Int = ticks_per_second) -> Conductor {
  claim result.watching_ticks == watching_ticks

  Conductor { watching_ticks }
}

// Ask this once before each tick. Any tap that's planned now misses its beat by `lateness` ticks.
pub fn Conductor.taps_now(edit self, ride: Ride, lateness: Int = 0) -> Bool {
  // It never taps while it should be watching, nor twice within 150 ms.
  claim if result {
    ride.phase == :calling and ride.phase_ticks >= @watching_ticks
  }

  claim if result {
    1000 * (ride.clock - old @last_tap) >= 150 * ticks_per_second
  }

  claim @last_tap == if result { ride.clock } else { old @last_tap }
  claim @watching_ticks == old @watching_ticks

  @plan_taps(ride, lateness)
  if not @planned_taps.has(ride.clock) { return false }
  @planned_taps.retain(tick => tick > ride.clock)
  if ride.phase != :calling or ride.phase_ticks < @watching_ticks { return false }
  if ride.clock - @last_tap < fewest_ticks_between_taps { return false }
  @last_tap = ride.clock
  true
}

// A tower that passes upright on its way back will be coming through again in half a sway.
fn Conductor.plan_taps(edit self, ride: Ride, lateness: Int) {
  for i, last_lean in @last_leans {
    tower = ride.castle.towers[i]
    if last_lean > 0 >= tower.sway.lean and ride.wanted().has(tower.line) {
      @planned_taps.push(ride.clock + tower.line.period / 2 + lateness)
    }
  }

  @last_leans = ride.castle.towers.map(tower => tower.sway.lean)
}

// The ride as it ends, when the conductor watches for this long and misses every beat by this much.
pub fn conducted_ride(staircase: Staircase, watching_ticks: Int, lateness: Int) -> Ride {
  var ride = Ride(staircase), conductor = Conductor(watching_ticks: watching_ticks)
  while ride.phase != :ended {
    if conductor.taps_now(ride, lateness: lateness) { ride.squeeze() }
    ride.tick()
  }

  ride
}

// The time to chase, in ticks.
pub fn conductor_time(staircase: Staircase) -> Int {
  conducted_ride(staircase, ticks_per_second, 0).open_ticks
}
