// A stand-in for a player. The conductor has only what a player has, which is the sight of the
// towers and one button, and shows that every staircase leaves enough time.
import ./ride { Ride }

// The conductor watches for a second at each station before joining in, and has an ordinary thumb.
const watching_ticks = 100
const fewest_ticks_between_taps = 15

pub type Conductor { last_leans: List<Int> = [], planned_taps: List<Int> = [], last_tap: Int = 0 }

pub fn Conductor.new() -> Conductor { Conductor {} }

// Ask this once before each tick. Any tap that's planned now misses its beat by `lateness` ticks.
pub fn Conductor.taps_now(edit self, ride: Ride, lateness: Int = 0) -> Bool {
  @plan_taps(ride, lateness)
  if not @planned_taps.has(ride.clock) { return false }
  @planned_taps.retain(tick => tick > ride.clock)
  if ride.phase != :calling or ride.phase_ticks < watching_ticks { return false }
  if ride.clock - @last_tap < fewest_ticks_between_taps { return false }
  @last_tap = ride.clock
  true
}

// A tower that passes upright on its way back will be coming through again in half a sway.
fn Conductor.plan_taps(edit self, ride: Ride, lateness: Int) {
  for i, last_lean in @last_leans {
    tower = ride.castle.towers[i]
    if last_lean > 0 >= tower.sway.lean and ride.wanted().has(tower.line) {
      @planned_taps.push(ride.clock + tower.line.period / 2 + lateness)
    }
  }

  @last_leans = ride.castle.towers.map(tower => tower.sway.lean)
}
