// A stand-in for a player. The conductor has only what a player has, which is the sight of the
// towers and one button, and shows that every staircase leaves enough time.
import ./passengers { tally }
import ./ride { Ride }
import ./staircases { Staircase }

// The conductor watches for a second at each station before joining in, and has an ordinary thumb.
const watching_ticks = 100
const fewest_ticks_between_taps = 15

pub type Conductor { last_leans: List<Int> = [], planned_taps: List<Int> = [], last_tap: Int = 0 }

pub fn Conductor.new() -> Conductor { Conductor {} }

// Ask this once before each tick. Any tap that's planned now misses its beat by `lateness` ticks.
pub fn Conductor.taps_now(edit self, ride: Ride, lateness: Int = 0) -> Bool {
  @plan_taps(ride, lateness)
  if not @planned_taps.has(ride.clock) { return false }
  @planned_taps.retain(tick => tick > ride.clock)
  if ride.phase != :calling or ride.phase_ticks < watching_ticks { return false }
  if ride.clock - @last_tap < fewest_ticks_between_taps { return false }
  @last_tap = ride.clock
  true
}

// A tower that passes upright on its way back will be coming through again in half a sway.
fn Conductor.plan_taps(edit self, ride: Ride, lateness: Int) {
  for i, last_lean in @last_leans {
    tower = ride.castle.towers[i]
    if last_lean > 0 >= tower.sway.lean and ride.wanted().has(tower.line) {
      @planned_taps.push(ride.clock + tower.line.period / 2 + lateness)
    }
  }

  @last_leans = ride.castle.towers.map(tower => tower.sway.lean)
}

fn gets_everybody_home(staircase: Staircase, lateness: Int) -> Bool {
  var ride = Ride(staircase), conductor = Conductor()
  while ride.phase != :ended {
    if conductor.taps_now(ride, lateness: lateness) { ride.squeeze() }
    ride.tick()
  }

  counted = tally(ride.passengers)
  counted.home > 0 and counted.home == counted.total()
}

// The build plays these rides in full, with the game's own rules.
const is_every_ride_won: Bool = Staircase.all.all(staircase => {
  [-5, 0, 5].all(lateness => gets_everybody_home(staircase, lateness))
})

// Everybody gets home whether the taps are on the beat, or are all 50 ms early or 50 ms late.
pub proof fn every_staircase_leaves_enough_time() { claim is_every_ride_won }
