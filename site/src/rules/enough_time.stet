// The proof that every staircase can be won. The page doesn't import this, so it never plays these
// rides.
import ./conductor { Conductor }
import ./passengers { tally }
import ./ride { Ride }
import ./staircases { Staircase }

fn gets_everybody_home(staircase: Staircase, lateness: Int) -> Bool {
  var ride = Ride(staircase), conductor = Conductor()
  while ride.phase != :ended {
    if conductor.taps_now(ride, lateness: lateness) { ride.squeeze() }
    ride.tick()
  }

  counted = tally(ride.passengers)
  counted.home > 0 and counted.home == counted.total()
}

// The build plays these rides in full, with the game's own rules.
const is_every_ride_won: Bool = Staircase.all.all(staircase => {
  [-5, 0, 5].all(lateness => gets_everybody_home(staircase, lateness))
})

// Everybody gets home whether the taps are on the beat, or are all 50 ms early or 50 ms late.
pub proof fn every_staircase_leaves_enough_time() { claim is_every_ride_won }
