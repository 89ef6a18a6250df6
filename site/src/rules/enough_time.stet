// The proof that every classic staircase can be won. The page doesn't import this, so it never
// plays these rides.
import ./conductor { conducted_ride }
import ./passengers { tally }
import ./ride { Ride }
import ./staircases { Classic }

fn is_everybody_home(ride: Ride) -> Bool {
  counted = tally(ride.passengers)
  counted.home > 0 and counted.home == counted.total()
}

// The build plays these rides in full, with the game's own rules.
const is_every_ride_won: Bool = Classic.all.all(classic => {
  [-5, 0, 5].all(lateness => is_everybody_home(conducted_ride(classic.staircase(), 100, lateness)))
})

// After watching for exactly a second, the conductor gets everybody home, whether its taps are on
// the beat, or are all 50 ms early or 50 ms late. Other waits are only tested.
pub proof fn every_staircase_leaves_enough_time() { claim is_every_ride_won }
