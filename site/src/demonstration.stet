// The ride that the conductor plays beside the menu.
import ./rules/conductor { Conductor }
import ./rules/ride { Ride }
import ./rules/staircases { Classic }

pub const staircase = Classic.parfait.staircase()

var conductor = Conductor()

pub fn restart() -> Ride {
  @conductor = Conductor()
  Ride(staircase)
}

// Ask this once before each tick.
pub fn taps_now(ride: Ride) -> Bool { @conductor.taps_now(ride) }
