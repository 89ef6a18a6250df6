// What the player can ride.
import ./attempt { Attempt }
import ./staircases { Classic, Staircase }

// A night's ride is on the staircase that comes next in its attempt.
pub type Service = classic(Classic) | night(Attempt)

pub fn Service.staircase(self) -> Staircase {
  match self {
    :classic(classic) => classic.staircase()
    :night(attempt) => attempt.next_staircase()
  }
}
