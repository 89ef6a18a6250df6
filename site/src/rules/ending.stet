// A finished ride, with all that the closing screen has to tell of it.
import ./attempt { Attempt }
import ./logbook { Ruling }
import ./passengers { Tally, tally }
import ./records { News }
import ./ride { Ride }
import ./staircases { Classic }

// What the logbook made of the ride.
pub type Entry = classic(Classic, News?) | night(Ruling)

// `is_unsaved` says that its record or its night couldn't be saved.
pub data Ending { ride: Ride, entry: Entry, is_unsaved: Bool }

pub fn Ending.riders(self) -> Tally { tally(@ride.passengers) }

// What the ride did for its classic's record, or for its night's.
pub fn Ending.news(self) -> News? {
  match @entry {
    :classic(_, news) | :night(:counted(_, news)) => news
    :night(:too_late(_) | :displaced) => none
  }
}

// The ride's night as it then stood. There's none on a classic, or once another has displaced it.
pub fn Ending.night(self) -> Attempt? {
  match @entry {
    :night(:counted(attempt, _) | :too_late(attempt)) => attempt
    :night(:displaced) | :classic(_, _) => none
  }
}

// The riders that its record is out of, which on a night are those of all its staircases.
pub fn Ending.riders_at_stake(self) -> Int { (@night()?.total().riders else @riders()).total() }
