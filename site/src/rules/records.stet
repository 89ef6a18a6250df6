// What makes a record: the most riders home, and among equals the least time.
import json { Json }

// A record has no time if it was made before rides were timed.
pub data Record { home: Int, ticks: Int? = none }
pub Record is Json

// Whether a record has more riders home than another, or as many in no more time.
pub spec fn is_as_good(record: Record?, other: Record?) -> Bool {
  theirs = other else return true
  ours = record else return false
  if ours.home != theirs.home { return ours.home > theirs.home }
  their_ticks = theirs.ticks else return true
  ours.ticks is some(ticks) and ticks <= their_ticks
}

pub fn better_of(held: Record?, ride: Record) -> Record {
  claim result == if is_as_good(held, ride) { held } else { some(ride) }
  claim is_as_good(result, held) and is_as_good(result, ride)

  record = held else return ride
  if ride.home != record.home {
    return if ride.home > record.home { ride } else { record }
  }

  ticks = ride.ticks else return record
  if record.ticks is some(least) and least <= ticks { record } else { ride }
}

pub type News = set | beaten(Record)

// A ride that only gives an untimed record its time sets a record, and hasn't beaten one.
pub fn news_of(held: Record?, ride: Record) -> News? {
  // A tie beats nothing.
  claim (result is none) == is_as_good(held, ride)
  claim if result is some(:beaten(record)) { held == record }

  record = held else return :set
  if better_of(held, ride) == record { return none }
  if record.home == ride.home and record.ticks is none { :set } else { :beaten(record) }
}
