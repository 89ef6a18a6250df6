// What the browser keeps of the player's rides.
import json { Json }
import storage
import ./rules/attempt { Attempt, Finish }
import ./rules/logbook { Logbook, Ruling }
import ./rules/nights { Night }
import ./rules/records { News, Record, Records, news_of }
import ./rules/staircases { Classic }

// The closing screen reports a failed save, since a slot's own notice would cover the next ride.
live untimed = storage.slot("records", Records {}, shows_notice: false)
live logbook = storage.slot("logbook", Logbook {}, shows_notice: false)

// Whether the logbook has changes that couldn't be saved. It keeps them until the page is left.
pub live has_failed = @logbook.has_failed

pub fn best(classic: Classic) -> Record? { @logbook.value.best(classic, @untimed.value) }

pub fn note(classic: Classic, ride: Record) -> News? {
  @untimed.read_again()
  earlier = @untimed.value
  news = @logbook.change(it => it.note(classic, ride, earlier))
  @untimed.change(it => it.note(classic, ride.home))
  news
}

// Whether the device lacks a record as good as this ride. `has_failed` can't tell, since what
// failed may be another staircase's record.
pub fn lacks(classic: Classic, ride: Record) -> Bool {
  kept = on_device("logbook", Logbook {}).best(classic, on_device("records", Records {}))
  news_of(kept, ride) is not none
}

fn on_device<T: Json + Copy + Owned>(key: Str, take default: T) -> T {
  text = Storage.get(:local, key) else return default
  json.try_decode<T>(text) else default
}

pub live unfinished = @logbook.value.unfinished()

pub fn best_on(night: Night) -> Record? { @logbook.value.nights.get(night) }

// A tab that was asleep may have missed what the others saved.
pub fn read_again() { @logbook.read_again() }

pub fn attempt_at(night: Night) -> Attempt { @logbook.value.attempt_at(night) }

pub fn give_up(attempt: Attempt) { @logbook.change(it => it.give_up(attempt)) }

pub fn hand_in(attempt: Attempt, finish: Finish) -> Ruling {
  @logbook.change(it => it.hand_in(attempt, finish))
}
