// What the browser keeps of the player's rides.
import json { Json }
import storage
import ./rules/attempt { Attempt, Finish }
import ./rules/logbook { Logbook, Ruling }
import ./rules/nights { Night }
import ./rules/records { News, Record, news_of }
import ./rules/staircases { Classic }
import ./rules/untimed { UntimedRecords, best_of_both, note_against_both }

// The logbook has a key of its own, since a tab that's still running the untimed game would drop
// its times and nights from the old one.
const logbook_key = "logbook"
const untimed_key = "records"

// The closing screen reports a failed save, since a slot's own notice would cover the next ride.
live logbook = storage.slot(logbook_key, Logbook {}, shows_notice: false)
live untimed = storage.slot(untimed_key, UntimedRecords {}, shows_notice: false)

// Whether the logbook has changes that couldn't be saved. It keeps them until the page is left.
pub live has_failed = @logbook.has_failed

pub fn best(classic: Classic) -> Record? { best_of_both(@logbook.value, @untimed.value, classic) }

pub fn note(classic: Classic, ride: Record) -> News? {
  @untimed.read_again()
  earlier = @untimed.value
  news = @logbook.change(it => note_against_both(edit it, earlier, classic, ride))
  @untimed.change(it => it.note(classic, ride.home))
  news
}

// Whether the device lacks a record as good as this ride. `has_failed` can't tell, since what
// failed may be another staircase's record.
pub fn lacks(classic: Classic, ride: Record) -> Bool {
  kept = best_of_both(
    on_device(logbook_key, Logbook {}),
    on_device(untimed_key, UntimedRecords {}),
    classic,
  )
  news_of(kept, ride) is not none
}

fn on_device<T: Json + Copy + Owned>(key: Str, take default: T) -> T {
  text = Storage.get(:local, key) else return default
  json.try_decode<T>(text) else default
}

pub live unfinished = @logbook.value.unfinished()

pub fn best_on(night: Night) -> Record? { @logbook.value.nights.get(night) }

// A tab that was asleep may have missed what the others saved.
pub fn read_again() { @logbook.read_again() }

pub fn attempt_at(night: Night) -> Attempt { @logbook.value.attempt_at(night) }

pub fn give_up(attempt: Attempt) { @logbook.change(it => it.give_up(attempt)) }

pub fn hand_in(attempt: Attempt, finish: Finish) -> Ruling {
  @logbook.change(it => it.hand_in(attempt, finish))
}
