// What the browser keeps of the player's rides.
import json { Json }
import storage
import ./rules/attempt { Attempt, Finish }
import ./rules/ending { Ending, Entry }
import ./rules/logbook { Logbook }
import ./rules/nights { Night }
import ./rules/passengers { tally }
import ./rules/records { News, Record, news_of }
import ./rules/ride { Ride }
import ./rules/service { Service }
import ./rules/staircases { Classic }
import ./rules/untimed { UntimedRecords, best_of_both, note_against_both }

// The logbook has a key of its own, since a tab that's still running the untimed game would drop
// its times and nights from the old one.
const logbook_key = "logbook"
const untimed_key = "records"

// The closing screen reports a failed save, since a slot's own notice would cover the next ride.
live logbook = storage.slot(logbook_key, Logbook {}, shows_notice: false)
live untimed = storage.slot(untimed_key, UntimedRecords {}, shows_notice: false)

pub live unfinished = @logbook.value.unfinished()

pub fn best(classic: Classic) -> Record? { best_of_both(@logbook.value, @untimed.value, classic) }

pub fn best_on(night: Night) -> Record? { @logbook.value.nights.get(night) }

// A tab that was asleep may have missed what the others saved.
pub fn read_again() { @logbook.read_again() }

pub fn attempt_at(night: Night) -> Attempt { @logbook.value.attempt_at(night) }

pub fn give_up(attempt: Attempt) { @logbook.change(it => it.give_up(attempt)) }

// Saves a ride that has just ended, and says what came of it.
pub fn enter(service: Service, ride: Ride) -> Ending {
  finish = Finish { riders: tally(ride.passengers), ticks: ride.open_ticks }
  entry: Entry = match service {
    :classic(classic) => :classic(classic, note(classic, finish.record()))
    :night(attempt) => :night(@logbook.change(it => it.hand_in(attempt, finish)))
  }

  Ending { ride, entry, is_unsaved: is_unsaved(entry, finish) }
}

fn note(classic: Classic, ride: Record) -> News? {
  @untimed.read_again()
  earlier = @untimed.value
  news = @logbook.change(it => note_against_both(edit it, earlier, classic, ride))
  @untimed.change(it => it.note(classic, ride.home))
  news
}

// Whether the ride that was just entered had something to save, and couldn't. A slot keeps what it
// failed to save until the page is left, and tries again with each later change.
fn is_unsaved(entry: Entry, finish: Finish) -> Bool {
  match entry {
    // What failed may be another staircase's record, so this asks the device what it holds.
    :classic(classic, _) => news_of(best_on_device(classic), finish.record()) is not none
    // A staircase that counts always changes the logbook, so any failure is its own.
    :night(:counted(_, _)) => @logbook.has_failed
    :night(:too_late(_) | :displaced) => false
  }
}

fn best_on_device(classic: Classic) -> Record? {
  best_of_both(
    on_device(logbook_key, Logbook {}),
    on_device(untimed_key, UntimedRecords {}),
    classic,
  )
}

fn on_device<T: Json + Copy + Owned>(key: Str, take default: T) -> T {
  text = Storage.get(:local, key) else return default
  json.try_decode<T>(text) else default
}
