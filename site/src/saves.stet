// What the browser keeps of the player's rides.
import storage
import ./rules/attempt { Attempt, Finish }
import ./rules/logbook { Logbook, Ruling }
import ./rules/nights { Night }
import ./rules/records { News, Record, Records }
import ./rules/staircases { Classic }

live untimed = storage.slot("records", Records {})
live logbook = storage.slot("logbook", Logbook {})

pub fn best(classic: Classic) -> Record? { @logbook.value.best(classic, @untimed.value) }

pub fn note(classic: Classic, ride: Record) -> News? {
  @untimed.read_again()
  earlier = @untimed.value
  news = @logbook.change(it => it.note(classic, ride, earlier))
  @untimed.change(it => it.note(classic, ride.home))
  news
}

pub live unfinished = @logbook.value.unfinished()

pub fn best_on(night: Night) -> Record? { @logbook.value.nights.get(night) }

// A tab that was asleep may have missed what the others saved.
pub fn read_again() { @logbook.read_again() }

pub fn attempt_at(night: Night) -> Attempt { @logbook.value.attempt_at(night) }

pub fn give_up(attempt: Attempt) { @logbook.change(it => it.give_up(attempt)) }

pub fn hand_in(attempt: Attempt, finish: Finish) -> Ruling {
  @logbook.change(it => it.hand_in(attempt, finish))
}
