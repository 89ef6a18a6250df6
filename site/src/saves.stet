// What the browser keeps of the player's rides.
import storage
import ./rules/logbook { Logbook }
import ./rules/records { News, Record, Records }
import ./rules/staircases { Classic }

live untimed = storage.slot("records", Records {})
live logbook = storage.slot("logbook", Logbook {})

pub fn best(classic: Classic) -> Record? { @logbook.value.best(classic, @untimed.value) }

pub fn note(classic: Classic, ride: Record) -> News? {
  @untimed.read_again()
  earlier = @untimed.value
  news = @logbook.change(it => it.note(classic, ride, earlier))
  @untimed.change(it => it.note(classic, ride.home))
  news
}
