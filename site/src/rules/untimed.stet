// The old shape of save, from before rides were timed. A player may still have one, or a tab that
// still runs that game, so it's both read and written. No other rule needs to know of it.
import json { Json }
import ./logbook { Logbook, improves_only_classic }
import ./records { News, Record, better_of, is_as_good, news_of }
import ./staircases { Classic }

// The most riders that the player has got home on each classic staircase.
pub data UntimedRecords { most_home: Map<Text, Int> = Map() }
pub UntimedRecords is Json

pub fn UntimedRecords.best(self, classic: Classic) -> Int? { @most_home.get(classic.name) }

pub fn UntimedRecords.note(edit self, classic: Classic, home: Int) {
  claim @best(classic) == max(home, old @best(classic) else home)

  // A bad ride never costs anyone a record.
  claim every name, best in old @most_home { @most_home.get(name) is some(now) and now >= best }

  // Nor does a good one earn a record on another staircase.
  claim every other: Classic { other == classic or @best(other) == (old self).best(other) }

  if @best(classic) is some(best) and best >= home { return }
  @most_home[classic.name] = home
}

// A classic's record, as the player is shown it.
pub fn best_of_both(logbook: Logbook, untimed: UntimedRecords, classic: Classic) -> Record? {
  // It's the better of the two that are saved, so a record from before rides were timed stays.
  spec timed = logbook.classics.get(classic.name)
  spec earlier = untimed.best(classic).map(home => Record { home })
  claim is_as_good(result, timed) and is_as_good(result, earlier)
  claim result == timed or result == earlier

  home = untimed.best(classic) else return logbook.best(classic)
  better_of(logbook.best(classic), Record { home })
}

// Notes a ride in the logbook, which first takes on any untimed record that the ride has to beat.
pub fn note_against_both(
  edit logbook: Logbook,
  untimed: UntimedRecords,
  classic: Classic,
  ride: Record,
) -> News? {
  spec before = best_of_both(old logbook, untimed, classic)
  claim best_of_both(logbook, untimed, classic)
    == if is_as_good(before, ride) { before } else { some(ride) }
  claim result == news_of(before, ride)
  claim improves_only_classic(classic, logbook, old logbook)

  if untimed.best(classic) is some(home) { _ = logbook.note(classic, Record { home }) }
  logbook.note(classic, ride)
}
