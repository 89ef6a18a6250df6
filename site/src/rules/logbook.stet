// The player's timed records. They're saved apart from `Records`, since a tab that's still running
// the game from before rides were timed would drop whatever it didn't know from there.
import json { Json }
import ./records { News, Record, Records, better_of, is_as_good, news_of }
import ./staircases { Classic }

pub data Logbook { classics: Map<Text, Record> = Map() }
pub Logbook is Json

pub fn Logbook.best(self, classic: Classic, untimed: Records) -> Record? {
  // It's the better of the two that are saved, so a record from before rides were timed stays.
  spec timed = @classics.get(classic.name)
  spec earlier = untimed.best(classic).map(home => Record { home })
  claim is_as_good(result, timed) and is_as_good(result, earlier)
  claim result == timed or result == earlier

  home = untimed.best(classic) else return @classics.get(classic.name)
  better_of(@classics.get(classic.name), Record { home })
}

pub fn Logbook.note(edit self, classic: Classic, ride: Record, untimed: Records) -> News? {
  spec before = (old self).best(classic, untimed)
  claim @best(classic, untimed) == if is_as_good(before, ride) { before } else { some(ride) }
  claim result == news_of(before, ride)

  // No record is lost or made worse, and no other is touched.
  claim every name, record in old @classics { is_as_good(@classics.get(name), record) }
  claim every other: Classic {
    other == classic or @classics.get(other.name) == (old @classics).get(other.name)
  }

  claim identical(self, Logbook { ..old self, classics: @classics })

  held = @best(classic, untimed)
  @classics[classic.name] = better_of(held, ride)
  news_of(held, ride)
}
