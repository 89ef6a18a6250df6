// The most riders that the player has got home on each classic staircase.
import json { Json }
import ./staircases { Classic }

pub data Records { most_home: Map<Text, Int> = Map() }
pub Records is Json

pub fn Records.best(self, classic: Classic) -> Int? { @most_home.get(classic.name) }

pub fn Records.note(edit self, classic: Classic, home: Int) {
  claim @best(classic) == max(home, old @best(classic) else home)

  // A bad ride never costs anyone a record.
  claim every name, best in old @most_home { @most_home.get(name) is some(now) and now >= best }

  // Nor does a good one earn a record on another staircase.
  claim every other: Classic { other == classic or @best(other) == (old self).best(other) }

  if @best(classic) is some(best) and best >= home { return }
  @most_home[classic.name] = home
}
