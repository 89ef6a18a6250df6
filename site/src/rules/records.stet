// The most riders that the player has got home on each staircase.
import json { Json }
import ./staircases { Staircase }

pub data Records { most_home: Map<Text, Int> = Map() }
pub Records is Json

pub fn Records.best(self, staircase: Staircase) -> Int? { @most_home.get(staircase.name) }

pub fn Records.note(edit self, staircase: Staircase, home: Int) {
  claim @best(staircase) == max(home, old @best(staircase) else home)

  // A bad ride never costs anyone a record.
  claim every name, best in old @most_home { @most_home.get(name) is some(now) and now >= best }

  // Nor does a good one earn a record on another staircase.
  claim every other: Staircase { other == staircase or @best(other) == (old self).best(other) }

  if @best(staircase) is some(best) and best >= home { return }
  @most_home[staircase.name] = home
}
