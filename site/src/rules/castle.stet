// The castle is a row of towers on one body of jelly. A squeeze can't choose among them.
import ./lines { Line }
import ./sway { Spring, Sway, energy, full_push, idle_swing, ticks_per_second }

// The jelly takes this many ticks to puff back up, so hammering the button gives only feeble
// pushes.
const recovery_ticks = 25

const springs: List<Spring> = Line.all.map(line => Spring(line.period))

pub data Tower { line: Line, sway: Sway = Sway {} }

pub fn Tower.after_tick(self) -> Tower {
  claim result.line == @line and energy(result.sway) <= energy(@sway)

  Tower { line: @line, sway: @sway.after_tick(springs[Int(@line)]) }
}

// The tower as it would have been this many ticks ago, had it kept to its present swing.
pub fn Tower.wound_back(self, ticks: Int) -> Tower {
  Tower { line: @line, sway: @sway.wound_back(F64(ticks) / F64(@line.period)) }
}

// The ticks since the last squeeze, for as long as that matters.
type Plumpness = Int where 0 <= it <= recovery_ticks

pub type Castle { pub readonly towers: List<Tower>, plumpness: Plumpness = recovery_ticks }

pub fn Castle.new(lines: [Line]) -> Castle { Castle { towers: lines.map(line => Tower { line }) } }

// The push that a squeeze would give just now.
pub fn Castle.push(self) -> Int {
  // It's a full one, unless the last was under a quarter of a second ago.
  claim 0 <= result <= full_push
  claim (result == full_push) == (4 * @plumpness >= ticks_per_second)

  full_push * @plumpness / recovery_ticks
}

pub fn Castle.squeeze(edit self) {
  claim is_squeezed_once(self, old self)

  push = @push()
  @towers = @towers.map(tower => Tower { ..tower, sway: tower.sway.pushed(push) })
  @plumpness = 0
}

pub fn Castle.tick(edit self) {
  claim is_no_wider(self, old self)
  claim has_swung_freely(self, old self)

  @towers = @towers.map(tower => tower.after_tick())
  @plumpness = min(@plumpness + 1, recovery_ticks)
}

// Takes the place of `tick` between stations, where the flop smothers every sway.
pub fn Castle.smother(edit self) {
  claim is_no_wider(self, old self)

  @tick()
  @towers = @towers.map(tower => Tower { ..tower, sway: tower.sway.smothered() })
}

// A landing jolts every tower alike, so no station depends on how the last one went.
pub fn Castle.land(edit self) {
  claim has_just_landed(self)

  @towers = @towers.map(tower => Tower { ..tower, sway: Sway { speed: idle_swing } })
  @plumpness = recovery_ticks
}

// Whether each tower swings no wider than it did before.
pub spec fn is_no_wider(castle: Castle, before: Castle) -> Bool {
  castle.towers.size == before.towers.size and every i, tower in castle.towers {
    tower.line == before.towers[i].line and energy(tower.sway) <= energy(before.towers[i].sway)
  }
}

// Whether every tower has had the very same push, just once, and the jelly has been left flat.
pub spec fn is_squeezed_once(castle: Castle, before: Castle) -> Bool {
  castle.plumpness == 0
    and castle.towers.size == before.towers.size
    and every i, tower in castle.towers {
      tower.line == before.towers[i].line
        and tower.sway.lean == before.towers[i].sway.lean
        and tower.sway.speed == before.towers[i].sway.speed + before.push()
    }
}

// Whether one tick has passed, in which nothing but its own spring moved each tower.
pub spec fn has_swung_freely(castle: Castle, before: Castle) -> Bool {
  castle.plumpness == min(before.plumpness + 1, recovery_ticks)
    and castle.towers.size == before.towers.size
    and every i, tower in castle.towers { tower == before.towers[i].after_tick() }
}

// Whether every tower is setting off on the same idle swing, with a full push to come.
pub spec fn has_just_landed(castle: Castle) -> Bool {
  castle.push() == full_push
    and every tower in castle.towers { tower.sway == Sway { lean: 0, speed: idle_swing } }
}
