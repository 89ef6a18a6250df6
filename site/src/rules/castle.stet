// The castle is a row of towers on one body of jelly. A squeeze can't choose among them.
import ./lines { Line }
import ./sway { Spring, Sway, energy, full_push, idle_swing }

// The jelly takes this many ticks to puff back up, so hammering the button gives only feeble
// pushes.
const recovery_ticks = 25

const springs: List<Spring> = Line.all.map(line => Spring(line.period))

pub data Tower { line: Line, sway: Sway = Sway {} }

pub fn Tower.after_tick(self) -> Tower {
  claim result.line == @line and energy(result.sway) <= energy(@sway)

  Tower { line: @line, sway: @sway.after_tick(springs[Int(@line)]) }
}

type Plumpness = Int where 0 <= it <= recovery_ticks

pub type Castle { pub readonly towers: List<Tower>, plumpness: Plumpness = recovery_ticks }

pub fn Castle.new(lines: [Line]) -> Castle { Castle { towers: lines.map(line => Tower { line }) } }

// The push that a squeeze would give just now.
pub fn Castle.push(self) -> Int {
  claim 0 <= result <= full_push

  full_push * @plumpness / recovery_ticks
}

pub fn Castle.squeeze(edit self) {
  // Every tower gets the very same push.
  claim @towers.size == old @towers.size
  claim every i, before in old @towers {
    @towers[i].line == before.line
      and @towers[i].sway.lean == before.sway.lean
      and @towers[i].sway.speed == before.sway.speed + old @push()
  }

  push = @push()
  @towers = @towers.map(tower => Tower { ..tower, sway: tower.sway.pushed(push) })
  @plumpness = 0
}

pub fn Castle.tick(edit self) {
  claim is_no_wider(self, old self)

  @towers = @towers.map(tower => tower.after_tick())
  @plumpness = min(@plumpness + 1, recovery_ticks)
}

// Takes the place of `tick` between stations, where the flop smothers every sway.
pub fn Castle.smother(edit self) {
  claim is_no_wider(self, old self)

  @tick()
  @towers = @towers.map(tower => Tower { ..tower, sway: tower.sway.smothered() })
}

// A landing jolts every tower alike, so no station depends on how the last one went.
pub fn Castle.land(edit self) {
  claim every tower in @towers { tower.sway == Sway { lean: 0, speed: idle_swing } }

  @towers = @towers.map(tower => Tower { ..tower, sway: Sway { speed: idle_swing } })
  @plumpness = recovery_ticks
}

// Whether each tower swings no wider than it did before.
pub spec fn is_no_wider(castle: Castle, before: Castle) -> Bool {
  castle.towers.size == before.towers.size and every i, tower in castle.towers {
    tower.line == before.towers[i].line and energy(tower.sway) <= energy(before.towers[i].sway)
  }
}
