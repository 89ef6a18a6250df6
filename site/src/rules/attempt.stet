// One go at a night, as far as it has got.
import json { Json }
import ./nights { Night, staircases_of, staircases_per_night }
import ./passengers { Tally }
import ./records { Record }
import ./staircases { Staircase }

// How a finished staircase went, or several together.
pub data Finish { riders: Tally, ticks: Int }
pub Finish is Json

pub fn Finish.record(self) -> Record { Record { home: @riders.home, ticks: @ticks } }

// `number` tells this go from any other that's made in the same browser, even at the same night.
pub data Attempt { number: Int, night: Night, finishes: List<Finish> }
  where finishes.size <= staircases_per_night

pub Attempt is Json

pub fn Attempt.is_finished(self) -> Bool { @finishes.size == staircases_per_night }

pub fn Attempt.next_staircase(self) -> Staircase { staircases_of(@night)[@finishes.size] }

pub fn Attempt.total(self) -> Finish {
  // Each finished staircase counts once.
  claim result.riders.home == @finishes.sum(it => it.riders.home)
  claim result.riders.astray == @finishes.sum(it => it.riders.astray)
  claim result.riders.aboard == @finishes.sum(it => it.riders.aboard)
  claim result.ticks == @finishes.sum(it => it.ticks)

  riders = Tally {
    home: @finishes.sum(it => it.riders.home),
    astray: @finishes.sum(it => it.riders.astray),
    aboard: @finishes.sum(it => it.riders.aboard),
  }

  Finish { riders, ticks: @finishes.sum(it => it.ticks) }
}
