// What the game saves: the player's records, and the latest night.
import json { Json }
import ./attempt { Attempt, Finish }
import ./nights { Night }
import ./records { News, Record, better_of, is_as_good, news_of }
import ./staircases { Classic }

// `latest` stays once it's finished, so that a tab that was too late can show how it went.
// `attempts` counts the first staircases that have been saved, even of nights that were given up.
pub data Logbook {
  classics: Map<Text, Record> = Map(),
  nights: Map<Int, Record> = Map(),
  latest: Attempt? = none,
  attempts: Int = 0,
}

pub Logbook is Json

pub fn Logbook.best(self, classic: Classic) -> Record? { @classics.get(classic.name) }

pub fn Logbook.note(edit self, classic: Classic, ride: Record) -> News? {
  spec before = (old self).best(classic)
  claim @best(classic) == if is_as_good(before, ride) { before } else { some(ride) }
  claim result == news_of(before, ride)
  claim is_only_improved_on(classic, self, old self)

  held = @best(classic)
  @classics[classic.name] = better_of(held, ride)
  news_of(held, ride)
}

// Whether no record has been lost or made worse, and nothing but this classic's has been touched.
pub spec fn is_only_improved_on(classic: Classic, logbook: Logbook, before: Logbook) -> Bool {
  identical(logbook, Logbook { ..before, classics: logbook.classics })
    and every name, record in before.classics { is_as_good(logbook.classics.get(name), record) }
    and every other: Classic {
      other == classic or logbook.classics.get(other.name) == before.classics.get(other.name)
    }
}

pub fn Logbook.unfinished(self) -> Attempt? {
  claim result == if @latest is some(kept) and kept.finishes.size < 3 { @latest } else { none }

  attempt = try @latest
  if attempt.is_finished() { none } else { attempt }
}

// Starting the night that's unfinished carries it on, since a finished staircase is final. A fresh
// attempt isn't kept until its first staircase is handed in.
pub fn Logbook.attempt_at(self, night: Night) -> Attempt {
  claim result.night == night
  claim if @unfinished()?.night == night { result == @latest } else { result.finishes.is_empty() }

  if @unfinished() is some(kept) and kept.night == night { return kept }
  Attempt { number: @attempts + 1, night, finishes: [] }
}

pub fn Logbook.give_up(edit self, attempt: Attempt) {
  // Only the attempt that the player was asked about is lost.
  claim @latest
    == if (old self).unfinished()?.number == attempt.number { none } else { old @latest }
  claim identical(self, Logbook { ..old self, latest: @latest })

  if @unfinished()?.number == attempt.number { @latest = none }
}

// What became of a ride on a night's staircase, with the night as it then stands. A ride is too
// late if another tab finished its staircase first, and displaced if another night has taken its
// place.
pub type Ruling = counted(Attempt, News?) | too_late(Attempt) | displaced

// `attempt` is as it was when this staircase was started.
pub fn Logbook.hand_in(edit self, attempt: Attempt, finish: Finish) -> Ruling {
  require not attempt.is_finished()

  // A later staircase counts just if its night is as it left it. A first one counts unless a night
  // is unfinished, or any has been begun since this ride was.
  claim (result is :counted(_, _))
    == if attempt.finishes.is_empty() {
      (old self).unfinished() is none
        and old @attempts < attempt.number
        and not (old @latest is some(kept)
          and kept.night == attempt.night
          and kept.number >= attempt.number)
    } else {
      old @latest == attempt
    }

  // A ride that counts is added to its night once, and one that doesn't changes nothing.
  claim match result {
    :counted(now, _) =>
      @latest == now and now.night == attempt.night and now.finishes == attempt.finishes + [finish]
    :too_late(now) => identical(self, old self) and @latest == now and now.night == attempt.night
    :displaced => identical(self, old self)
  }

  // No ride ever replaces an unfinished night, or rewrites a staircase that it has finished.
  claim if (old self).unfinished() is some(kept) {
    @latest is some(now)
      and now.number == kept.number
      and now.night == kept.night
      and (now.finishes == kept.finishes or now.finishes == kept.finishes + [finish])
  }

  // Only a finished night makes a record, which is its own.
  spec held = (old @nights).get(attempt.night)
  claim if result is :counted(now, news) and now.finishes.size == 3 {
    @nights.get(attempt.night) == better_of(held, now.total().record())
      and news == news_of(held, now.total().record())
  } else {
    @nights.get(attempt.night) == held and result is not :counted(_, some(_))
  }

  claim every night: Int {
    night == attempt.night or @nights.get(night) == (old @nights).get(night)
  }

  claim identical(@classics, old @classics)

  // No record is lost or made worse.
  claim every night, record in old @nights { is_as_good(@nights.get(night), record) }

  var now = Attempt { ..attempt, finishes: attempt.finishes + [finish] }
  if attempt.finishes.is_empty() {
    if @latest is some(kept) and kept.night == attempt.night and kept.number >= attempt.number {
      return :too_late(kept)
    }

    if @attempts >= attempt.number or @unfinished() is not none { return :displaced }
    @attempts += 1
    now.number = @attempts
  } else {
    kept = @latest else return :displaced
    if kept.night != attempt.night or kept.number != attempt.number { return :displaced }
    if kept != attempt { return :too_late(kept) }
  }

  @latest = now
  if not now.is_finished() { return :counted(now, none) }
  (record, ride) = (@nights.get(now.night), now.total().record())
  @nights[now.night] = better_of(record, ride)
  :counted(now, news_of(record, ride))
}
