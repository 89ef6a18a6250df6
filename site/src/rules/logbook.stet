// What the game saves: the player's records, and the latest night.
import json { Json }
import ./attempt { Attempt, Finish }
import ./nights { Night, staircases_per_night }
import ./records { News, Record, better_of, is_as_good, news_of }
import ./staircases { Classic }

// `latest` stays once it's finished, so that a tab that was too late can show how it went.
// `attempts` counts the first staircases that have been saved, even of nights that were given up.
pub data Logbook {
  classics: Map<Text, Record> = Map(),
  nights: Map<Int, Record> = Map(),
  latest: Attempt? = none,
  attempts: Int = 0,
}

pub Logbook is Json

pub fn Logbook.best(self, classic: Classic) -> Record? { @classics.get(classic.name) }

pub fn Logbook.note(edit self, classic: Classic, ride: Record) -> News? {
  spec before = (old self).best(classic)
  claim @best(classic) == if is_as_good(before, ride) { before } else { some(ride) }
  claim result == news_of(before, ride)
  claim improves_only_classic(classic, self, old self)

  held = @best(classic)
  @classics[classic.name] = better_of(held, ride)
  news_of(held, ride)
}

// Whether no record has been lost or made worse, and nothing but this classic's has been touched.
pub spec fn improves_only_classic(classic: Classic, logbook: Logbook, before: Logbook) -> Bool {
  identical(logbook, Logbook { ..before, classics: logbook.classics })
    and every name, record in before.classics { is_as_good(logbook.classics.get(name), record) }
    and every other: Classic {
      other == classic or logbook.classics.get(other.name) == before.classics.get(other.name)
    }
}

pub fn Logbook.unfinished(self) -> Attempt? {
  claim result
    == if @latest is some(kept) and kept.finishes.size < staircases_per_night {
      @latest
    } else {
      none
    }

  attempt = try @latest
  if attempt.is_finished() { none } else { attempt }
}

// Starting the night that's unfinished carries it on, since a finished staircase is final. A fresh
// attempt isn't kept until its first staircase is handed in.
pub fn Logbook.attempt_at(self, night: Night) -> Attempt {
  claim result.night == night
  claim if @unfinished()?.night == night { result == @latest } else { result.finishes.is_empty() }

  if @unfinished() is some(kept) and kept.night == night { return kept }
  Attempt { number: @attempts + 1, night, finishes: [] }
}

pub fn Logbook.give_up(edit self, attempt: Attempt) {
  // Only the attempt that the player was asked about is lost.
  claim @latest
    == if (old self).unfinished()?.number == attempt.number { none } else { old @latest }
  claim identical(self, Logbook { ..old self, latest: @latest })

  if @unfinished()?.number == attempt.number { @latest = none }
}

// What became of a ride on a night's staircase, with the night as it then stands. A ride is too
// late if another tab finished its staircase first, and displaced if another night has taken its
// place.
pub type Ruling = counted(Attempt, News?) | too_late(Attempt) | displaced

// `attempt` is as it was when this staircase was started.
pub fn Logbook.hand_in(edit self, attempt: Attempt, finish: Finish) -> Ruling {
  require not attempt.is_finished()

  claim (result is :counted(_, _)) == is_still_awaited(attempt, old self)

  // A ride that counts is added to its night once, and one that doesn't changes nothing.
  claim match result {
    :counted(now, _) =>
      @latest == now and now.night == attempt.night and now.finishes == attempt.finishes + [finish]
    :too_late(now) => identical(self, old self) and @latest == now and now.night == attempt.night
    :displaced => identical(self, old self)
  }

  // No ride ever replaces an unfinished night, or rewrites a staircase that it has finished.
  claim if (old self).unfinished() is some(kept) {
    @latest is some(now)
      and now.number == kept.number
      and now.night == kept.night
      and (now.finishes == kept.finishes or now.finishes == kept.finishes + [finish])
  }

  // Only a finished night makes a record.
  spec held = (old @nights).get(attempt.night)
  claim if result is :counted(now, news) and now.finishes.size == staircases_per_night {
    @nights.get(attempt.night) == better_of(held, now.total().record())
      and news == news_of(held, now.total().record())
  } else {
    @nights.get(attempt.night) == held and result is not :counted(_, some(_))
  }

  claim improves_only_night(attempt.night, self, old self)

  if @refusal(attempt) is some(ruling) { return ruling }
  number = if attempt.finishes.is_empty() { @take_number() } else { attempt.number }
  now = Attempt { number, night: attempt.night, finishes: attempt.finishes + [finish] }
  @latest = now
  :counted(now, if now.is_finished() { @note_night(now) } else { none })
}

// Why a ride on this attempt's next staircase can't count, or none if it can.
fn Logbook.refusal(self, attempt: Attempt) -> Ruling? {
  if attempt.finishes.is_empty() {
    if @latest is some(kept) and kept.night == attempt.night and kept.number >= attempt.number {
      return :too_late(kept)
    }

    return if @attempts >= attempt.number or @unfinished() is not none { :displaced } else { none }
  }

  kept = @latest else return :displaced
  if kept.night != attempt.night or kept.number != attempt.number { return :displaced }
  if kept != attempt { :too_late(kept) } else { none }
}

// An attempt gets its number for good as its first staircase is saved.
fn Logbook.take_number(edit self) -> Int {
  @attempts += 1
  @attempts
}

fn Logbook.note_night(edit self, finished: Attempt) -> News? {
  (held, ride) = (@nights.get(finished.night), finished.total().record())
  @nights[finished.night] = better_of(held, ride)
  news_of(held, ride)
}

// A later staircase is awaited just if its night is as it left it. A first one is awaited unless a
// night is unfinished, or any has been begun since this ride was.
spec fn is_still_awaited(attempt: Attempt, logbook: Logbook) -> Bool {
  if not attempt.finishes.is_empty() { return logbook.latest == attempt }
  logbook.unfinished() is none and not has_begun_a_night_since(attempt, logbook)
}

// A fresh attempt has the next number, so another has been begun once the count has reached that.
// A kept go at the same night with that number or a later one shows so too. That adds nothing in a
// logbook that the game wrote, but the count can be behind in one that was edited by hand.
spec fn has_begun_a_night_since(attempt: Attempt, logbook: Logbook) -> Bool {
  logbook.attempts >= attempt.number
    or (logbook.latest is some(kept)
      and kept.night == attempt.night
      and kept.number >= attempt.number)
}

// Whether no record has been lost or made worse, and none but this night's has been touched.
spec fn improves_only_night(night: Night, logbook: Logbook, before: Logbook) -> Bool {
  identical(logbook.classics, before.classics)
    and every number, record in before.nights { is_as_good(logbook.nights.get(number), record) }
    and every other: Int {
      other == night or logbook.nights.get(other) == before.nights.get(other)
    }
}
