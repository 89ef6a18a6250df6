import json
import random
import ./passengers { Tally }

fn timed(home: Int, ticks: Int) -> Record { Record { home, ticks } }

test "more riders home beats any time, less time beats as many riders, and a tie beats nothing" {
  var logbook = Logbook {}
  rides: List<(Record, News?, Record)> = [
    (timed(0, 12000), :set, timed(0, 12000)),
    (timed(10, 2000), :beaten(timed(0, 12000)), timed(10, 2000)),
    (timed(41, 3591), :beaten(timed(10, 2000)), timed(41, 3591)),
    (timed(40, 1), none, timed(41, 3591)),
    (timed(41, 3590), :beaten(timed(41, 3591)), timed(41, 3590)),
    (timed(41, 3590), none, timed(41, 3590)),
    (timed(41, 3591), none, timed(41, 3590)),
  ]
  for (ride, news, record) in rides {
    expect logbook.note(:trifle, ride) == news
    expect logbook.best(:trifle) == record
  }

  expect logbook.best(:sundae) is none
}

fn finish(home: Int, ticks: Int) -> Finish {
  Finish { riders: Tally { home, astray: 1, aboard: 2 }, ticks }
}

// Rides a night's next staircase, with no other tab in the way.
fn ride(edit logbook: Logbook, night: Night, home: Int, ticks: Int) -> Ruling {
  logbook.hand_in(logbook.attempt_at(night), finish(home, ticks))
}

test "a night's record is its three staircases together, and comes only with the third" {
  var logbook = Logbook {}
  expect ride(edit logbook, 42, 1, 10) is :counted(_, none)
  expect ride(edit logbook, 42, 20, 200) is :counted(_, none)
  expect logbook.nights.size == 0 and logbook.unfinished()?.finishes.size == 2
  expect ride(edit logbook, 42, 300, 3000) is :counted(_, some(:set))
  expect logbook.latest?.total()
    == Finish { riders: Tally { home: 321, astray: 3, aboard: 6 }, ticks: 3210 }
  expect logbook.nights.keys() == [42] and logbook.nights.get(42) == timed(321, 3210)
  expect logbook.unfinished() is none and logbook.attempt_at(42).finishes == []
  expect json.decode<Logbook>(json.encode(logbook)) == logbook
}

test "a ride from an earlier go at a night doesn't count toward a later one that looks the same" {
  var logbook = Logbook {}
  _ = ride(edit logbook, 42, 0, 9600)
  stale = logbook.attempt_at(42)
  for _ in 0..3 { _ = ride(edit logbook, 42, 0, 9600) }
  expect logbook.unfinished()?.finishes == stale.finishes
  expect logbook.hand_in(stale, finish(70, 3000)) == :displaced
}

test "a yes to giving up one night doesn't cost another that has since taken its place" {
  var logbook = Logbook {}
  _ = ride(edit logbook, 42, 0, 9600)
  asked_about = logbook.attempt_at(42)
  logbook.give_up(asked_about)
  _ = ride(edit logbook, 44, 0, 9600)
  logbook.give_up(asked_about)
  expect logbook.unfinished()?.night == 44
}

test "a first staircase doesn't count once two whole nights have been ridden since it began" {
  var logbook = Logbook {}
  stale = logbook.attempt_at(42)
  for _ in 0..3 { _ = ride(edit logbook, 42, 1, 10) }
  for _ in 0..3 { _ = ride(edit logbook, 43, 2, 20) }
  expect logbook.hand_in(stale, finish(49, 3000)) == :displaced
  expect logbook.nights.get(42) == timed(3, 30) and logbook.nights.get(43) == timed(6, 60)
  expect logbook.unfinished() is none
}

// The rules in the player's terms, with no attempts or numbers. A ride is overtaken once a
// staircase has been saved, or a night given up, since it began.
data ModelRide { night: Int, is_overtaken: Bool = false }

type Model {
  rides: Map<Int, ModelRide> = Map(),
  night: Int = 0,
  finished: List<(Int, Int)> = [],
  results: List<(Int, Int, Int)> = [],
}

fn Model.overtake_rides(edit self) {
  for _, edit riding in @rides { riding.is_overtaken = true }
}

fn Model.start(edit self, tab: Int, night: Int) {
  if night != @night and not @finished.is_empty() {
    @finished = []
    @overtake_rides()
  }

  @rides[tab] = ModelRide { night }
}

fn Model.finish(edit self, tab: Int, home: Int, ticks: Int) -> Bool {
  riding = @rides.swap_remove(tab) else panic("the tab isn't riding")
  if riding.is_overtaken { return false }
  @night = riding.night
  @finished.push((home, ticks))
  @overtake_rides()
  if @finished.size == 3 {
    @results.push((@night, @finished.sum(it => it.0), @finished.sum(it => it.1)))
    @finished = []
  }

  true
}

test "three tabs that start and finish staircases in any order agree with a plain model" (
  seed: Int,
) {
  var rng = random.new(seed), logbook = Logbook {}, model = Model {}, riding = Map<Int, Attempt>()
  for _ in 0..300 {
    (tab, home, ticks) = (rng.below(3), rng.below(2), rng.below(3))
    if riding.swap_remove(tab) is some(attempt) and rng.chance(0.9) {
      ruling = logbook.hand_in(attempt, finish(home, ticks))
      expect (ruling is :counted(_, _)) == model.finish(tab, home, ticks)
    } else {
      night: Night = if rng.chance(0.8) { max(model.night, 1) } else { 1 + rng.below(2) }
      if logbook.unfinished() is some(kept) and kept.night != night { logbook.give_up(kept) }
      riding[tab] = logbook.attempt_at(night)
      model.start(tab, night)
    }

    kept = logbook.unfinished()?.finishes else []
    expect kept.map(it => (it.riders.home, it.ticks)) == model.finished
    for night in 1..=2 {
      best = model.results.filter(it => it.0 == night).min_by(it => (-it.1, it.2))
      expect logbook.nights.get(night) == best.map(it => timed(it.1, it.2))
    }
  }
}
