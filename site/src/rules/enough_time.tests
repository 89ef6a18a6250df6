import random
import ../testing/rides { after_landing }
import ./conductor { Conductor }
import ./lines { Line }
import ./nights { staircases_of }
import ./staircases { Staircase, Station }

// It takes two beats to see a tempo, so a player needs this long to watch the slowest tower.
const time_to_watch = 300
expect Line.all.all(line => 2 * line.period < time_to_watch)

// Plays with every tap up to `error` ticks early or late.
fn shaky_ride(staircase: Staircase, error: Int, seed: Int) -> Ride {
  var ride = Ride(staircase), conductor = Conductor(), rng = random.new(seed)
  while ride.phase != :ended {
    if conductor.taps_now(ride, lateness: rng.between(-error, error)) { ride.squeeze() }
    ride.tick()
  }

  ride
}

test "a hand that shakes by up to 60 ms still gets everybody home" {
  ride = shaky_ride(Classic.all[each(0..5)].staircase(), 6, each(0..10))
  expect ride.passengers.all(it => it.fate() == :home)
}

test "any wait of up to 3 s will do, with every tap the same 50 ms or less off the beat" {
  set_time_limit(5m)
  (staircase, lateness) = (Classic.all[each(0..5)].staircase(), each(-5..6))
  for watching_ticks in 0..=time_to_watch {
    expect is_everybody_home(conducted_ride(staircase, watching_ticks, lateness))
  }
}

test "the first four staircases leave time to watch for five seconds" {
  set_time_limit(2m)
  (staircase, lateness) = (Classic.all[each(0..4)].staircase(), each(-5, 0, 5))
  for watching_ticks in time_to_watch..=500 by 5 {
    expect is_everybody_home(conducted_ride(staircase, watching_ticks, lateness))
  }
}

test "tapping without looking sends riders astray, and gets fewer than half of them home" {
  staircase = Classic.all[each(0..5)].staircase()
  var home = 0, astray = 0, total = 0, rng = random.new(1)
  for _ in 0..5 {
    var ride = Ride(staircase)
    while ride.phase != :ended {
      ride.squeeze()
      for _ in 0..rng.between(30, 130) { ride.tick() }
    }

    counted = tally(ride.passengers)
    home += counted.home
    astray += counted.astray
    total += counted.total()
  }

  expect home < total / 2 and astray > total / 20
}

test "on the last staircase, watching and then taking one tower at a time leaves riders behind" {
  starts_with_taller = each(true, false)
  var ride = Ride(Classic.midnight.staircase())
  while ride.phase != :ended {
    before = ride.castle
    ride.tick()
    wanted = ride.wanted()
    chosen = if starts_with_taller { wanted.first() } else { wanted.last() }
    for i, tower in copy ride.castle.towers {
      is_on_beat = tower.sway.has_passed(0, before.towers[i].sway)
      if chosen == tower.line and is_on_beat and ride.phase_ticks >= time_to_watch {
        ride.squeeze()
      }
    }
  }

  expect tally(ride.passengers).aboard > 0
}

// A landing starts every station afresh, so these are all the calls that a night can have. The
// other stations are there to fill the rest of the towers, with riders who mustn't be flung.
test "at a night's shortest wait, any line or pair of lines leaves time to watch for up to 3 s" {
  set_time_limit(5m)
  (one, other) = (each(0..5), each(0..5))
  if one > other { return }
  lines = Line.all.filter(it => Int(it) == one or Int(it) == other)
  rest = Station { name: "The rest", lines: Line.all.filter(it => not lines.has(it)) }
  stations: List<Station> = [Station { name: "Here", lines }, rest]
  landed = after_landing(Staircase { title: "", seconds: 17, stations })

  for lateness in -5..=5 {
    for watching_ticks in 0..=time_to_watch {
      var ride = copy landed, conductor = Conductor(watching_ticks: watching_ticks)
      while ride.phase == :calling {
        if conductor.taps_now(ride, lateness: lateness) { ride.squeeze() }
        ride.tick()
      }

      expect ride.passengers.all(it => {
        it.fate() == if lines.has(it.party.line) { :home } else { :aboard }
      })
    }
  }
}

test "on a sample of nights, watching for 3 s and tapping up to 50 ms out gets everybody home" {
  set_time_limit(5m)
  for night in 1..=9999 by 41 {
    for staircase in staircases_of(night) {
      expect is_everybody_home(conducted_ride(staircase, time_to_watch, night % 11 - 5))
    }
  }
}
