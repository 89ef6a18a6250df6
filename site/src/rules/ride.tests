import ../testing/rides { after_landing, tick_until }
import ./passengers { Tally, tally }
import ./staircases { Classic }

const trifle = Classic.trifle.staircase()

// Squeezes every `gap` ticks until the doors close.
fn tap_through_call(edit ride: Ride, gap: Int) {
  while ride.phase == :calling {
    if ride.phase_ticks % gap == 0 { ride.squeeze() }
    ride.tick()
  }
}

fn flung(ride: Ride) -> List<Text> {
  ride.passengers.filter_map(it => it.exit.map(exit => "{it.party.name}: {exit.line.terminus}"))
}

test "left alone, the castle waits out every station and takes everybody to the depot" {
  var ride = Ride(trifle)
  while ride.phase != :ended { ride.tick() }
  expect tally(ride.passengers) == Tally { aboard: 41 }
  expect ride.clock == 4 * (240 + 3000 + 190) + 240
  expect ride.open_ticks == 4 * 3000
}

test "tapping in time sends a tower's parties home, one on each swing, and ends the call early" {
  var ride = after_landing(trifle)
  tap_through_call(edit ride, 106)
  expect flung(ride)
    == ["the cabin crew: Airport", "the newlyweds: Airport", "the hen party: Airport"]
  expect tally(ride.passengers) == Tally { home: 10, aboard: 31 }

  ticks = ride.passengers.filter_map(it => it.exit?.tick)
  expect 90 < ticks[1] - ticks[0] < 110 and 90 < ticks[2] - ticks[1] < 110
  expect ride.clock == ticks[2]
}

test "rushing the beat sends the brass band to the airport" {
  var ride = after_landing(trifle)
  tap_through_call(edit ride, 88)
  expect flung(ride)
    == ["the brass band: Airport", "the majorettes: Airport", "the tango club: Airport"]
  expect tally(ride.passengers) == Tally { astray: 11, aboard: 30 }
}

test "a party that misses its station stays on the roof for the next one on its line" {
  var ride = after_landing(trifle)
  tick_until(edit ride, 3, 0)
  expect ride.riding(:blueberry).size == 6
  expect ride.riding(:blueberry)[0].party.name == "the cabin crew"
  tap_through_call(edit ride, 106)
  expect tally(ride.passengers) == Tally { home: 20, aboard: 21 }
}

test "at an interchange, a party that wants neither line takes the first" {
  interchange = Station { name: "Twin Scoops", lines: [:blueberry, :grape] }
  expect line_caught(interchange, :lemon) == :blueberry
  expect line_caught(interchange, :grape) == :grape
}

test "squeezing on the stairs makes no difference at the station" (gaps: List<u8>) {
  var ride = Ride(trifle)
  for gap in gaps {
    if ride.phase == :flopping { ride.squeeze() }
    for _ in 0..gap {
      if ride.phase == :flopping { ride.tick() }
    }
  }

  tick_until(edit ride, 0, 0)
  expect ride == after_landing(trifle)
}

// Carries on, and squeezes on each of the first `ticks` ticks that follow.
fn hammer_run_up(edit ride: Ride, ticks: Int) {
  ride.carry_on()
  for _ in 0..ticks {
    expect ride.is_in_run_up()
    ride.squeeze()
    ride.tick()
  }
}

// The clock goes on in a run-up, so it's left out, as are the times of flings.
fn apart_from_the_clock(ride: Ride) -> (Ride, List<Text>) {
  (Ride { ..ride, clock: 0, passengers: [] }, flung(ride))
}

test "a call that's paused on every tick goes just as one that's never paused" {
  gap = each(106, 88)
  var plain = after_landing(trifle), paused = after_landing(trifle)
  while plain.phase == :calling and plain.phase_ticks < 700 {
    hammer_run_up(edit paused, plain.phase_ticks % 7)
    hammer_run_up(edit paused, 300)
    if plain.phase_ticks % gap == 0 {
      plain.squeeze()
      paused.squeeze()
    }

    plain.tick()
    paused.tick()
    expect apart_from_the_clock(paused) == apart_from_the_clock(plain)
  }

  expect flung(paused).size == 3
}

test "there's a run-up from the tick on which the doors open to the last before they close" {
  var ride = Ride(trifle), with_run_up = List<Int>()
  while ride.stop == 0 {
    var carried_on = copy ride
    carried_on.carry_on()
    if carried_on != ride { with_run_up.push(ride.clock) }
    ride.tick()
  }

  expect with_run_up == List.filled_by(3000, i => 240 + i)
}
