import ../rules/conductor { Conductor }
import ../rules/staircases { Classic }
import ../testing/rides { after_landing, every_castle }
import ./point { along }

test "a slower tower is a taller one" {
  ride = Ride(Classic.bombe.staircase())
  for i in 1..Line.all.size {
    (slower, quicker) = (Line.all[i - 1], Line.all[i])
    expect slower.period > quicker.period
    expect spine(ride, slower, 0.0).height > spine(ride, quicker, 0.0).height + 25.0
  }
}

test "a lollipop moves the way that its tower leans, and even an idle sway moves it visibly" {
  (ride, line) = (Ride(Classic.bombe.staircase()), Line.all[each(0..5)])
  for tenths in -20..20 {
    tilt = F64(tenths) / 10.0
    expect spine(ride, line, tilt).lollipop().x < spine(ride, line, tilt + 0.1).lollipop().x
  }

  expect spine(ride, line, 0.25).lollipop().x - spine(ride, line, -0.25).lollipop().x > 30.0
}

test "left alone, every tower is drawn on a sine wave of its own period, between ticks too" {
  var ride = after_landing(Classic.midnight.staircase())
  expect ride.castle.towers.map(it => it.line) == Line.all
  for tick in 0..300 {
    for tower in ride.castle.towers {
      for spare in [0.0, 0.5, 0.9] {
        angle = tau * (F64(tick) + spare) / F64(tower.line.period)
        expect Frame { ride, spare }.tilt(tower).is_near(0.25 * angle.sin(), 0.002)
      }
    }

    ride.tick()
  }
}

test "through a run-up and past its end, every tower is drawn on one unbroken sine wave" {
  paused_at = each(0, 1, 137, 1000)
  var ride = after_landing(Classic.midnight.staircase(), ticks: paused_at)
  ride.carry_on()
  for tick in paused_at - 300..paused_at + 100 {
    for tower in ride.shown_towers() {
      for spare in [0.0, 0.5, 0.9] {
        angle = tau * (F64(tick) + spare) / F64(tower.line.period)
        expect Frame { ride, spare }.tilt(tower).is_near(0.25 * angle.sin(), 0.002)
      }
    }

    ride.tick()
  }
}

test "whatever taps came before, a run-up keeps each swing's width and ends with no skip" (
  gaps: [u8; 6],
) {
  var ride = after_landing(Classic.midnight.staircase())
  for gap in gaps {
    for _ in 0..gap { ride.tick() }
    ride.squeeze()
  }

  paused = copy ride.castle.towers
  ride.carry_on()
  while ride.is_in_run_up() {
    heading_for = ride.shown_towers().map(tower => Frame { ride, spare: 1.0 }.tilt(tower))
    ride.tick()
    for i, tower in ride.shown_towers() {
      expect tower.sway.swing().is_near(paused[i].sway.swing(), 0.0001)
      expect Frame { ride }.tilt(tower).is_near(heading_for[i], 0.01)
    }
  }

  expect ride.shown_towers() == paused
}

test "a castle that was paused in the splat of its landing doesn't shudder in the run-up" {
  var ride = after_landing(Classic.trifle.staircase(), ticks: 3)
  paused = Frame { ride }.castle_pose()
  ride.carry_on()
  for _ in 0..300 {
    expect Frame { ride, spare: 0.9 }.castle_pose() == paused
    ride.tick()
  }

  expect Frame { ride }.castle_pose() == paused and paused.stretch < -0.1
}

test "all through a ride each tower is drawn at its own lean, and meets its bell as it flings" {
  var ride = Ride(Classic.all[each(0..5)].staircase()), conductor = Conductor(), flings = 0
  while ride.phase != :ended {
    if conductor.taps_now(ride) { ride.squeeze() }
    tilts_before = ride.castle.towers.map(tower => Frame { ride }.tilt(tower))
    ride.tick()
    for i, tower in ride.castle.towers {
      tilt = Frame { ride }.tilt(tower)
      expect tilt == F64(tower.sway.lean) / 4_000_000.0
      if ride.passengers.any(it => it.party.line == tower.line and it.exit?.tick == ride.clock) {
        expect tilts_before[i] < 1.0 <= tilt
        flings += 1
      }
    }
  }

  expect flings == ride.passengers.size
}

test "neither the castle nor the camera ever jumps" {
  var ride = Ride(Classic.midnight.staircase()), castle = landing(-1), camera = landing(-1)
  while ride.phase != :ended {
    ride.tick()
    frame = Frame { ride }
    expect frame.castle_pose().origin.distance(castle) < 15.0
    expect frame.camera().distance(camera) < 15.0
    castle = frame.castle_pose().origin
    camera = frame.camera()
  }
}

// A bell is taken to be a triangle under its hook, 32 wide and 26 tall.
fn distance_to_bell(spot: Point, hook: Point) -> F64 {
  edge = [hook, hook + at(-16.0, 26.0), hook + at(16.0, 26.0), hook]
  List.filled_by(100, i => along(edge, F64(i) / 100.0).distance(spot)).min() else panic("no edge")
}

// Any tower can have a bell beside any other's hoop, since one that's waking gets a warning bell.
// A lit hoop reaches 24 from its middle, and a bell's outline may add up to 2 to the triangle.
test "every bell hangs outside every hoop, where its own lollipop touches it only at full tilt" {
  ride = every_castle()[each(0..16)]
  for line in ride.staircase.lines() {
    hook = bell_hook(ride, line)
    expect distance_to_bell(spine(ride, line, 1.0).lollipop(), hook).is_near(16.0, 3.0)
    expect distance_to_bell(spine(ride, line, 0.85).lollipop(), hook) > 20.0
    for other in ride.staircase.lines() {
      expect distance_to_bell(spine(ride, other, 0.0).lollipop(), hook) > 26.0
    }
  }
}
