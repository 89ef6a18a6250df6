import ../rules/conductor { Conductor }
import ../rules/staircases { Staircase }

test "a slower tower is a taller one" {
  ride = Ride(:bombe)
  for i in 1..Line.all.size {
    (slower, quicker) = (Line.all[i - 1], Line.all[i])
    expect slower.period > quicker.period
    expect spine(ride, slower, 0.0).height > spine(ride, quicker, 0.0).height + 25.0
  }
}

test "a lollipop moves the way that its tower leans, and even an idle sway moves it visibly" {
  (ride, line) = (Ride(:bombe), Line.all[each(0..5)])
  for tenths in -20..20 {
    tilt = F64(tenths) / 10.0
    expect spine(ride, line, tilt).lollipop().x < spine(ride, line, tilt + 0.1).lollipop().x
  }

  expect spine(ride, line, 0.25).lollipop().x - spine(ride, line, -0.25).lollipop().x > 30.0
}

test "left alone, every tower is drawn on a sine wave of its own period, between ticks too" {
  var ride = Ride(:midnight)
  while ride.phase != :calling { ride.tick() }
  expect ride.castle.towers.map(it => it.line) == Line.all
  for tick in 0..300 {
    for tower in ride.castle.towers {
      for spare in [0.0, 0.5, 0.9] {
        angle = tau * (F64(tick) + spare) / F64(tower.line.period)
        expect Frame { ride, spare }.tilt(tower).is_near(0.25 * angle.sin(), 0.002)
      }
    }

    ride.tick()
  }
}

test "all through a ride each tower is drawn at its own lean, and meets its bell as it flings" {
  var ride = Ride(Staircase.all[each(0..5)]), conductor = Conductor(), flings = 0
  while ride.phase != :ended {
    if conductor.taps_now(ride) { ride.squeeze() }
    tilts_before = ride.castle.towers.map(tower => Frame { ride }.tilt(tower))
    ride.tick()
    for i, tower in ride.castle.towers {
      tilt = Frame { ride }.tilt(tower)
      expect tilt == F64(tower.sway.lean) / 4_000_000.0
      if ride.passengers.any(it => it.party.line == tower.line and it.exit?.tick == ride.clock) {
        expect tilts_before[i] < 1.0 <= tilt
        flings += 1
      }
    }
  }

  expect flings == ride.passengers.size
}

test "neither the castle nor the camera ever jumps" {
  var ride = Ride(:midnight), castle = landing(-1), camera = landing(-1)
  while ride.phase != :ended {
    ride.tick()
    frame = Frame { ride }
    expect frame.castle_pose().origin.distance(castle) < 15.0
    expect frame.camera().distance(camera) < 15.0
    castle = frame.castle_pose().origin
    camera = frame.camera()
  }
}
