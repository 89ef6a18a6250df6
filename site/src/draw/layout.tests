test "a slower tower is a taller one" {
  ride = Ride(:bombe)
  for i in 1..Line.all.size {
    (slower, quicker) = (Line.all[i - 1], Line.all[i])
    expect slower.period > quicker.period
    expect spine(ride, slower, 0.0).height > spine(ride, quicker, 0.0).height + 25.0
  }
}

test "a lollipop moves the way that its tower leans, and even an idle sway moves it visibly" {
  (ride, line) = (Ride(:bombe), Line.all[each(0..5)])
  for tenths in -20..20 {
    tilt = F64(tenths) / 10.0
    expect spine(ride, line, tilt).lollipop().x < spine(ride, line, tilt + 0.1).lollipop().x
  }

  expect spine(ride, line, 0.25).lollipop().x - spine(ride, line, -0.25).lollipop().x > 30.0
}

test "neither the castle nor the camera ever jumps" {
  var ride = Ride(:midnight), castle = landing(-1), camera = landing(-1)
  while ride.phase != :ended {
    ride.tick()
    frame = Frame { ride }
    expect frame.castle_pose().origin.distance(castle) < 15.0
    expect frame.camera().distance(camera) < 15.0
    castle = frame.castle_pose().origin
    camera = frame.camera()
  }
}
