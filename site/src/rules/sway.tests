const idle = Sway { speed: idle_swing }

fn after(take sway: Sway, spring: Spring, ticks: Int) -> Sway {
  for _ in 0..ticks { sway = sway.after_tick(spring) }
  sway
}

// The widest that a tower with a period of 100 ticks swings, when it's pushed every `gap` ticks.
fn widest_swing(gap: Int, pushes: Int) -> F64 {
  var sway = idle, widest = 0.0
  for _ in 0..pushes {
    sway = after(sway, Spring(100), gap).pushed(full_push)
    widest = max(widest, sway.swing())
  }

  widest
}

test "an idle tower traces a sine wave of its own period, and doesn't fade" {
  period = each(58, 100, 132)
  spring = Spring(period)
  var sway = idle
  for tick in 0..3000 {
    expect sway.tilt().is_near(0.25 * (tau * F64(tick) / F64(period)).sin(), 0.003)
    sway = sway.after_tick(spring)
  }
}

test "a wide swing loses a tenth in each sway" {
  period = each(58, 132)
  expect after(Sway { speed: bell_lean }, Spring(period), period).swing().is_near(0.9, 0.002)
}

test "five pushes in time reach the bell, and three don't" {
  expect widest_swing(100, 5) > 1.0
  expect widest_swing(100, 3) < 1.0
}

test "no number of pushes at another tempo reaches the bell" {
  expect widest_swing(each(40, 60, 70, 80, 120, 150), 200) < 0.7
}

expect idle.timing() == 1.0
expect Sway { lean: full_push }.timing() == 0.0
expect Sway { speed: -full_push }.timing() == -1.0
expect Sway {}.timing() == 1.0
