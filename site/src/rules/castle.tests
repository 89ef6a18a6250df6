import ./sway { bell_lean }

// The lines whose towers reach their bells in a minute of squeezes that are `gap` ticks apart.
fn woken_by(gap: Int, first_tick: Int = 0) -> List<Line> {
  var castle = Castle(Line.all), woken = List<Line>()
  castle.land()
  for tick in 0..6000 {
    if tick >= first_tick and (tick - first_tick) % gap == 0 { castle.squeeze() }
    castle.tick()
    for tower in castle.towers {
      if tower.sway.lean >= bell_lean and not woken.has(tower.line) { woken.push(tower.line) }
    }
  }

  woken
}

test "a tower's own tempo wakes it and no other, wherever in its sway the taps begin" {
  line = Line.all[each(0..5)]
  expect woken_by(line.period, first_tick: each(0, 20, 40, 60, 80, 100, 120)) == [line]
}

test "rushing or dragging Blueberry's tempo wakes a neighbor in its place" {
  expect woken_by(88) == [Line.lemon]
  expect woken_by(128) == [Line.raspberry]
}

test "hammering the button four or more times a second wakes nothing" {
  expect woken_by(each(1..26)).is_empty()
}

test "a squeeze that comes a tenth of a second after another is two fifths as strong" {
  var castle = Castle([Line.mint])
  expect castle.push() == 1_000_000
  castle.squeeze()
  for _ in 0..10 { castle.tick() }
  expect castle.push() == 400_000
}
