test "every party boards in time for a station on its line" {
  staircase = Classic.all[each(0..5)].staircase()
  stations = staircase.stations
  for (party, boards_at) in staircase.bookings() {
    expect stations[boards_at..].any(it => it.lines.has(party.line))
  }
}

test "every tower sets off with three parties, and no two parties share a name" {
  staircase = Classic.all[each(0..5)].staircase()
  bookings = staircase.bookings()
  for line in staircase.lines() {
    expect bookings.count(((party, boards_at)) => party.line == line and boards_at == 0) == 3
  }

  expect Set.of(bookings.map(((party, _)) => party.name)).size == bookings.size
}

test "a tower refills after its first station" {
  blueberries =
    Classic.trifle.staircase().bookings().filter(((party, _)) => party.line == :blueberry)
  expect blueberries.map(((_, boards_at)) => boards_at) == [0, 0, 0, 1, 1, 1]
}

test "interchanges come only on the later staircases" {
  interchanges = Classic.all.map(classic => classic.stations().count(it => it.lines.size == 2))
  expect interchanges == [0, 0, 3, 3, 5]
}
