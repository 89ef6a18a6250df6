import ./staircases { Classic }

expect Classic.all.map(it => conductor_time(it.staircase())) == [2731, 3724, 3634, 4524, 4496]
expect conducted_ride(Classic.trifle.staircase(), 300, 0).open_ticks == 3591

test "taps that are 50 ms early or late really take the conductor longer, and still win" {
  (classic, lateness, ticks) = each(
    (Classic.trifle, -5, 2991),
    (Classic.trifle, 0, 2731),
    (Classic.trifle, 5, 3201),
    (Classic.midnight, -5, 5272),
    (Classic.midnight, 0, 4496),
    (Classic.midnight, 5, 4981),
  )
  ride = conducted_ride(classic.staircase(), 100, lateness)
  expect ride.open_ticks == ticks and ride.passengers.all(it => it.fate() == :home)
}
