// Rides that go wrong. Each leaves the page at the first moment of its closing screen.
import test_tabs { BrowserTab }
import ./twin { Twin }

// Taps steadily at the first stations of Trifle Steps, with a gap for each, and not at the rest.
pub fn trifle_at_steady_gaps(tab: BrowserTab, gaps: [Int], taps: Int = Int.max_value()) -> Twin {
  var twin = Twin(tab, :trifle)
  for stop, gap in gaps { twin.tap_steadily(stop, gap, taps: taps) }
  twin.sit_out()
  twin
}

// Lemon is flung at Custard Cross and Raspberry at Wibbledon, and Blueberry stays aboard.
pub fn trifle_with_mishaps(tab: BrowserTab) -> Twin {
  trifle_at_steady_gaps(tab, [86, 132], taps: 6)
}

// Lemon is flung at Lantern Junction, and Raspberry at Last Orders. The other stops go well.
pub fn midnight_with_mishaps(tab: BrowserTab) -> Twin {
  var twin = Twin(tab, :midnight)
  twin.conduct(mishaps: [:lemon, none, none, :raspberry])
  twin
}

// Every other station goes well. At the rest, the taps are for a tower that isn't wanted there.
pub fn sloppy_ride(take twin: Twin) -> Twin {
  staircase = copy twin.ride.staircase
  mishaps = List.filled_by(staircase.stations.size, stop => {
    if stop % 2 == 0 { return none }
    staircase.lines().first_where(it => not staircase.stations[stop].lines.has(it))
      else panic("every line calls here")
  })

  twin.conduct(mishaps: mishaps)
  twin
}
