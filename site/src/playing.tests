// What the page tests share.
import test_tabs { BrowserTab, css, open_tab, role, wait }
import ./rules/conductor { Conductor }
import ./rules/ride { Ride }
import ./rules/staircases { Staircase }

// Opens the first staircase, and waits for the castle to land at Custard Cross.
pub fn at_first_station(frame_rate: Int = 10) -> BrowserTab {
  tab = open_tab("/")
  tab.press("space")
  wait(100ms)
  tab.set_frame_rate(frame_rate)
  wait(2320ms)
  tab
}

pub fn keep_tapping(tab: BrowserTab, taps: Int, gap: Duration) {
  for _ in 0..taps {
    wait(gap)
    tab.press("space")
  }
}

pub fn figures(tab: BrowserTab) -> List<Text> { tab.texts(css(".figures dd")) }

pub fn announced(tab: BrowserTab) -> Text { tab.texts(role(:status)).join("") }

pub fn sit_out_the_ride(tab: BrowserTab) {
  tab.set_frame_rate(4)
  while tab.count(css(".map")) == 0 { wait(1s) }
}

// Sends all of Lemon to the airport, and then gets Raspberry home, and leaves Blueberry aboard.
pub fn after_a_mixed_ride() -> BrowserTab {
  tab = at_first_station(frame_rate: 4)
  keep_tapping(tab, 6, 860ms)

  // The next landing comes 34.3 seconds after the first.
  wait(34300ms - 860ms * 6)
  keep_tapping(tab, 6, 1320ms)
  sit_out_the_ride(tab)
  tab
}

// Starts a staircase from the menu, and presses Space whenever the conductor would, until this
// stop.
pub fn play_well(tab: BrowserTab, staircase: Staircase, last_tick: Int = 100_000) {
  tab.click(css(".departure", showing: staircase.title))
  wait(20ms)
  tab.set_frame_rate(4)
  var ride = Ride(staircase), conductor = Conductor(), last_tap = 0
  while ride.phase != :ended and ride.clock < last_tick {
    if conductor.taps_now(ride) {
      keep_tapping(tab, 1, 10ms * (ride.clock - last_tap))
      last_tap = ride.clock
      ride.squeeze()
    }

    ride.tick()
  }
}
