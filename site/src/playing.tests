// What the page tests share.
import test_tabs { BrowserTab, css, open_tab, role, wait }

// Opens the first staircase, and waits for the castle to land at Custard Cross.
pub fn at_first_station(frame_rate: Int = 10) -> BrowserTab {
  tab = open_tab("/")
  wait(100ms)
  tab.set_frame_rate(frame_rate)
  wait(2320ms)
  tab
}

pub fn keep_tapping(tab: BrowserTab, taps: Int, gap: Duration) {
  for _ in 0..taps {
    wait(gap)
    tab.press("space")
  }
}

pub fn figures(tab: BrowserTab) -> List<Text> { tab.texts(css(".figures dd")) }

pub fn announced(tab: BrowserTab) -> Text { tab.texts(role(:status)).join("") }

pub fn sit_out_the_ride(tab: BrowserTab) {
  tab.set_frame_rate(4)
  while tab.count(css(".map")) == 0 { wait(1s) }
}

// Sends all of Lemon to the airport, and then gets Raspberry home, and leaves Blueberry aboard.
pub fn after_a_mixed_ride() -> BrowserTab {
  tab = at_first_station(frame_rate: 4)
  keep_tapping(tab, 6, 860ms)

  // The next landing comes 34.3 seconds after the first.
  wait(34300ms - 860ms * 6)
  keep_tapping(tab, 6, 1320ms)
  sit_out_the_ride(tab)
  tab
}
