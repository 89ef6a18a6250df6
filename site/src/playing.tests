// What the page tests share.
import test_tabs { BrowserTab, css, open_tab, role, wait }

// Opens the first staircase, and waits for the castle to land at Custard Cross.
pub fn at_first_station(frame_rate: Int = 10) -> BrowserTab {
  tab = open_tab("/")
  wait(100ms)
  tab.set_frame_rate(frame_rate)
  wait(2320ms)
  tab
}

pub fn keep_tapping(tab: BrowserTab, taps: Int, gap: Duration) {
  for _ in 0..taps {
    wait(gap)
    tab.press("space")
  }
}

pub fn figures(tab: BrowserTab) -> List<Text> { tab.texts(css(".figures dd")) }

pub fn announced(tab: BrowserTab) -> Text { tab.texts(role(:status)).join("") }
