// Opening the page, and pressing things in it. To follow a ride tick by tick, see twin.tests.
import test_tabs { BrowserTab, css, open_tab, wait }
import ./screen { is_at_map }

// A small stage is quicker to paint, so the window is enlarged only for the map.
pub fn small_tab(address: Str = "/", browser: Str = "tab") -> BrowserTab {
  tab = open_tab(address, browser: browser)
  tab.resize(320, 200)
  tab
}

// Starts Trifle Steps by the one button, and waits until just after the landing at Custard Cross.
pub fn at_first_station(frame_rate: Int = 10) -> BrowserTab {
  tab = open_tab("/")
  tab.press("space")
  wait(100ms)
  tab.set_frame_rate(frame_rate)
  wait(2320ms)
  tab
}

pub fn keep_tapping(tab: BrowserTab, taps: Int, gap: Duration) {
  for _ in 0..taps {
    wait(gap)
    tab.press("space")
  }
}

// Any way that isn't named here is a key.
pub fn press(tab: BrowserTab, way: Str) {
  match way {
    "stage" => tab.click(css(".stage"))
    "button" => tab.click("Squeeze")
    "finger" => tab.tap("Squeeze")
    else => tab.press(way)
  }
}

// Waits for the closing screen, which may then be up to a second old. `Twin.sit_out` is exact.
pub fn sit_out_the_ride(tab: BrowserTab) {
  tab.set_frame_rate(4)
  while not is_at_map(tab) { wait(1s) }
}

// Presses one of the closing screen's buttons, once it has woken.
pub fn leave_map(tab: BrowserTab, button: Str) {
  wait(2s)
  tab.click(button)
}

// Leaves the closing screen, or the menu, by the one button.
pub fn go_on(tab: BrowserTab) {
  wait(2s)
  tab.press("space")
}
