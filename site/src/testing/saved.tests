// Putting things in the browser's storage, as an earlier visit or another tab would.
import json
import test_tabs { BrowserTab, open_blank_tab }
import ../rules/attempt { Attempt, Finish }
import ../rules/logbook { Logbook }
import ../rules/nights { Night, staircases_of }
import ../rules/passengers { Tally }

// Saves a night as if this many of its staircases had been ridden with no taps, as by another tab.
pub fn save_idle_night(tab: BrowserTab, night: Night, finished: Int) {
  finishes = staircases_of(night)[..finished].map(it => {
    Finish { riders: Tally { aboard: it.riders() }, ticks: 100 * it.seconds * it.stations.size }
  })

  logbook = Logbook { latest: Attempt { number: 1, night, finishes }, attempts: 1 }
  tab.store(:local, "logbook", json.encode(logbook))
}

// Opens the page in a browser that already holds these keys and texts.
pub fn opened_with(saved: [(Str, Str)], address: Str = "/") -> BrowserTab {
  tab = open_blank_tab()
  for (key, text) in saved { tab.store(:local, key, text) }
  tab.visit(address)
  tab
}
