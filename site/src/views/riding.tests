import test_tabs { BrowserTab, css, open_tab }
import ../rules/nights { staircases_of }
import ../testing/saved { save_idle_night }
import ../testing/screen { night_on_board }
import ../testing/twin { Twin }
import ../testing/windows { is_in_window, window_sizes }

with test_tabs

test "on a small phone that's held sideways, Pause is on the screen" {
  tab = open_tab("/")
  tab.resize(568, 320)
  tab.click(css(".departure", showing: "The Midnight Mould"))
  expect is_in_window(tab.bounding_box("Pause"), 568, 320)
}

fn expect_everything_to_fit(tab: BrowserTab) {
  for (width, height) in window_sizes {
    tab.resize(width, height)
    expect not tab.overflows_horizontally(css("h1"))
    boxes = tab.bounding_boxes(css(".night, h1, .line-tag, dt, dd, button, canvas"))
    for i, box in boxes {
      expect is_in_window(box, width, height)
      expect boxes[..i].filter(other => other.overlaps(box)) == []
    }
  }
}

// These begin and end with the longest names and the highest scores.
test "in any window, everything on the board is in view and clear of the rest" {
  set_time_limit(5m)
  expect_board_to_fit(Twin(open_tab("/"), each(:bombe, :midnight)))
}

test "in any window, a night's board fits too, with the night's name on it" {
  set_time_limit(5m)
  tab = open_tab("/")
  save_idle_night(tab, 9999, 2)
  tab.click(css(".unfinished"))
  expect night_on_board(tab) == "Night 9999, staircase 3 of 3"
  expect_board_to_fit(Twin.joining(tab, staircases_of(9999)[2]))
}

fn expect_board_to_fit(take twin: Twin) {
  for stop in [0, twin.ride.staircase.stations.size - 1] {
    twin.conduct_until(ride => ride.stop == stop and ride.phase == :leaving)
    expect_everything_to_fit(twin.tab)
  }
}
