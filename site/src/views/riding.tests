// What the board, the line under the stage and the button say during a ride, and that they fit.
import test_tabs { BrowserTab, css, open_tab, wait }
import ../rules/nights { staircases_of }
import ../testing/saved { save_idle_night }
import ../testing/screen { announced, figures, night_on_board, verdict_shown }
import ../testing/tabs { at_first_station, keep_tapping, small_tab }
import ../testing/twin { Twin }
import ../testing/windows { is_in_window, window_sizes }

with test_tabs

test "tapping in time sends Blueberry's ten riders home, and the castle moves on" {
  set_time_limit(3m)
  tab = at_first_station()
  expect tab.texts(css(".stop")) == ["Stop 1 of 4 Custard Cross Blueberry Line"]
  keep_tapping(tab, 4, 1060ms)
  expect verdict_shown(tab) == "On the beat!"
  wait(400ms)
  expect figures(tab) == ["26 s", "4 of 41", "0"]
  expect announced(tab) == "Hooray! You sent the cabin crew to the Airport."

  keep_tapping(tab, 1, 660ms)
  keep_tapping(tab, 1, 1060ms)
  wait(3s)
  expect figures(tab) == ["–", "10 of 41", "0"]
  expect announced(tab) == "Next stop Wibbledon. Change for Raspberry."
  expect tab.texts(css(".stop")) == ["Stop 2 of 4 Wibbledon Raspberry Line"]
}

test "rushing sends the brass band to the airport" {
  tab = at_first_station()
  keep_tapping(tab, 4, 860ms)
  wait(400ms)
  expect announced(tab) == "Oh no! You sent the brass band to the Airport."
  expect figures(tab) == ["27 s", "0 of 41", "6"]
}

test "the doors close when the countdown runs out" {
  tab = at_first_station(frame_rate: 4)
  wait(29500ms)
  expect figures(tab)[0] == "1 s"
  wait(1s)
  expect announced(tab) == "Doors closing! 10 riders missed their stop."
}

test "past the last station, the board and the line say that the castle is off to the Fridge" {
  set_time_limit(3m)
  var twin = Twin(small_tab(), :trifle)
  twin.tab.resize(740, 360)
  twin.wait_until(3, 0)

  // The doors are open for 30 s, and the castle sets off 1.9 s after they close.
  twin.wait_ticks(3000 + 190 + 100)
  expect twin.tab.texts(css(".stop :is(p, h1)")) == ["End of the line", "The Fridge"]
  expect figures(twin.tab)[0] == "–"
  expect announced(twin.tab) == "End of the line! The castle is off to the Fridge."
}

test "a tap that stops Blueberry dead is followed by a request for one more, which starts it" {
  set_time_limit(3m)
  usual = "Tap as the Blueberry lollipop swings through its hoop toward the bell."
  var twin = Twin(small_tab(), :trifle)
  twin.wait_until(0, 53)
  twin.squeeze()
  twin.wait_until(0, 120)
  expect announced(twin.tab) == usual
  for ticks in [200, 500, 553] {
    twin.wait_until(0, ticks)
    expect announced(twin.tab) == "The Blueberry tower is nearly still. Tap once to start it again."
  }

  twin.squeeze()
  for ticks in [553, 800] {
    twin.wait_until(0, ticks)
    expect announced(twin.tab) == usual
    expect twin.ride.castle.towers[1].sway.swing().is_near(0.25, 0.01)
  }
}

test "the tap that restarts a nearly still tower works, whatever its verdict" {
  set_time_limit(3m)
  (tapped_at, verdict, share_of_landing) =
    each((200, "Wrong way", 0.91), (230, "On the beat!", 1.16))
  var twin = Twin(small_tab(), :trifle)
  twin.tap_steadily(0, 50, taps: 1)
  twin.wait_until(0, 200)
  expect announced(twin.tab) == "The Blueberry tower is nearly still. Tap once to start it again."
  twin.wait_until(0, tapped_at)
  twin.squeeze()
  expect verdict_shown(twin.tab) == verdict
  expect (4.0 * twin.ride.castle.towers[1].sway.swing()).is_near(share_of_landing, 0.005)
  expect announced(twin.tab)
    == "Tap as the Blueberry lollipop swings through its hoop toward the bell."
}

test "the button tells early, on the beat and late apart" {
  (delay, expected) = each((920ms, "Early"), (1040ms, "On the beat!"), (1200ms, "Late"))
  tab = at_first_station(frame_rate: 4)
  keep_tapping(tab, 1, delay)
  expect verdict_shown(tab) == expected
}

fn expect_everything_to_fit(tab: BrowserTab) {
  for (width, height) in window_sizes {
    tab.resize(width, height)
    expect not tab.overflows_horizontally(css("h1"))
    boxes = tab.bounding_boxes(css(".night, h1, .line-tag, dt, dd, button, canvas"))
    for i, box in boxes {
      expect is_in_window(box, width, height)
      expect boxes[..i].filter(other => other.overlaps(box)) == []
    }
  }
}

// These begin and end with the longest names and the highest scores.
test "in any window, everything on the board is in view and clear of the rest" {
  set_time_limit(5m)
  expect_board_to_fit(Twin(open_tab("/"), each(:bombe, :midnight)))
}

test "in any window, a night's board fits too, with the night's name on it" {
  set_time_limit(5m)
  tab = open_tab("/")
  save_idle_night(tab, 9999, 2)
  tab.click(css(".unfinished"))
  expect night_on_board(tab) == "Night 9999, staircase 3 of 3"
  expect_board_to_fit(Twin.joining(tab, staircases_of(9999)[2]))
}

fn expect_board_to_fit(take twin: Twin) {
  for stop in [0, twin.ride.staircase.stations.size - 1] {
    twin.conduct_until(ride => ride.stop == stop and ride.phase == :leaving)
    expect_everything_to_fit(twin.tab)
  }
}
