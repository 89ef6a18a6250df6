import test_tabs { css, role, wait }
import ./testing/screen { announced, figures, verdict_shown }
import ./testing/tabs { at_first_station, keep_tapping, press, small_tab }
import ./testing/twin { Twin }

with test_tabs

test "tapping in time sends Blueberry's ten riders home, and the castle moves on" {
  set_time_limit(3m)
  tab = at_first_station()
  expect tab.texts(css(".stop")) == ["Stop 1 of 4 Custard Cross Blueberry Line"]
  keep_tapping(tab, 4, 1060ms)
  expect verdict_shown(tab) == "On the beat!"
  wait(400ms)
  expect figures(tab) == ["26 s", "4 of 41", "0"]
  expect announced(tab) == "Hooray! You sent the cabin crew to the Airport."

  keep_tapping(tab, 1, 660ms)
  keep_tapping(tab, 1, 1060ms)
  wait(3s)
  expect figures(tab) == ["–", "10 of 41", "0"]
  expect announced(tab) == "Next stop Wibbledon. Change for Raspberry."
  expect tab.texts(css(".stop")) == ["Stop 2 of 4 Wibbledon Raspberry Line"]
}

test "rushing sends the brass band to the airport" {
  tab = at_first_station()
  keep_tapping(tab, 4, 860ms)
  wait(400ms)
  expect announced(tab) == "Oh no! You sent the brass band to the Airport."
  expect figures(tab) == ["27 s", "0 of 41", "6"]
}

test "a tap that stops Blueberry dead is followed by a request for one more, which starts it" {
  set_time_limit(3m)
  usual = "Tap as the Blueberry lollipop swings through its hoop toward the bell."
  var twin = Twin(small_tab(), :trifle)
  twin.wait_until(0, 53)
  twin.squeeze()
  twin.wait_until(0, 120)
  expect announced(twin.tab) == usual
  for ticks in [200, 500, 553] {
    twin.wait_until(0, ticks)
    expect announced(twin.tab) == "The Blueberry tower is nearly still. Tap once to start it again."
  }

  twin.squeeze()
  for ticks in [553, 800] {
    twin.wait_until(0, ticks)
    expect announced(twin.tab) == usual
    expect twin.ride.castle.towers[1].sway.swing().is_near(0.25, 0.01)
  }
}

test "the tap that restarts a nearly still tower works, whatever its verdict" {
  set_time_limit(3m)
  (tapped_at, verdict, share_of_landing) =
    each((200, "Wrong way", 0.91), (230, "On the beat!", 1.16))
  var twin = Twin(small_tab(), :trifle)
  twin.tap_steadily(0, 50, taps: 1)
  twin.wait_until(0, 200)
  expect announced(twin.tab) == "The Blueberry tower is nearly still. Tap once to start it again."
  twin.wait_until(0, tapped_at)
  twin.squeeze()
  expect verdict_shown(twin.tab) == verdict
  expect (4.0 * twin.ride.castle.towers[1].sway.swing()).is_near(share_of_landing, 0.005)
  expect announced(twin.tab)
    == "Tap as the Blueberry lollipop swings through its hoop toward the bell."
}

test "the doors close when the countdown runs out" {
  tab = at_first_station(frame_rate: 4)
  wait(29500ms)
  expect figures(tab)[0] == "1 s"
  wait(1s)
  expect announced(tab) == "Doors closing! 10 riders missed their stop."
}

test "past the last station, the board and the line say that the castle is off to the Fridge" {
  set_time_limit(3m)
  var twin = Twin(small_tab(), :trifle)
  twin.tab.resize(740, 360)
  twin.wait_until(3, 0)

  // The doors are open for 30 s, and the castle sets off 1.9 s after they close.
  twin.wait_ticks(3000 + 190 + 100)
  expect twin.tab.texts(css(".stop :is(p, h1)")) == ["End of the line", "The Fridge"]
  expect figures(twin.tab)[0] == "–"
  expect announced(twin.tab) == "End of the line! The castle is off to the Fridge."
}

test "every way of pressing gives one full squeeze" {
  set_time_limit(3m)
  way = each("stage", "button", "finger", "enter")
  tab = at_first_station()
  wait(400ms)
  for _ in 0..4 {
    expect figures(tab)[1] == "0 of 41"
    wait(660ms)
    press(tab, way)
    wait(400ms)
  }

  expect figures(tab)[1] == "4 of 41"
}

test "the button says how a tap went, and holding it down doesn't squeeze again" {
  key = each("space", "enter")
  tab = at_first_station()
  wait(880ms)
  tab.key_down(key)
  expect verdict_shown(tab) == "Early"
  wait(700ms)
  tab.key_repeat(key)
  tab.key_up(key)
  expect verdict_shown(tab) == "Squeeze"
}

test "a pause holds the countdown, and Space then squeezes and doesn't pause again" {
  tab = at_first_station()
  wait(1500ms)
  tab.click("Pause")
  wait(3s)
  tab.press("space")
  wait(3s + 200ms)
  expect figures(tab)[0] == "29 s"
  expect verdict_shown(tab) == "Squeeze"
  tab.press("space")
  expect verdict_shown(tab) == "Wrong way"
  expect tab.count(role(:dialog)) == 0
}

test "Escape pauses and carries on, and leaving the tab pauses" {
  tab = at_first_station()
  tab.press("escape")
  expect tab.is_visible("Carry on")
  tab.press("escape")
  expect not tab.is_visible("Carry on")
  tab.hide()
  wait(1m)
  tab.show()
  expect tab.is_visible("Carry on")
}

test "starting again puts everybody back aboard" {
  tab = at_first_station()
  keep_tapping(tab, 5, 860ms)
  expect figures(tab)[2] == "6"
  tab.press("escape")
  tab.click("Start again")
  expect figures(tab) == ["–", "0 of 41", "0"]
}

test "reloading in the middle of a ride goes back to the menu" {
  tab = at_first_station()
  keep_tapping(tab, 1, 1060ms)
  tab.reload()
  expect tab.count(css(".departure")) == 5
}

test "letting go of the button isn't a second squeeze" {
  tab = at_first_station()
  wait(1060ms)
  tab.hover("Squeeze")
  tab.pointer_down()
  expect verdict_shown(tab) == "On the beat!"
  wait(700ms)
  tab.pointer_up()
  expect verdict_shown(tab) == "Squeeze"
}

test "the button tells early, on the beat and late apart" {
  (delay, expected) = each((920ms, "Early"), (1040ms, "On the beat!"), (1200ms, "Late"))
  tab = at_first_station(frame_rate: 4)
  keep_tapping(tab, 1, delay)
  expect verdict_shown(tab) == expected
}

test "holding Escape down doesn't undo its pause" {
  tab = at_first_station()
  tab.key_down("escape")
  tab.key_repeat("escape")
  tab.key_up("escape")
  expect tab.is_visible("Carry on")
}

test "a key that's held down counts as one press" {
  set_time_limit(3m)
  (control, key, outcome) = each(
    ("Squeeze", "escape", "Carry on"),
    ("Pause", "enter", "Carry on"),
    ("Squeeze", "m", "Unmute"),
    ("Mute", "enter", "Unmute"),
  )
  tab = at_first_station(frame_rate: 4)
  tab.focus(control)
  tab.key_down(key)
  for _ in 0..4 {
    tab.key_repeat(key)
    expect tab.is_visible(outcome)
  }

  tab.key_up(key)
  expect tab.is_visible(outcome)
}
