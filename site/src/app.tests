// Presses and pauses. ride_clock.tests has their timing, and run_up.tests what follows a pause.
import test_tabs { css, role, wait }
import ./testing/screen { figures, verdict_shown }
import ./testing/tabs { at_first_station, keep_tapping, press }

with test_tabs

test "every way of pressing gives one full squeeze" {
  set_time_limit(3m)
  way = each("stage", "button", "finger", "enter")
  tab = at_first_station()
  wait(400ms)
  for _ in 0..4 {
    expect figures(tab)[1] == "0 of 41"
    wait(660ms)
    press(tab, way)
    wait(400ms)
  }

  expect figures(tab)[1] == "4 of 41"
}

test "letting go of the button isn't a second squeeze" {
  tab = at_first_station()
  wait(1060ms)
  tab.hover("Squeeze")
  tab.pointer_down()
  expect verdict_shown(tab) == "On the beat!"
  wait(700ms)
  tab.pointer_up()
  expect verdict_shown(tab) == "Squeeze"
}

test "the button says how a tap went, and holding it down doesn't squeeze again" {
  key = each("space", "enter")
  tab = at_first_station()
  wait(880ms)
  tab.key_down(key)
  expect verdict_shown(tab) == "Early"
  wait(700ms)
  tab.key_repeat(key)
  tab.key_up(key)
  expect verdict_shown(tab) == "Squeeze"
}

test "a key that's held down counts as one press" {
  set_time_limit(3m)
  (control, key, outcome) = each(
    ("Squeeze", "escape", "Carry on"),
    ("Pause", "enter", "Carry on"),
    ("Squeeze", "m", "Unmute"),
    ("Mute", "enter", "Unmute"),
  )
  tab = at_first_station(frame_rate: 4)
  tab.focus(control)
  tab.key_down(key)
  for _ in 0..4 {
    tab.key_repeat(key)
    expect tab.is_visible(outcome)
  }

  tab.key_up(key)
  expect tab.is_visible(outcome)
}

test "Escape pauses and carries on, and leaving the tab pauses" {
  tab = at_first_station()
  tab.press("escape")
  expect tab.is_visible("Carry on")
  tab.press("escape")
  expect not tab.is_visible("Carry on")
  tab.hide()
  wait(1m)
  tab.show()
  expect tab.is_visible("Carry on")
}

test "a pause holds the countdown, and Space then squeezes and doesn't pause again" {
  tab = at_first_station()
  wait(1500ms)
  tab.click("Pause")
  wait(3s)
  tab.press("space")
  wait(3s + 200ms)
  expect figures(tab)[0] == "29 s"
  expect verdict_shown(tab) == "Squeeze"
  tab.press("space")
  expect verdict_shown(tab) == "Wrong way"
  expect tab.count(role(:dialog)) == 0
}

test "starting again puts everybody back aboard" {
  tab = at_first_station()
  keep_tapping(tab, 5, 860ms)
  expect figures(tab)[2] == "6"
  tab.press("escape")
  tab.click("Start again")
  expect figures(tab) == ["–", "0 of 41", "0"]
}

test "reloading in the middle of a ride goes back to the menu" {
  tab = at_first_station()
  keep_tapping(tab, 1, 1060ms)
  tab.reload()
  expect tab.count(css(".departure")) == 5
}
