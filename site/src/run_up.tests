// The run-up after a pause, as it's played. draw/run_up.tests and sound/band.tests have how it
// looks and sounds.
import test_tabs { BrowserTab, css, role, wait }
import ./testing/screen { announced, count_shown, figures, times, verdict_shown }
import ./testing/tabs { press, sit_out_the_ride, small_tab }
import ./testing/twin { Twin }

with test_tabs

fn paused_at_custard_cross(ticks: Int) -> Twin {
  var twin = Twin(small_tab(), :trifle)
  twin.tab.resize(568, 320)
  twin.wait_until(0, ticks)
  twin.pause()
  twin
}

fn count_and_wait(tab: BrowserTab) -> (Text, Text) { (count_shown(tab), figures(tab)[0]) }

// Expects each figure of the count to show for a second, while the board stands still.
fn expect_whole_count(edit twin: Twin, leaves_in: Str) {
  expect twin.tab.count(role(:dialog)) == 0
  for figure in ["3", "2", "1"] {
    for ticks in [99, 1] {
      expect count_and_wait(twin.tab) == (figure, leaves_in)
      twin.wait_ticks(ticks)
    }
  }

  expect count_and_wait(twin.tab) == ("", leaves_in)
}

fn expect_idle_ending(tab: BrowserTab) {
  sit_out_the_ride(tab)
  expect figures(tab) == ["0 of 41", "0", "41"] and times(tab)[0] == "120.00 s"
}

test "carrying on counts 3, 2, 1, and takes nothing from the wait nor adds to the time" {
  set_time_limit(5m)
  var twin = paused_at_custard_cross(1000)
  wait(1m)
  expect count_and_wait(twin.tab) == ("", "20 s")
  twin.carry_on()
  expect_whole_count(edit twin, "20 s")
  twin.wait_ticks(99)
  expect figures(twin.tab)[0] == "20 s"
  twin.wait_ticks(1)
  expect figures(twin.tab)[0] == "19 s"
  expect_idle_ending(twin.tab)
}

test "the line says to get ready through the count, and then names the stopped tower again" {
  set_time_limit(3m)
  nearly_still = "The Grape tower is nearly still. Tap once to start it again."
  var twin = Twin(small_tab(), :midnight)
  twin.wait_until(0, 36)
  twin.squeeze()
  twin.wait_until(0, 200)
  expect announced(twin.tab) == nearly_still
  twin.pause()
  twin.carry_on()
  for ticks in [0, 150, 149] {
    twin.wait_ticks(ticks)
    expect announced(twin.tab) == "Get ready…"
  }

  twin.wait_ticks(1)
  expect announced(twin.tab) == nearly_still
}

test "a run-up's count is a second with no squeeze, whatever is pressed in it" {
  set_time_limit(3m)
  var twin = Twin(small_tab(), :trifle)
  twin.wait_until(0, 53)
  twin.squeeze()
  twin.pause()
  twin.carry_on()
  twin.wait_ticks(290)
  twin.squeeze()
  twin.wait_ticks(10)
  expect announced(twin.tab) == "The Blueberry tower is nearly still. Tap once to start it again."
}

test "the one button works again as soon as the count ends, whichever way it's pressed" {
  set_time_limit(3m)
  way = each("space", "enter", "stage", "finger")
  var twin = paused_at_custard_cross(106)
  twin.carry_on()
  twin.wait_ticks(299)
  press(twin.tab, way)
  expect verdict_shown(twin.tab) == "Squeeze"
  twin.wait_ticks(1)
  expect verdict_shown(twin.tab) == "Squeeze"
  press(twin.tab, way)
  expect verdict_shown(twin.tab) == "On the beat!"
}

test "a key or a finger that's held from the count past its end squeezes nothing" {
  set_time_limit(3m)
  way = each("space", "enter", "finger")
  var twin = paused_at_custard_cross(106)
  tab = twin.tab
  twin.carry_on()
  twin.wait_ticks(280)
  if way == "finger" { tab.finger_down("Squeeze", 40.0, 20.0) } else { tab.key_down(way) }
  twin.wait_ticks(25)
  if way == "finger" {
    tab.finger_up()
  } else {
    tab.key_repeat(way)
    tab.key_up(way)
  }

  expect count_shown(tab) == "" and verdict_shown(tab) == "Squeeze"
}

test "pausing in a run-up makes the next a whole one, and starting again has none" {
  set_time_limit(3m)
  way = each("escape", "button", "leaving")
  var twin = paused_at_custard_cross(1000)
  tab = twin.tab
  twin.carry_on()
  twin.wait_ticks(200)
  match way {
    "escape" => tab.press("escape")
    "button" => tab.click("Pause")
    else => {
      tab.hide()
      tab.show()
    }
  }

  wait(5s)
  expect tab.is_visible("Carry on") and count_and_wait(tab) == ("", "20 s")
  twin.carry_on()
  for figure in ["3", "2"] {
    expect count_and_wait(tab) == (figure, "20 s")
    twin.wait_ticks(100)
  }

  twin.pause()
  tab.click("Start again")
  expect count_and_wait(tab) == ("", "–")
  wait(2400ms)
  expect count_and_wait(tab) == ("", "30 s") and tab.texts(css(".stop h1")) == ["Custard Cross"]
  wait(29990ms)
  expect figures(tab)[0] == "1 s"
  wait(10ms)
  expect figures(tab)[0] == "–"
}

test "a pause before the doors open, or just after they close, has no run-up" {
  set_time_limit(3m)
  (paused_at, next_landing, name) = each((100, 240, "Custard Cross"), (3240, 3670, "Wibbledon"))
  var twin = Twin(small_tab(), :trifle)
  twin.wait_ticks(paused_at)
  twin.pause()
  wait(5s)
  twin.carry_on()
  expect count_and_wait(twin.tab) == ("", "–")
  twin.wait_ticks(next_landing - paused_at - 1)
  expect count_and_wait(twin.tab) == ("", "–")
  twin.wait_ticks(1)
  expect count_and_wait(twin.tab) == ("", "30 s") and twin.tab.texts(css(".stop h1")) == [name]
}
