// These put the page's frames out of step with its presses.
import test_tabs { open_tab, wait }
import ./frames { Frames }
import ./rules/passengers { tally }
import ./testing/screen { count_shown, figures, verdict_shown }
import ./testing/tabs { at_first_station, press }
import ./testing/twin { Twin }

type LaggingFrames { lag_ms: F64 = 0.0 }

LaggingFrames is Frames {
  fn time_of(self, stamp_ms: F64) -> F64 { stamp_ms - @lag_ms }
}

with test_tabs, Frames = LaggingFrames {}

test "a tap between two frames is judged at its own time, whichever way it's made" {
  set_time_limit(3m)
  way = each("space", "enter", "stage", "finger")
  tab = at_first_station(frame_rate: 4)

  // By the latest frame this tap would be early.
  Frames.lag_ms = 200.0
  wait(1040ms)
  press(tab, way)
  expect verdict_shown(tab) == "On the beat!"
}

test "taps between frames land at their own times, so a party is flung on just the right tick" {
  set_time_limit(3m)
  tab = open_tab("/")
  var twin = Twin(tab, :trifle)
  for beat, lag_ms in [70.0, 140.0, 210.0, 290.0] {
    Frames.lag_ms = lag_ms
    twin.wait_until(0, 106 * (beat + 1))
    twin.squeeze()
  }

  Frames.lag_ms = 0.0
  while tally(twin.ride.passengers).home == 0 {
    twin.let_page_catch_up()
    expect figures(tab)[1] == "0 of 41"
    twin.tick()
  }

  twin.let_page_catch_up()
  expect figures(tab)[1] == "4 of 41"
}

test "a tap that's heard after a later frame still counts, and doesn't turn the clock back" {
  set_time_limit(3m)
  tab = at_first_station(frame_rate: 4)
  wait(820ms)
  Frames.lag_ms = -200.0
  for gap in [20ms, 1060ms] {
    wait(gap)
    tab.press("space")
    expect verdict_shown(tab) == "On the beat!"
  }
}

test "a stall of five seconds costs the ride only 300 ms" {
  set_time_limit(3m)
  var twin = Twin(open_tab("/"), :trifle)
  twin.wait_until(0, 0)
  Frames.lag_ms = -5000.0
  wait(1ms)
  wait(695ms)
  expect figures(twin.tab)[0] == "30 s"
  wait(10ms)
  expect figures(twin.tab)[0] == "29 s"
}

test "a pause and its run-up cost no time" {
  set_time_limit(3m)
  var twin = Twin(open_tab("/"), :trifle)
  twin.wait_until(0, 0)
  twin.tab.press("escape")
  wait(2s)
  twin.tab.press("escape")
  wait(3s + 995ms)
  expect figures(twin.tab)[0] == "30 s"
  wait(10ms)
  expect figures(twin.tab)[0] == "29 s"
}

test "a press in a run-up's last moment does nothing, even if it's heard after the count has gone" {
  set_time_limit(3m)
  var twin = Twin(open_tab("/"), :trifle)

  // The frames will be 200 ms ahead, and a tap that counts lands on the latest of them.
  twin.wait_until(0, 106 - 20)
  twin.pause()
  twin.carry_on()
  wait(2900ms)
  Frames.lag_ms = -200.0
  wait(95ms)
  expect count_shown(twin.tab) == ""
  twin.tab.press("space")
  expect verdict_shown(twin.tab) == "Squeeze"
  wait(10ms)
  twin.tab.press("space")
  expect verdict_shown(twin.tab) == "On the beat!"
}

test "a press just after a run-up counts, even if no frame has yet shown its end" {
  set_time_limit(3m)
  var twin = Twin(open_tab("/"), :trifle)
  twin.wait_until(0, 106)
  twin.pause()
  twin.carry_on()
  wait(2500ms)
  Frames.lag_ms = 200.0
  wait(505ms)
  expect count_shown(twin.tab) == "1"
  twin.tab.press("space")
  expect verdict_shown(twin.tab) == "On the beat!" and count_shown(twin.tab) == ""
}
