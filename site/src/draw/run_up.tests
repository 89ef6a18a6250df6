// These read the canvases back through a run-up. ../run_up.tests has how one is played.
import math { tau }
import test_tabs { BrowserTab, css, open_tab, wait }
import ../rules/coach { wanted_towers }
import ../rules/lines { Line }
import ../testing/colors { is_painted }
import ../testing/rides { every_castle }
import ../testing/screen { count_shown, figures, verdict_shown }
import ../testing/stage { Stage, is_badge, lollipop_spot, near_hoop, off_castle, on_bell }
import ../testing/twin { Twin }
import ../testing/windows { is_in_window, window_sizes }
import ./layout { spine }
import ./point { Point, at }

with test_tabs

// Whether Blueberry's bell is hanging straight down, and whether it's swung right aside.
fn blueberry_bell(twin: Twin) -> (Bool, Bool) {
  is_bell_at = [at(-9.5, 22.5), at(24.0, -3.0)].map(spot => {
    color = Stage(twin.tab).color_at(on_bell(twin.ride, :blueberry, spot.x, spot.y))
    is_painted(color, :badge, :blueberry)
  })

  (is_bell_at[0], is_bell_at[1])
}

// Expects Blueberry's lollipop, hoop and next bead to be this many ticks past an idle beat.
fn expect_blueberry_at(tab: BrowserTab, ticks: Int) {
  (stage, angle) = (Stage(tab), tau * F64(ticks) / 106.0)

  // On Trifle Steps, Blueberry is in the middle of the castle.
  spot = lollipop_spot(:blueberry, 0.25 * angle.sin()) + at(94.0, 0.0)
  expect is_badge(:blueberry, spot, 15.0, it => stage.color_at(it))
  expect (near_hoop(tab, 0.0, 30.0).g > 70) == (ticks == 0)
  bead = at(60.0 + 1.5 * F64(106 - ticks), 34.0)
  expect is_badge(:blueberry, bead, 12.0, it => tab.color_at(css(".beats"), it.x, it.y))
}

// Whether any pixel within a few of this spot is bright, as nothing in the sky up there is.
fn is_lit_near(stage: Stage, spot: Point) -> Bool {
  List.filled_by(9, i => spot + at(F64(i % 3 - 1), F64(i / 3 - 1)) * 2.0).any(it => {
    color = stage.color_at(it)
    max(color.r, color.g) > 200
  })
}

// A run-up leads up to the tick that was paused, and Blueberry's beats are 106 apart from a
// landing.
test "Blueberry's beats come 1.06 s apart across a run-up's end, and tapping on them wins" {
  set_time_limit(5m)
  (paused_at, first_beat) = each((200, 100), (1000, 42))
  var twin = Twin(open_tab("/"), :trifle)
  tab = twin.tab
  twin.wait_until(0, paused_at)
  twin.pause()
  wait(1s)
  tab.press("escape")
  wait(10ms * first_beat)
  for _ in first_beat..300 by 106 {
    expect count_shown(tab) != ""
    for (ticks, gap) in [(0, 260ms), (26, 540ms), (80, 260ms)] {
      expect_blueberry_at(tab, ticks)
      wait(gap)
    }
  }

  expect count_shown(tab) == ""
  expect_blueberry_at(tab, 0)
  for _ in 0..6 {
    tab.press("space")
    expect verdict_shown(tab) == "On the beat!"
    wait(1060ms)
  }

  expect figures(tab) == ["–", "10 of 41", "0"] and tab.texts(css(".stop h1")) == ["Custard Cross"]
}

test "in a run-up at Candy Wharf, beads run for both Raspberry and Mint" {
  set_time_limit(3m)
  var twin = Twin.on_night(open_tab("/"), 42, 0)
  twin.wait_until(0, 500)
  twin.pause()
  twin.carry_on()
  for tick in 240..500 by 70 {
    twin.wait_ticks(twin.ride.run_up_left - (500 - tick))
    for lane, line in [Line.raspberry, Line.mint] {
      bead = at(60.0 + 1.5 * F64(2 * line.period - tick % line.period), 17.0 + 34.0 * F64(lane))
      expect is_badge(line, bead, 12.0, it => twin.tab.color_at(css(".beats"), it.x, it.y))
    }
  }
}

test "a wide swing's bell is held aside for a run-up, and rings on the first swing after it" {
  set_time_limit(3m)
  var twin = Twin(open_tab("/"), :trifle)
  twin.tap_steadily(0, 106, taps: 5)
  twin.wait_until(0, 106 * 6)
  expect figures(twin.tab)[1] == "6 of 41" and blueberry_bell(twin) == (true, false)
  twin.pause()
  twin.carry_on()
  for _ in 0..10 {
    twin.wait_ticks(29)
    expect figures(twin.tab)[1] == "6 of 41" and blueberry_bell(twin) == (false, true)
  }

  twin.wait_ticks(10)
  expect figures(twin.tab)[1] == "6 of 41" and blueberry_bell(twin) == (true, false)
  twin.wait_ticks(30)
  expect figures(twin.tab)[1] == "10 of 41"
}

// So a count that's below the towers' feet hides none of them.
test "however far a tower swings, its lollipop and bell are well above its foot" {
  ride = every_castle()[each(0..16)]
  for line in ride.staircase.lines() {
    expect on_bell(ride, line, 0.0, 31.0).y > 113.0 + 50.0
    for tenths in -100..=100 {
      expect off_castle(spine(ride, line, F64(tenths) / 10.0).lollipop()).y > 113.0 + 50.0
    }
  }
}

test "in any window, the count is in view below every tower, and moves nothing else" {
  set_time_limit(5m)
  (width, height) = window_sizes[each(0..window_sizes.size)]
  tab = open_tab("/")

  // On the smallest stage, a hoop is thinner than a pixel of a plain screen.
  tab.resize(width, height, pixel_ratio: 2.0)
  var twin = Twin.on_night(tab, 42, 0)
  twin.wait_until(0, 500)
  rest = css(".board, canvas, .announcement, .squeeze")
  before = tab.bounding_boxes(rest)
  twin.pause()
  twin.carry_on()
  twin.wait_ticks(150)
  (stage, count) = (Stage(tab), tab.bounding_box(css(".count")))
  expect count_shown(tab) == "2" and is_in_window(count, width, height)
  expect tab.bounding_boxes(rest) == before
  expect before.count(it => it.overlaps(count)) == 1

  // The towers stand 113 above the landing, and their lollipops, hoops and bells are higher still.
  expect count.y > stage.box.y + stage.pixel(at(0.0, 113.0)).y
  for tower in wanted_towers(twin.ride) {
    lollipop = off_castle(spine(twin.ride, tower.line, tower.sway.tilt()).lollipop())
    hoop = off_castle(spine(twin.ride, tower.line, 0.0).lollipop())
    bell = on_bell(twin.ride, tower.line, 0.0, 4.5)
    expect [lollipop - at(0.0, 12.0), hoop + at(0.0, 21.0), bell].all(it => is_lit_near(stage, it))
  }
}
