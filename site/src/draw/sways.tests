// These read the canvases back, to see that a sway can be joined in with, and what it flings.
import math { tau }
import test_tabs { css, open_tab, wait }
import ../rules/lines { Line }
import ../rules/ride { Ride }
import ../testing/colors { is_color, is_painted }
import ../testing/screen { announced, figures }
import ../testing/stage { Stage, is_badge, lollipop_spot, near_hoop }
import ../testing/tabs { at_first_station }
import ../testing/twin { Twin }
import ./point { at }

with test_tabs

test "the lollipop is right of its hoop after a quarter of a sway, and left after three" {
  set_time_limit(3m)
  tab = at_first_station(frame_rate: 25)
  for (gap, side) in [(1060ms + 265ms, 33.0), (530ms, -33.0)] {
    wait(gap)
    expect is_painted(near_hoop(tab, side, 0.0), :badge, :blueberry)
    expect not is_painted(near_hoop(tab, -side, 0.0), :badge, :blueberry)
  }
}

test "all five lollipops sway at their own rates, whether they're wanted or not" {
  set_time_limit(3m)
  var twin = Twin(open_tab("/"), :parfait)
  stage = Stage(twin.tab)
  for tick in 100..240 by 20 {
    twin.wait_until(0, tick)
    for line in Line.all {
      tilt = 0.25 * (tau * F64(tick) / F64(line.period)).sin()
      spot = lollipop_spot(line, tilt)
      radius = if line == :mint { 15.0 } else { 10.0 }
      expect is_badge(line, spot, radius, it => stage.color_at(it))

      // The tower bends with it, so the stalk on its roof is just below.
      stalk = spot - at((0.55 * tilt).sin(), 1.0) * 26.0
      expect [-1.0, 0.0, 1.0].any(x => is_color(stage.color_at(stalk + at(x, 0.0)), 0xfff4dc))
    }
  }
}

// The strip's hoop lays a fifteenth of white over Blueberry's badge.
const blueberry_in_hoop = 0x65bff6

test "a bead is in the strip's hoop on the beat, with the next one a sway behind it" {
  set_time_limit(3m)
  tab = at_first_station(frame_rate: 50)
  wait(1060ms)
  expect is_color(tab.color_at(css(".beats"), 60.0, 42.0), blueberry_in_hoop)
  expect is_painted(tab.color_at(css(".beats"), 219.0, 42.0), :badge, :blueberry)
  wait(265ms)
  expect not is_color(tab.color_at(css(".beats"), 60.0, 42.0), blueberry_in_hoop)
  expect is_painted(tab.color_at(css(".beats"), 180.0, 42.0), :badge, :blueberry)
}

test "every line gets a bell, a hoop that lights on its beat, and its own lane of beads" {
  set_time_limit(3m)
  tab = open_tab("/")
  var twin = Twin(tab, :midnight)
  stage = Stage(tab)
  first_calls = [
    (0, 0, Line.blueberry),
    (0, 1, :grape),
    (1, 0, :raspberry),
    (1, 1, :lemon),
    (2, 1, :mint),
  ]
  for (stop, lane, line) in first_calls {
    (hoop, bell) = (lollipop_spot(line, 0.0), lollipop_spot(line, 1.0) + at(25.0, 17.0))
    beat = line.period * (2 + 3 * lane)
    for tick in [beat, beat + line.period / 2] {
      twin.wait_until(stop, tick)
      expect is_painted(stage.color_at(bell), :badge, line)
      expect is_color(stage.color_at(hoop + at(0.0, 21.0)), 0xffffff)
      expect (stage.color_at(hoop + at(-21.0, 21.0)).g > 100) == (tick == beat)

      // The bead for the next beat comes toward the strip's hoop at 1.5 pixels a tick.
      bead = at(60.0 + 1.5 * F64(beat + line.period - tick), 17.0 + 34.0 * F64(lane))
      expect is_badge(line, bead, 12.0, it => tab.color_at(css(".beats"), it.x, it.y))
    }
  }
}

test "someone who only watches the hoop, and taps when it lights up, gets its riders home" {
  set_time_limit(3m)
  tab = at_first_station(frame_rate: 25)
  var seconds = 0.0
  while seconds < 10.0 and figures(tab)[1] != "10 of 41" {
    is_lit = near_hoop(tab, 0.0, 30.0).g > 70
    if is_lit { tab.press("space") }

    // Each look is slow, so there are none just after a tap.
    wait(if is_lit { 800ms } else { 50ms })
    seconds += if is_lit { 0.8 } else { 0.05 }
  }

  expect figures(tab)[1..] == ["10 of 41", "0"]
}

// The towers that have flung a party after this tick.
fn flung_since(ride: Ride, tick: Int) -> List<Line> {
  ride.passengers.filter(it => it.exit is some(exit) and exit.tick > tick).map(it => it.party.line)
}

test "each tower's lollipop is at its bell whenever it flings a party" {
  set_time_limit(5m)
  var twin = Twin(open_tab("/"), :midnight), seen = Set<Line>()
  stage = Stage(twin.tab)
  while twin.ride.stop < 3 {
    earlier = twin.ride.clock
    twin.conduct_until(ride => ride.stop == 3 or not flung_since(ride, earlier).is_empty())
    for line in flung_since(twin.ride, earlier) {
      spot = lollipop_spot(line, twin.ride.castle.towers[Int(line)].sway.tilt())
      expect spot.distance(lollipop_spot(line, 1.0)) < 10.0

      // A recent squeeze makes the castle up to 5% taller.
      expect [1.0, 1.01, 1.02, 1.03, 1.04, 1.05].any(stretch => {
        is_badge(line, at(spot.x, spot.y * stretch), 15.0, it => stage.color_at(it))
      })

      seen.add(line)
    }
  }

  expect seen.size == 5
}

// Nobody else wears this red.
const band_hat = 0xe5344f

// On Trifle Steps, Lemon's roof is 268 above the landing.
fn is_band_on_roof(stage: Stage) -> Bool {
  List
    .filled_by(40, i => at(100.0 + 2.0 * F64(i), 304.0))
    .any(it => is_color(stage.color_at(it), band_hat))
}

// This is the line that climbs from the platform to the Airport.
fn is_band_on_branch(stage: Stage) -> Bool {
  List
    .filled_by(40, i => at(452.0, 40.0 + 2.0 * F64(i)))
    .any(it => is_color(stage.color_at(it), band_hat))
}

test "the party that's drawn on the roof is the one that's flung, and it's seen to leave" {
  set_time_limit(3m)
  var twin = Twin(open_tab("/"), :trifle)
  stage = Stage(twin.tab)
  twin.wait_until(0, 86)
  expect is_band_on_roof(stage)
  twin.squeeze()
  twin.tap_steadily(0, 86, taps: 3)

  // By the time that the tower is upright again, the band has flown clear of it.
  twin.wait_until(0, 86 * 5)
  expect announced(twin.tab) == "Oh no! You sent the brass band to the Airport."
  expect not is_band_on_roof(stage)
  expect not is_band_on_branch(stage)
  twin.wait_until(0, 86 * 6 + 43)
  expect is_band_on_branch(stage)
}
