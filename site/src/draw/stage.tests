// These read the canvases back.
import test_tabs { BrowserTab, TestColor, css, wait }
import ../playing { at_first_station, figures }

with test_tabs

fn is_blueberry(color: TestColor) -> Bool {
  color.b > 220 and 150 < color.g < 210 and color.r < 120
}

// The color this far from the middle of Blueberry's hoop, which is 390 above the landing.
fn near_hoop(tab: BrowserTab, right: F64, up: F64) -> TestColor {
  stage = tab.bounding_box(css(".stage"))
  scale = stage.height / 630.0
  (x, y) = (stage.width / 2.0 + (right - 138.0) * scale, stage.height / 2.0 - (200.0 + up) * scale)
  tab.color_at(css(".stage"), x, y)
}

test "the lollipop is right of its hoop after a quarter of a sway, and left after three" {
  tab = at_first_station(frame_rate: 25)
  wait(1060ms + 265ms)
  expect is_blueberry(near_hoop(tab, 33.0, 0.0)) and not is_blueberry(near_hoop(tab, -33.0, 0.0))
  wait(530ms)
  expect is_blueberry(near_hoop(tab, -33.0, 0.0)) and not is_blueberry(near_hoop(tab, 33.0, 0.0))
}

test "a bead is in the strip's hoop on the beat, with the next one a sway behind it" {
  tab = at_first_station(frame_rate: 50)
  wait(1060ms)
  for x in [60.0, 219.0] { expect is_blueberry(tab.color_at(css(".beats"), x, 42.0)) }
  wait(265ms)
  expect not is_blueberry(tab.color_at(css(".beats"), 60.0, 42.0))
  expect is_blueberry(tab.color_at(css(".beats"), 180.0, 42.0))
}

test "someone who only watches the hoop, and taps when it lights up, gets its riders home" {
  set_time_limit(3m)
  tab = at_first_station(frame_rate: 25)
  var seconds = 0.0
  while seconds < 10.0 and figures(tab)[1] != "10 of 41" {
    is_lit = near_hoop(tab, 0.0, 30.0).g > 70
    if is_lit { tab.press("space") }

    // Each look is slow, so there are none just after a tap.
    wait(if is_lit { 800ms } else { 50ms })
    seconds += if is_lit { 0.8 } else { 0.05 }
  }

  expect figures(tab)[1..] == ["10 of 41", "0"]
}
