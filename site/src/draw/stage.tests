// These check that the stage keeps every lollipop in view.
import test_tabs { css, open_tab }
import ../testing/colors { is_painted }
import ../testing/rides { every_castle }
import ../testing/twin { Twin }
import ./layout { spine }

with test_tabs

test "on an upright phone, Raspberry's lollipop doesn't swing off the stage" {
  set_time_limit(3m)
  tab = open_tab("/")
  tab.resize(360, 740)
  var twin = Twin(tab, :midnight)
  twin.tap_steadily(1, 132, taps: 5)

  // This is the far end of its backswing.
  twin.wait_until(1, 132 * 5 + 99)
  left_edge = List.filled_by(80, i => tab.color_at(css(".stage"), 0.0, 2.0 * F64(i)))
  expect left_edge.count(it => is_painted(it, :badge, :raspberry)) == 0
}

test "however far a tower swings, its lollipop is in the part of the stage that always shows" {
  ride = every_castle()[each(0..16)]
  for line in ride.staircase.lines() {
    for tenths in -100..=100 {
      offset = spine(ride, line, F64(tenths) / 10.0).lollipop() - view_center
      expect offset.x.abs() + 15.0 < view_size.x / 2.0
      expect offset.y.abs() + 15.0 < view_size.y / 2.0
    }
  }
}
