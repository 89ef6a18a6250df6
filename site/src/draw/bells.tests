// These read the stage back, to see whose bell is whose. layout.tests has where the bells hang.
import math { tau }
import test_tabs { open_tab }
import ../rules/lines { Line }
import ../rules/staircases { Classic }
import ../testing/canvas { Reader, words_on }
import ../testing/colors { is_color, is_painted }
import ../testing/stage { Stage, letters, lollipop_spot, on_bell }
import ../testing/twin { Twin }
import ./point { at, upward }
import ./words { Proofreader }

with test_tabs, Proofreader = Reader {}

// Each bell that shows, as its letter and what it's filled with, from the tallest tower's on.
fn bells(edit twin: Twin) -> List<Text> {
  (stage, words) = (Stage(twin.tab), words_on(edit twin, :stage))
  twin.ride.staircase.lines().filter_map(line => {
    letter = stage.text_near(words, on_bell(twin.ride, line, 0.0, 15.0))
    spots = [on_bell(twin.ride, line, 0.0, 4.5), on_bell(twin.ride, line, 9.5, 22.5)]
    inside = spots.map(it => stage.color_at(it))
    filling = Line.all.first_where(other => inside.all(it => is_painted(it, :badge, other)))
    if filling is some(other) { return "{letter} on {other.flavor}" }
    if letter.is_empty() { return none }
    if inside.all(it => is_color(it, 0x241650)) { "{letter}, hollow" } else { letter }
  })
}

// Which spots around a bell are light, to someone who sees only shades of grey.
fn light_spots(twin: Twin, line: Line) -> List<Bool> {
  stage = Stage(twin.tab)
  List.filled_by(100, i => {
    pixel =
      stage.color_at(on_bell(twin.ride, line, 2.0 * F64(i % 10) - 9.0, 2.0 * F64(i / 10) + 5.0))
    3 * pixel.r + 6 * pixel.g + pixel.b > 1000
  })
}

// Taps in time with a tower from the landing on, and stops short of flinging anybody.
fn wake(edit twin: Twin, stop: Int, line: Line) {
  twin.wait_until(stop, 0)
  twin.squeeze()
  twin.tap_steadily(stop, line.period, taps: 2)
  twin.wait_ticks(line.period / 2)
}

test "Lantern Junction has just two bells, a blue one with a B and a purple one with a G" {
  set_time_limit(3m)
  var twin = Twin(open_tab("/"), :midnight)
  twin.wait_until(0, 299)
  expect bells(edit twin) == ["B on Blueberry", "G on Grape"]
}

test "Raspberry's warning bell has an R, and even in grey it's unlike its wanted bell" {
  set_time_limit(3m)
  var twin = Twin(open_tab("/"), :midnight)
  wake(edit twin, 0, :raspberry)
  (seen, warning) = (bells(edit twin), light_spots(twin, :raspberry))
  twin.wait_until(1, 300)
  wanted = light_spots(twin, :raspberry)
  expect List.filled_by(100, i => warning[i] != wanted[i]).count(it => it) > 50
  expect seen == ["R, hollow", "B on Blueberry", "G on Grape"]
  expect bells(edit twin) == ["R on Raspberry", "L on Lemon"]
}

test "on a castle of any size, each bell shows whose it is and whether it's wanted" {
  set_time_limit(5m)
  var twin = Twin(open_tab("/"), each(Classic.trifle, Classic.sundae, Classic.midnight))
  lines = twin.ride.staircase.lines()
  var woken = Set<Line>()
  for stop, station in copy twin.ride.staircase.stations {
    stray = lines.first_where(it => not station.lines.has(it) and not woken.has(it))
    if stray is some(line) {
      wake(edit twin, stop, line)
      woken.add(line)

      // A warning bell has its tower's color only around its edge.
      expect is_painted(
        Stage(twin.tab).color_at(on_bell(twin.ride, line, -8.0, 26.0)),
        :badge,
        line,
      )
    } else {
      twin.wait_until(stop, 100)
    }

    expect bells(edit twin) == lines.filter_map(line => {
      letter = letters[Int(line)]
      if line == stray { return "{letter}, hollow" }
      if station.lines.has(line) { "{letter} on {line.flavor}" } else { none }
    })
  }

  expect woken.size == lines.size
}

test "at Confetti Common, Grape's bell can be seen while Mint's lollipop is in its hoop" {
  set_time_limit(3m)
  var twin = Twin(open_tab("/"), :midnight)
  stage = Stage(twin.tab)
  twin.wait_until(2, 2 * Line.mint.period)

  // A whole bell covers about thirty of these spots, which are just beyond the lollipop's reach.
  corner = lollipop_spot(:grape, 1.0) + at(8.0, -28.0)
  spots = List.filled_by(180, i => corner + at(F64(i % 10), F64(i / 10)) * 4.0)
  expect spots.count(it => is_painted(stage.color_at(it), :badge, :grape)) >= 25
}

test "no part of Grape's bell touches Mint's hoop, even when that's lit" {
  set_time_limit(3m)
  var twin = Twin(open_tab("/"), :midnight)
  stage = Stage(twin.tab)
  twin.wait_until(2, 2 * Line.mint.period)
  for i in 0..150 {
    pixel = stage.color_at(lollipop_spot(:mint, 0.0) + upward(tau * F64(i) / 150.0) * 25.0)
    expect not is_color(pixel, 0xffffff) and not is_painted(pixel, :badge, :grape)
  }
}
