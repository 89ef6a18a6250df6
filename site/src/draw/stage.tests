// These read the canvases back.
import math { tau }
import test_tabs { BoundingBox, BrowserTab, TestColor, css, open_tab, wait }
import ../rules/coach { wanted_towers }
import ../rules/lines { Line }
import ../rules/ride { Ride, flop_ticks }
import ../rules/staircases { Classic, Station }
import ../testing/canvas { Reader, emblems, is_emblem, is_showing, words_on }
import ../testing/colors { is_color, is_painted }
import ../testing/rides { every_castle }
import ../testing/screen { announced, count_shown, figures, verdict_shown }
import ../testing/tabs { at_first_station }
import ../testing/twin { Twin }
import ../testing/windows { is_in_window, window_sizes }
import ./layout { bell_hook, branch, spine }
import ./point { Point, upward }
import ./words { Proofreader, Word }

with test_tabs, Proofreader = Reader {}

type Stage { tab: BrowserTab, box: BoundingBox }

fn Stage.new(tab: BrowserTab) -> Stage { Stage { tab, box: tab.bounding_box(css(".stage")) } }

// A spot is `x` to the right of the castle's middle, and `y` above the landing.
fn Stage.pixel(self, spot: Point) -> Point {
  scale = min(@box.width / 960.0, @box.height / 630.0)
  at(@box.width, @box.height) / 2.0 + at(spot.x - 98.0, 190.0 - spot.y) * scale
}

fn Stage.color_at(self, spot: Point) -> TestColor {
  @tab.color_at(css(".stage"), @pixel(spot).x, @pixel(spot).y)
}

// The color this far from the middle of Blueberry's hoop, which is 390 above the landing.
fn near_hoop(tab: BrowserTab, right: F64, up: F64) -> TestColor {
  Stage(tab).color_at(at(right, 390.0 + up))
}

test "the lollipop is right of its hoop after a quarter of a sway, and left after three" {
  set_time_limit(3m)
  tab = at_first_station(frame_rate: 25)
  for (gap, side) in [(1060ms + 265ms, 33.0), (530ms, -33.0)] {
    wait(gap)
    expect is_painted(near_hoop(tab, side, 0.0), :badge, :blueberry)
    expect not is_painted(near_hoop(tab, -side, 0.0), :badge, :blueberry)
  }
}

// The strip's hoop lays a fifteenth of white over Blueberry's badge.
const blueberry_in_hoop = 0x65bff6

test "a bead is in the strip's hoop on the beat, with the next one a sway behind it" {
  set_time_limit(3m)
  tab = at_first_station(frame_rate: 50)
  wait(1060ms)
  expect is_color(tab.color_at(css(".beats"), 60.0, 42.0), blueberry_in_hoop)
  expect is_painted(tab.color_at(css(".beats"), 219.0, 42.0), :badge, :blueberry)
  wait(265ms)
  expect not is_color(tab.color_at(css(".beats"), 60.0, 42.0), blueberry_in_hoop)
  expect is_painted(tab.color_at(css(".beats"), 180.0, 42.0), :badge, :blueberry)
}

test "someone who only watches the hoop, and taps when it lights up, gets its riders home" {
  set_time_limit(3m)
  tab = at_first_station(frame_rate: 25)
  var seconds = 0.0
  while seconds < 10.0 and figures(tab)[1] != "10 of 41" {
    is_lit = near_hoop(tab, 0.0, 30.0).g > 70
    if is_lit { tab.press("space") }

    // Each look is slow, so there are none just after a tap.
    wait(if is_lit { 800ms } else { 50ms })
    seconds += if is_lit { 0.8 } else { 0.05 }
  }

  expect figures(tab)[1..] == ["10 of 41", "0"]
}

// A castle of five towers, measured by hand, so that these tests share nothing with the drawing.
table foot_and_height(line: Line) -> (F64, F64) {
  :raspberry => (-188.0, 256.0)
  :blueberry => (-94.0, 199.0)
  :lemon     => (0.0, 155.0)
  :grape     => (94.0, 124.0)
  :mint      => (188.0, 94.0)
}

// Where a lollipop belongs, found by walking up its bent tower in short straight pieces.
fn lollipop_spot(line: Line, tilt: F64) -> Point {
  (foot, height) = foot_and_height(line)
  bend = 0.55 * tilt
  var spot = at(foot, 113.0)
  for piece in 0..20 {
    angle = bend * (F64(piece) + 0.5) / 20.0
    spot += at(angle.sin(), angle.cos()) * height / 20.0
  }

  spot + at(bend.sin(), bend.cos()) * 78.0
}

// Whether a line's badge is centered here, to within a few pixels. Its letter hides some of it.
fn is_badge(line: Line, center: Point, radius: F64, color_at: fn(Point) -> TestColor) -> Bool {
  rim = List.filled_by(12, i => upward(tau * F64(i) / 12.0))
  rim.count(way => is_painted(color_at(center + way * 0.75 * radius), :badge, line)) >= 8
}

test "all five lollipops sway at their own rates, whether they're wanted or not" {
  set_time_limit(3m)
  var twin = Twin(open_tab("/"), :parfait)
  stage = Stage(twin.tab)
  for tick in 100..240 by 20 {
    twin.wait_until(0, tick)
    for line in Line.all {
      tilt = 0.25 * (tau * F64(tick) / F64(line.period)).sin()
      spot = lollipop_spot(line, tilt)
      radius = if line == :mint { 15.0 } else { 10.0 }
      expect is_badge(line, spot, radius, it => stage.color_at(it))

      // The tower bends with it, so the stalk on its roof is just below.
      stalk = spot - at((0.55 * tilt).sin(), 1.0) * 26.0
      expect [-1.0, 0.0, 1.0].any(x => is_color(stage.color_at(stalk + at(x, 0.0)), 0xfff4dc))
    }
  }
}

test "every line gets a bell, a hoop that lights on its beat, and its own lane of beads" {
  set_time_limit(3m)
  tab = open_tab("/")
  var twin = Twin(tab, :midnight)
  stage = Stage(tab)
  first_calls = [
    (0, 0, Line.blueberry),
    (0, 1, :grape),
    (1, 0, :raspberry),
    (1, 1, :lemon),
    (2, 1, :mint),
  ]
  for (stop, lane, line) in first_calls {
    (hoop, bell) = (lollipop_spot(line, 0.0), lollipop_spot(line, 1.0) + at(25.0, 17.0))
    beat = line.period * (2 + 3 * lane)
    for tick in [beat, beat + line.period / 2] {
      twin.wait_until(stop, tick)
      expect is_painted(stage.color_at(bell), :badge, line)
      expect is_color(stage.color_at(hoop + at(0.0, 21.0)), 0xffffff)
      expect (stage.color_at(hoop + at(-21.0, 21.0)).g > 100) == (tick == beat)

      // The bead for the next beat comes toward the strip's hoop at 1.5 pixels a tick.
      bead = at(60.0 + 1.5 * F64(beat + line.period - tick), 17.0 + 34.0 * F64(lane))
      expect is_badge(line, bead, 12.0, it => tab.color_at(css(".beats"), it.x, it.y))
    }
  }
}

test "each tower's lollipop is at its bell whenever it flings a party" {
  set_time_limit(5m)
  var twin = Twin(open_tab("/"), :midnight), seen = Set<Line>()
  stage = Stage(twin.tab)
  while twin.ride.stop < 3 {
    earlier = twin.ride.clock
    twin.conduct_until(ride => ride.stop == 3 or not flung_since(ride, earlier).is_empty())
    for line in flung_since(twin.ride, earlier) {
      spot = lollipop_spot(line, twin.ride.castle.towers[Int(line)].sway.tilt())
      expect spot.distance(lollipop_spot(line, 1.0)) < 10.0

      // A recent squeeze makes the castle up to 5% taller.
      expect [1.0, 1.01, 1.02, 1.03, 1.04, 1.05].any(stretch => {
        is_badge(line, at(spot.x, spot.y * stretch), 15.0, it => stage.color_at(it))
      })

      seen.add(line)
    }
  }

  expect seen.size == 5
}

// The towers that have flung a party after this tick.
fn flung_since(ride: Ride, tick: Int) -> List<Line> {
  ride.passengers.filter(it => it.exit is some(exit) and exit.tick > tick).map(it => it.party.line)
}

// Nobody else wears this red.
const band_hat = 0xe5344f

// On Trifle Steps, Lemon's roof is 268 above the landing.
fn is_band_on_roof(stage: Stage) -> Bool {
  List
    .filled_by(40, i => at(100.0 + 2.0 * F64(i), 304.0))
    .any(it => is_color(stage.color_at(it), band_hat))
}

// This is the line that climbs from the platform to the Airport.
fn is_band_on_branch(stage: Stage) -> Bool {
  List
    .filled_by(40, i => at(452.0, 40.0 + 2.0 * F64(i)))
    .any(it => is_color(stage.color_at(it), band_hat))
}

test "the party that's drawn on the roof is the one that's flung, and it's seen to leave" {
  set_time_limit(3m)
  var twin = Twin(open_tab("/"), :trifle)
  stage = Stage(twin.tab)
  twin.wait_until(0, 86)
  expect is_band_on_roof(stage)
  twin.squeeze()
  twin.tap_steadily(0, 86, taps: 3)

  // By the time that the tower is upright again, the band has flown clear of it.
  twin.wait_until(0, 86 * 5)
  expect announced(twin.tab) == "Oh no! You sent the brass band to the Airport."
  expect not is_band_on_roof(stage)
  expect not is_band_on_branch(stage)
  twin.wait_until(0, 86 * 6 + 43)
  expect is_band_on_branch(stage)
}

test "at Confetti Common, Grape's bell can be seen while Mint's lollipop is in its hoop" {
  set_time_limit(3m)
  var twin = Twin(open_tab("/"), :midnight)
  stage = Stage(twin.tab)
  twin.wait_until(2, 2 * Line.mint.period)

  // A whole bell covers about thirty of these spots, which are just beyond the lollipop's reach.
  corner = lollipop_spot(:grape, 1.0) + at(8.0, -28.0)
  spots = List.filled_by(180, i => corner + at(F64(i % 10), F64(i / 10)) * 4.0)
  expect spots.count(it => is_painted(stage.color_at(it), :badge, :grape)) >= 25
}

test "on an upright phone, Raspberry's lollipop doesn't swing off the stage" {
  set_time_limit(3m)
  tab = open_tab("/")
  tab.resize(360, 740)
  var twin = Twin(tab, :midnight)
  twin.tap_steadily(1, 132, taps: 5)

  // This is the far end of its backswing.
  twin.wait_until(1, 132 * 5 + 99)
  left_edge = List.filled_by(80, i => tab.color_at(css(".stage"), 0.0, 2.0 * F64(i)))
  expect left_edge.count(it => is_painted(it, :badge, :raspberry)) == 0
}

test "however far a tower swings, its lollipop is in the part of the stage that always shows" {
  ride = every_castle()[each(0..16)]
  for line in ride.staircase.lines() {
    for tenths in -100..=100 {
      offset = spine(ride, line, F64(tenths) / 10.0).lollipop() - view_center
      expect offset.x.abs() + 15.0 < view_size.x / 2.0
      expect offset.y.abs() + 15.0 < view_size.y / 2.0
    }
  }
}

// The words that can be seen within `reach` of a spot.
fn Stage.text_near(self, words: [Word], spot: Point, reach: F64 = 5.0) -> Text {
  near = words.filter(it => it.center.distance(@pixel(spot)) < reach)
  near.filter(it => is_emblem(it) or is_showing(@tab, :stage, it)).map(it => it.text).join(" ")
}

fn Stage.name_board(self, words: [Word]) -> Text { @text_near(words, at(0.0, -65.0), reach: 60.0) }

// What's written at the end of a line's branch, where the sign has to have that line's color.
fn Stage.sign(self, words: [Word], station: Station, line: Line) -> Text {
  end = branch(station, line)[3]
  expect is_painted(@color_at(at(end.x, 30.0 - end.y)), :terminus, line)
  @text_near(words, at(end.x, 26.0 - end.y), reach: 50.0)
}

// Turns a point that's measured from the castle's origin into a spot on the stage.
fn off_castle(point: Point) -> Point { at(point.x, 9.0 - point.y) }

// Expects the strip to have a row of beads for each of these lines, with its color and this letter.
fn expect_beads(edit twin: Twin, rows: [(Line, Str)]) {
  words = words_on(edit twin, :beats)
  box = twin.tab.bounding_box(css(".beats"))
  for lane, (line, letter) in rows {
    height = box.height / F64(rows.size)
    beads = words.filter(it => (it.center.y / height).floor() == F64(lane))
    expect beads.all(it => it.text == letter)

    // The others are behind the strip's hoop, or off its ends.
    in_view = beads.filter(it => 95.0 < it.center.x < box.width - 15.0)
    expect in_view.size >= 2
    for bead in in_view {
      expect is_showing(twin.tab, :beats, bead)
      expect is_badge(line, bead.center, 12.0, it => twin.tab.color_at(css(".beats"), it.x, it.y))
    }
  }
}

test "at Confetti Common, the lollipops, the beads and the signs all read as they should" {
  set_time_limit(3m)
  var twin = Twin(open_tab("/"), :midnight)
  stage = Stage(twin.tab)
  twin.wait_until(2, 299)
  words = words_on(edit twin, :stage)
  lollipops =
    Line.all.map(line => lollipop_spot(line, 0.25 * (tau * 300.0 / F64(line.period)).sin()))
  expect lollipops.map(spot => stage.text_near(words, spot)) == ["R", "B", "L", "G", "M"]
  expect stage.name_board(words) == "Confetti Common"
  expect stage.sign(words, twin.ride.staircase.stations[2], :grape) == "🔭 Observatory"
  expect stage.sign(words, twin.ride.staircase.stations[2], :mint) == "🦒 Zoo"
  expect_beads(edit twin, [(:grape, "G"), (:mint, "M")])
}

const letters = ["R", "B", "L", "G", "M"]

test "on every landing of every staircase, each letter and each sign is its own" {
  set_time_limit(5m)
  var twin = Twin(open_tab("/"), Classic.all[each(0..5)])
  stage = Stage(twin.tab)
  expect stage.name_board(words_on(edit twin, :stage)) == twin.ride.staircase.title
  for stop, station in copy twin.ride.staircase.stations {
    twin.wait_until(stop, 90)
    words = words_on(edit twin, :stage)
    expect stage.name_board(words) == station.name
    for line in station.lines {
      expect stage.sign(words, station, line) == "{emblems[Int(line)]} {line.terminus}"
    }

    for tower in twin.ride.castle.towers {
      spot = off_castle(spine(twin.ride, tower.line, tower.sway.tilt()).lollipop())
      expect stage.text_near(words, spot) == letters[Int(tower.line)]
    }

    expect_beads(edit twin, station.lines.map(line => (line, letters[Int(line)])))
    twin.conduct_until(ride => ride.phase != :calling)
  }

  while twin.ride.phase != :flopping { twin.tick() }
  twin.wait_ticks(flop_ticks - 3)
  expect stage.name_board(words_on(edit twin, :stage)) == "The Fridge"
}

// A spot on a line's bell, measured from its hook, with y growing downward.
fn on_bell(ride: Ride, line: Line, x: F64, y: F64) -> Point {
  off_castle(bell_hook(ride, line) + at(x, y))
}

// Each bell that shows, as its letter and what it's filled with, from the tallest tower's on.
fn bells(edit twin: Twin) -> List<Text> {
  (stage, words) = (Stage(twin.tab), words_on(edit twin, :stage))
  twin.ride.staircase.lines().filter_map(line => {
    letter = stage.text_near(words, on_bell(twin.ride, line, 0.0, 15.0))
    spots = [on_bell(twin.ride, line, 0.0, 4.5), on_bell(twin.ride, line, 9.5, 22.5)]
    inside = spots.map(it => stage.color_at(it))
    filling = Line.all.first_where(other => inside.all(it => is_painted(it, :badge, other)))
    if filling is some(other) { return "{letter} on {other.flavor}" }
    if letter.is_empty() { return none }
    if inside.all(it => is_color(it, 0x241650)) { "{letter}, hollow" } else { letter }
  })
}

// Which spots around a bell are light, to someone who sees only shades of grey.
fn light_spots(twin: Twin, line: Line) -> List<Bool> {
  stage = Stage(twin.tab)
  List.filled_by(100, i => {
    pixel =
      stage.color_at(on_bell(twin.ride, line, 2.0 * F64(i % 10) - 9.0, 2.0 * F64(i / 10) + 5.0))
    3 * pixel.r + 6 * pixel.g + pixel.b > 1000
  })
}

// Taps in time with a tower from the landing on, and stops short of flinging anybody.
fn wake(edit twin: Twin, stop: Int, line: Line) {
  twin.wait_until(stop, 0)
  twin.squeeze()
  twin.tap_steadily(stop, line.period, taps: 2)
  twin.wait_ticks(line.period / 2)
}

test "Lantern Junction has just two bells, a blue one with a B and a purple one with a G" {
  set_time_limit(3m)
  var twin = Twin(open_tab("/"), :midnight)
  twin.wait_until(0, 299)
  expect bells(edit twin) == ["B on Blueberry", "G on Grape"]
}

test "Raspberry's warning bell has an R, and even in grey it's unlike its wanted bell" {
  set_time_limit(3m)
  var twin = Twin(open_tab("/"), :midnight)
  wake(edit twin, 0, :raspberry)
  (seen, warning) = (bells(edit twin), light_spots(twin, :raspberry))
  twin.wait_until(1, 300)
  wanted = light_spots(twin, :raspberry)
  expect List.filled_by(100, i => warning[i] != wanted[i]).count(it => it) > 50
  expect seen == ["R, hollow", "B on Blueberry", "G on Grape"]
  expect bells(edit twin) == ["R on Raspberry", "L on Lemon"]
}

test "on a castle of any size, each bell shows whose it is and whether it's wanted" {
  set_time_limit(5m)
  var twin = Twin(open_tab("/"), each(Classic.trifle, Classic.sundae, Classic.midnight))
  lines = twin.ride.staircase.lines()
  var woken = Set<Line>()
  for stop, station in copy twin.ride.staircase.stations {
    stray = lines.first_where(it => not station.lines.has(it) and not woken.has(it))
    if stray is some(line) {
      wake(edit twin, stop, line)
      woken.add(line)

      // A warning bell has its tower's color only around its edge.
      expect is_painted(
        Stage(twin.tab).color_at(on_bell(twin.ride, line, -8.0, 26.0)),
        :badge,
        line,
      )
    } else {
      twin.wait_until(stop, 100)
    }

    expect bells(edit twin) == lines.filter_map(line => {
      letter = letters[Int(line)]
      if line == stray { return "{letter}, hollow" }
      if station.lines.has(line) { "{letter} on {line.flavor}" } else { none }
    })
  }

  expect woken.size == lines.size
}

test "no part of Grape's bell touches Mint's hoop, even when that's lit" {
  set_time_limit(3m)
  var twin = Twin(open_tab("/"), :midnight)
  stage = Stage(twin.tab)
  twin.wait_until(2, 2 * Line.mint.period)
  for i in 0..150 {
    pixel = stage.color_at(lollipop_spot(:mint, 0.0) + upward(tau * F64(i) / 150.0) * 25.0)
    expect not is_color(pixel, 0xffffff) and not is_painted(pixel, :badge, :grape)
  }
}

// Whether Blueberry's bell is hanging straight down, and whether it's swung right aside.
fn blueberry_bell(twin: Twin) -> (Bool, Bool) {
  is_bell_at = [at(-9.5, 22.5), at(24.0, -3.0)].map(spot => {
    color = Stage(twin.tab).color_at(on_bell(twin.ride, :blueberry, spot.x, spot.y))
    is_painted(color, :badge, :blueberry)
  })

  (is_bell_at[0], is_bell_at[1])
}

test "a wide swing's bell is held aside for a run-up, and rings on the first swing after it" {
  set_time_limit(3m)
  var twin = Twin(open_tab("/"), :trifle)
  twin.tap_steadily(0, 106, taps: 5)
  twin.wait_until(0, 106 * 6)
  expect figures(twin.tab)[1] == "6 of 41" and blueberry_bell(twin) == (true, false)
  twin.pause()
  twin.carry_on()
  for _ in 0..10 {
    twin.wait_ticks(29)
    expect figures(twin.tab)[1] == "6 of 41" and blueberry_bell(twin) == (false, true)
  }

  twin.wait_ticks(10)
  expect figures(twin.tab)[1] == "6 of 41" and blueberry_bell(twin) == (true, false)
  twin.wait_ticks(30)
  expect figures(twin.tab)[1] == "10 of 41"
}

// Expects Blueberry's lollipop, hoop and next bead to be this many ticks past an idle beat.
fn expect_blueberry_at(tab: BrowserTab, ticks: Int) {
  (stage, angle) = (Stage(tab), tau * F64(ticks) / 106.0)

  // On Trifle Steps, Blueberry is in the middle of the castle.
  spot = lollipop_spot(:blueberry, 0.25 * angle.sin()) + at(94.0, 0.0)
  expect is_badge(:blueberry, spot, 15.0, it => stage.color_at(it))
  expect (near_hoop(tab, 0.0, 30.0).g > 70) == (ticks == 0)
  bead = at(60.0 + 1.5 * F64(106 - ticks), 34.0)
  expect is_badge(:blueberry, bead, 12.0, it => tab.color_at(css(".beats"), it.x, it.y))
}

// A run-up leads up to the tick that was paused, and Blueberry's beats are 106 apart from a
// landing.
test "Blueberry's beats come 1.06 s apart across a run-up's end, and tapping on them wins" {
  set_time_limit(5m)
  (paused_at, first_beat) = each((200, 100), (1000, 42))
  var twin = Twin(open_tab("/"), :trifle)
  tab = twin.tab
  twin.wait_until(0, paused_at)
  twin.pause()
  wait(1s)
  tab.press("escape")
  wait(10ms * first_beat)
  for _ in first_beat..300 by 106 {
    expect count_shown(tab) != ""
    for (ticks, gap) in [(0, 260ms), (26, 540ms), (80, 260ms)] {
      expect_blueberry_at(tab, ticks)
      wait(gap)
    }
  }

  expect count_shown(tab) == ""
  expect_blueberry_at(tab, 0)
  for _ in 0..6 {
    tab.press("space")
    expect verdict_shown(tab) == "On the beat!"
    wait(1060ms)
  }

  expect figures(tab) == ["–", "10 of 41", "0"] and tab.texts(css(".stop h1")) == ["Custard Cross"]
}

test "in a run-up at Candy Wharf, beads run for both Raspberry and Mint" {
  set_time_limit(3m)
  var twin = Twin.on_night(open_tab("/"), 42, 0)
  twin.wait_until(0, 500)
  twin.pause()
  twin.carry_on()
  for tick in 240..500 by 70 {
    twin.wait_ticks(twin.ride.run_up_left - (500 - tick))
    for lane, line in [Line.raspberry, Line.mint] {
      bead = at(60.0 + 1.5 * F64(2 * line.period - tick % line.period), 17.0 + 34.0 * F64(lane))
      expect is_badge(line, bead, 12.0, it => twin.tab.color_at(css(".beats"), it.x, it.y))
    }
  }
}

// Whether any pixel within a few of this spot is bright, as nothing in the sky up there is.
fn Stage.is_lit_near(self, spot: Point) -> Bool {
  List.filled_by(9, i => spot + at(F64(i % 3 - 1), F64(i / 3 - 1)) * 2.0).any(it => {
    color = @color_at(it)
    max(color.r, color.g) > 200
  })
}

test "however far a tower swings, its lollipop and bell are well above its foot" {
  ride = every_castle()[each(0..16)]
  for line in ride.staircase.lines() {
    expect on_bell(ride, line, 0.0, 31.0).y > 113.0 + 50.0
    for tenths in -100..=100 {
      expect off_castle(spine(ride, line, F64(tenths) / 10.0).lollipop()).y > 113.0 + 50.0
    }
  }
}

test "in any window, the count is in view below every tower, and moves nothing else" {
  set_time_limit(5m)
  (width, height) = window_sizes[each(0..window_sizes.size)]
  tab = open_tab("/")

  // On the smallest stage, a hoop is thinner than a pixel of a plain screen.
  tab.resize(width, height, pixel_ratio: 2.0)
  var twin = Twin.on_night(tab, 42, 0)
  twin.wait_until(0, 500)
  rest = css(".board, canvas, .announcement, .squeeze")
  before = tab.bounding_boxes(rest)
  twin.pause()
  twin.carry_on()
  twin.wait_ticks(150)
  (stage, count) = (Stage(tab), tab.bounding_box(css(".count")))
  expect count_shown(tab) == "2" and is_in_window(count, width, height)
  expect tab.bounding_boxes(rest) == before
  expect before.count(it => it.overlaps(count)) == 1

  // The towers stand 113 above the landing, and their lollipops, hoops and bells are higher still.
  expect count.y > stage.box.y + stage.pixel(at(0.0, 113.0)).y
  for tower in wanted_towers(twin.ride) {
    lollipop = off_castle(spine(twin.ride, tower.line, tower.sway.tilt()).lollipop())
    hoop = off_castle(spine(twin.ride, tower.line, 0.0).lollipop())
    bell = on_bell(twin.ride, tower.line, 0.0, 4.5)
    expect [lollipop - at(0.0, 12.0), hoop + at(0.0, 21.0), bell].all(it => stage.is_lit_near(it))
  }
}
