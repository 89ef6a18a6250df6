import random
import ../testing/rides { after_landing }
import ./conductor { Conductor }
import ./nights { staircases_of }
import ./staircases { Classic }

const trifle = Classic.trifle.staircase()
const midnight = Classic.midnight.staircase()

test "a tap is judged by where Blueberry is in its sway of 106 ticks" {
  (ticks, verdict) = each(
    (106, Verdict.on_beat),
    (98, Verdict.on_beat),
    (90, Verdict.early),
    (122, Verdict.late),
    (53, Verdict.against),
  )
  expect judge_tap(after_landing(trifle, ticks: ticks)) == (Line.blueberry, verdict)
}

test "at an interchange, a tap counts for the tower that it suits" {
  expect judge_tap(after_landing(midnight, ticks: 72)) == (Line.grape, Verdict.on_beat)
  expect judge_tap(after_landing(midnight, ticks: 106)) == (Line.blueberry, Verdict.on_beat)
}

expect judge_tap(Ride(trifle)) is none

test "the next beat comes when it was forecast, whatever taps came before" (gaps: [u8; 6]) {
  var ride = after_landing(trifle)
  for gap in gaps {
    ride.squeeze()
    for _ in 0..gap { ride.tick() }
  }

  for tower in wanted_towers(ride) {
    var later = copy tower
    for _ in 0..ticks_to_beat(tower).round().to_int_clamped() { later = later.after_tick() }
    expect later.sway.timing() > 0.99
  }
}

test "an interchange asks for both of its rhythms" {
  expect announcement(Ride(midnight), 0)
    == "Next stop Lantern Junction. Change for Blueberry and Grape."
  expect announcement(after_landing(midnight, ticks: 1), 0)
    == "Two rhythms at once! Tap for both Blueberry and Grape."
}

test "there's a warning before a neighbor flings anybody" {
  var ride = after_landing(trifle), heard = List<Text>()
  while ride.passengers.all(it => it.exit is none) {
    if ride.phase_ticks % 88 == 0 { ride.squeeze() }
    heard.push(announcement(ride, 0))
    ride.tick()
  }

  expect heard[heard.size - 100..].all(it => it == "Careful, you're waking the Lemon tower!")
}

const blueberry_is_still = "The Blueberry tower is nearly still. Tap once to start it again."

test "a tap that leaves 0.18 of a landing's swing is remarked on after a second, but not 0.47" {
  (tapped_at, share_left, is_remarked_on) = each((50, 0.18, true), (45, 0.47, false))
  usual = "Tap as the Blueberry lollipop swings through its hoop toward the bell."
  var ride = after_landing(trifle, ticks: tapped_at)
  ride.squeeze()
  expect (4.0 * ride.castle.towers[1].sway.swing()).is_near(share_left, 0.005)
  for quiet_ticks in 0..100 {
    expect announcement(ride, quiet_ticks) == usual
    ride.tick()
  }

  expect announcement(ride, 100) == if is_remarked_on { blueberry_is_still } else { usual }
}

test "a tap 9 s after the landing at Lantern Junction stops both towers, and the taller is named" {
  var ride = after_landing(midnight, ticks: 900)
  ride.squeeze()
  for _ in 0..100 { ride.tick() }
  expect wanted_towers(ride).map(it => it.sway.swing() < 0.02) == [true, true]
  expect announcement(ride, 100) == blueberry_is_still
}

test "the conductor never leaves a tower nearly still" {
  var ride = Ride(Classic.all[each(0..5)].staircase()), conductor = Conductor(), squeezed_at = 0
  while ride.phase != :ended {
    if conductor.taps_now(ride) {
      ride.squeeze()
      squeezed_at = ride.clock
    }

    ride.tick()
    expect not announcement(ride, ride.clock - squeezed_at).contains("nearly still")
  }
}

test "a station whose riders have all gone astray doesn't ask for taps" {
  var ride = after_landing(trifle)
  while ride.stop == 0 {
    if ride.phase_ticks % Line.raspberry.period == 0 { ride.squeeze() }
    ride.tick()
  }

  while ride.phase != :leaving { ride.tick() }
  expect announcement(ride, 0) == "Nobody aboard wants Wibbledon. On we go!"
}

// At each stop the player keeps one line's tempo for a while, whether or not it's wanted there.
test "taps are asked for only at open doors, and for just the towers that want them" (
  tempos: [(Line, u8); 6],
) {
  var ride = Ride(Classic.all[each(0..5)].staircase())
  while ride.stop < ride.staircase.stations.size {
    (tempo, taps) = tempos[ride.stop]
    (beat, offset) = (ride.phase_ticks / tempo.period, ride.phase_ticks % tempo.period)
    if offset == 0 and beat < taps % 16 { ride.squeeze() }
    if ride.phase_ticks % 50 == 0 and announcement(ride, 0).contains("Tap") {
      words = announcement(ride, 0)
      waiting =
        ride.staircase.stations[ride.stop].lines.filter(line => not ride.riding(line).is_empty())
      expect ride.phase == :calling
      expect Line.all.filter(line => words.contains(line.flavor)) == waiting
      expect words.contains("Two rhythms") == (waiting.size == 2)
    }

    ride.tick()
  }
}

// How far the tower is seen to lean in its next sway, where 1 is how far a landing makes it lean.
fn width_seen(tower: Tower) -> F64 {
  var later = copy tower, widest = 0.0
  for _ in 0..tower.line.period {
    later = later.after_tick()
    widest = max(widest, 4.0 * later.sway.tilt().abs())
  }

  widest
}

// Expects the line to ask for nothing that the player can't do. `quiet_ticks` have passed since the
// last squeeze.
fn expect_sound_advice(ride: Ride, quiet_ticks: Int) {
  words = announcement(ride, quiet_ticks)
  is_about_taps = words.contains("Tap ") or words == "Get ready…"
  has_news = ride.passengers.any(it => it.exit is some(exit) and ride.clock - exit.tick <= 250)
  has_warning = ride.castle.towers.any(it => is_waking(ride, it))
  towers = wanted_towers(ride).sorted_by(it => -it.line.period)
  expect is_about_taps == not (has_news or has_warning or towers.is_empty())
  if not is_about_taps { return }
  expect (words == "Get ready…") == ride.is_in_run_up()
  if ride.is_in_run_up() { return }

  // Ticks can miss the very end of a sway, so what's seen may be a little narrow.
  named = towers.find_where(it => words.starts_with("The {it.line.flavor} tower is nearly still."))
  if quiet_ticks >= 100 {
    for tower in towers[..named else towers.size] { expect width_seen(tower) > 0.249 }
  }

  index = named else return
  expect quiet_ticks >= 100 and width_seen(towers[index]) < 0.25

  // The player takes a quarter of a second to read it, and taps.
  var castle = copy ride.castle
  for _ in 0..25 { castle.tick() }
  castle.squeeze()
  expect castle.towers.any(it => it.line == towers[index].line and width_seen(it) > 0.7)
}

// The player waits, pauses and taps at random, and often taps just as a wanted tower swings back.
test "whatever the player does, the line's advice can be followed" (seed: Int) {
  var rng = random.new(seed), quiet_ticks = 0
  var ride = Ride(staircases_of(1 + rng.below(9999))[rng.below(3)])
  while ride.stop < 2 {
    is_against = wanted_towers(ride).any(it => it.sway.timing() < -0.97)
    if rng.chance(0.001) { ride.carry_on() }
    if rng.chance(if is_against { 0.1 } else { 0.003 }) {
      ride.squeeze()
      if not ride.is_in_run_up() { quiet_ticks = 0 }
    }

    if 99 <= quiet_ticks <= 100 or rng.chance(0.05) { expect_sound_advice(ride, quiet_ticks) }
    ride.tick()
    quiet_ticks += 1
  }
}
