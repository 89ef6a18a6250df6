// Draws the parties that have just been flung. It all follows from each one's exit and the clock.
import browser
import math { pi, tau }
import random
import ../rules/lines { Line }
import ../rules/passengers { Exit, Passenger }
import ./brush { Pen, placed, polyline, tint }
import ./layout { Frame, branch, landing, spine }
import ./point { Point, along, at, upward }
import ./riders { Mood, draw_rider }

const flight_seconds = 0.85
const conga_seconds = 1.4
const streamer_seconds = 2.2
const longest_seconds = 3.0
const platform = at(300.0, -10.0)

pub fn draw_flung_riders(pen: Pen, frame: Frame) {
  for_each_fling(pen, frame, (passenger, exit, roof, age) => {
    route = [platform] + branch(frame.ride.staircase.stations[exit.station], exit.line)
    for member in 0..passenger.party.riders {
      draw_leaver(pen, passenger, member, roof, route, max(age - 0.1 * F64(member), 0.0))
    }
  })
}

pub fn draw_streamers(pen: Pen, frame: Frame) {
  for_each_fling(pen, frame, (passenger, exit, roof, age) => {
    draw_burst(pen, exit, roof, age)
    if passenger.fate() == :home { draw_burst(pen, exit, platform, age - flight_seconds) }
  })
}

// Calls `draw` for each recent fling, on its landing, with the roof that it left and its age.
fn for_each_fling(pen: Pen, frame: Frame, draw: fn(Passenger, Exit, Point, F64)) {
  for passenger in frame.ride.passengers {
    exit = passenger.exit else continue
    age = frame.seconds_since(exit.tick)
    if age > longest_seconds { continue }
    roof = spine(frame.ride, passenger.party.line, 1.0).point(1.0)
    placed(pen, landing(exit.station), 0.0, 1.0, () => draw(passenger, exit, roof, age))
  }
}

// A rider somersaults onto the platform, and then congas up the line and into its terminus.
fn draw_leaver(pen: Pen, passenger: Passenger, member: Int, roof: Point, route: [Point], age: F64) {
  flown = age / flight_seconds
  danced = (age - flight_seconds) / conga_seconds
  if danced >= 1.0 { return }

  (feet, angle, scale) = if flown < 1.0 {
    height = 120.0 + 22.0 * F64(member)
    (
      roof.leaping(route[0], height, flown),
      tau * flown,
      1.0 + 0.4 * flown + 0.6 * (pi * flown).sin(),
    )
  } else {
    (along(route, danced), 0.25 * (age * 14.0).sin(), min(1.4, 9.0 * (1.0 - danced)))
  }

  mood: Mood = if passenger.fate() == :home { :cheering } else { :aghast }
  placed(pen, feet, angle, scale, () => draw_rider(pen, passenger.party, member, mood))
}

fn draw_burst(pen: Pen, exit: Exit, source: Point, age: F64) {
  if age < 0.0 or age > streamer_seconds { return }

  // The same seed gives the same streamers in every frame.
  var rng = random.new(exit.tick)
  opacity = min(1.0, 1.5 * (streamer_seconds - age))
  for i in 0..16 {
    throw = upward(2.4 * rng.float() - 0.6) * (120.0 + 190.0 * rng.float())
    ribbon = List.filled_by(28, knot => source + streamer_knot(throw, age, knot))
    line = if i % 2 == 0 { exit.line } else { Line.all[i % Line.all.size] }
    polyline(pen, ribbon, 3.5, tint(line, lightness: 70.0, opacity: opacity))
  }
}

// The air soon stops a streamer, and it curls as it sinks. Each knot trails the one before it.
fn streamer_knot(throw: Point, age: F64, knot: Int) -> Point {
  spread = 1.0 - (-4.5 * age).exp()
  sideways = at(-throw.y, throw.x) / throw.x.hypot(throw.y)
  curl = sideways * 7.0 * (F64(knot) * 0.55 + age * 9.0 + throw.x).sin()
  (throw * (1.0 - 0.014 * F64(knot)) + curl) * spread
    + at(0.0, (42.0 - 0.6 * F64(knot)) * age * age)
}
