// Where things are on the staircase. A landing's origin is the spot that the castle stands on.
import math { pi, tau }
import ../rules/castle { Tower }
import ../rules/lines { Line }
import ../rules/ride { Ride, flop_ticks }
import ../rules/staircases { Station }
import ../rules/sway { ticks_per_second }
import ./point { Point, at, eased, upward }

// A ride as one frame sees it. Frames fall between ticks, and `spare` is the part of a tick by
// which this one is late, so that movement looks smooth at any frame rate.
pub data Frame { ride: read Ride, spare: F64 = 0.0 }

pub fn Frame.seconds_since(self, tick: Int) -> F64 {
  (F64(@ride.clock - tick) + @spare) / F64(ticks_per_second)
}

pub fn Frame.seconds(self) -> F64 { @seconds_since(0) }

// This stands still in a run-up, between ticks too.
pub fn Frame.phase_seconds(self) -> F64 {
  spare = if @ride.is_in_run_up() { 0.0 } else { @spare }
  (F64(@ride.phase_ticks) + spare) / F64(ticks_per_second)
}

pub fn Frame.tilt(self, tower: Tower) -> F64 {
  tower.sway.tilt() + tower.sway.rush() * tau * @spare / F64(tower.line.period)
}

// This is 1 once the castle has landed.
pub fn Frame.flop_progress(self) -> F64 {
  if @ride.phase == :flopping { (F64(@ride.phase_ticks) + @spare) / F64(flop_ticks) } else { 1.0 }
}

const landing_end = 520.0
const step = at(110.0, 66.0)
const steps_per_flight = 5

pub fn landing(stop: Int) -> Point { at(1260.0, step.y * F64(steps_per_flight)) * F64(stop) }

// The corners of the flight of steps that goes down from a landing.
pub fn flight(stop: Int) -> List<Point> {
  List.filled_by(2 * steps_per_flight, i => {
    landing(stop) + at(landing_end + step.x * F64(i / 2), step.y * F64((i + 1) / 2))
  })
}

// A connecting line's way from the platform to its terminus, from the landing's origin.
pub fn branch(station: Station, line: Line) -> List<Point> {
  if station.lines.last() == line {
    [at(452.0, 0.0), at(452.0, -90.0), at(500.0, -138.0), at(500.0, -205.0)]
  } else {
    [at(414.0, 0.0), at(414.0, -225.0), at(376.0, -263.0), at(376.0, -335.0)]
  }
}

// The camera sets off slowly, since the first hop is the shortest.
pub fn Frame.camera(self) -> Point {
  landing(@ride.stop - 1).toward(landing(@ride.stop), eased(@flop_progress().pow(1.45)))
}

// `stretch` is how much taller than usual the castle is, so it's negative in a splat.
pub data Pose { origin: Point, angle: F64 = 0.0, stretch: F64 = 0.0 }

// A flop is three hops: along the platform, belly first onto the steps, and down to the landing.
const footfalls = [
  Pose { origin: landing(0) },
  Pose { origin: at(290.0, 0.0) },
  Pose { origin: at(landing_end, 0.0) + step * 2.0, angle: step.y.atan2(step.x) },
  Pose { origin: landing(1) },
]

pub fn Frame.castle_pose(self) -> Pose {
  if @ride.phase != :flopping {
    seconds = @phase_seconds()
    splat = if @ride.phase == :calling {
      (seconds * 19.0).sin() * (-seconds * 6.0).exp()
    } else {
      0.0
    }

    return Pose { origin: landing(@ride.stop), stretch: -0.3 * splat }
  }

  // Each hop but the last ends in a splat, which takes a quarter of its time.
  hops = @flop_progress() * 2.75
  hop = hops.to_int_clamped(0, 2)
  (from, to) = (footfalls[hop], footfalls[hop + 1])
  airborne = min((hops - F64(hop)) / 0.75, 1.0)
  splatted = max((hops - F64(hop) - 0.75) / 0.25, 0.0)
  Pose {
    origin: landing(@ride.stop - 1)
      + from.origin.leaping(to.origin, 36.0 + 14.0 * F64(hop), airborne),
    angle: from.angle + (to.angle - from.angle) * eased(airborne),
    stretch: 0.1 * (pi * airborne).sin() - 0.24 * (pi * splatted).sin(),
  }
}

pub const body_height = 104.0
pub const stalk_length = 78.0

// The angle through which a tower has bent when its lollipop meets the bell.
const bell_angle = 0.55

// The curve up the middle of a tower, from the castle's origin. It's an arc of a circle.
pub data Spine { foot: Point, height: F64, bend: F64 }

pub fn spine(ride: Ride, line: Line, tilt: F64) -> Spine {
  towers = ride.castle.towers
  index = towers.find_where(it => it.line == line) else panic("the castle has no such tower")
  gaps = F64(towers.size - 1)

  // Past the bell a tower stiffens, so that it can't fold over.
  eased_tilt = tilt.clamp(-1.0, 1.0) + 0.7 * ((tilt - tilt.clamp(-1.0, 1.0)) / 0.7).tanh()
  Spine {
    foot: at((F64(index) - gaps / 2.0) * min(140.0, 376.0 / gaps), -body_height),
    height: 2.2 * F64(line.period) - 34.0,
    bend: bell_angle * eased_tilt,
  }
}

// The point that's this share of the way up, and `aside` to the right of the spine.
pub fn Spine.point(self, share: F64, aside: F64 = 0.0) -> Point {
  angle = @bend * share
  chord = if angle == 0.0 { @height * share } else { 2.0 * @height / @bend * (angle / 2.0).sin() }
  @foot + upward(angle / 2.0) * chord + upward(angle + pi / 2.0) * aside
}

pub fn Spine.lollipop(self) -> Point { @point(1.0) + upward(@bend) * stalk_length }

// A bell hangs high, to clear the next tower's hoop, so the lollipop strikes it on the rim.
pub fn bell_hook(ride: Ride, line: Line) -> Point {
  spine(ride, line, 1.0).lollipop() + at(25.0, -41.0)
}
