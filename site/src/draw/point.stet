// Points and the ways to get from one to another. As on a canvas, y grows downward.

pub data Point { x: F64, y: F64 }
pub Point is vector

pub fn at(x: F64, y: F64) -> Point { Point { x, y } }

// One step straight up, turned clockwise by an angle.
pub fn upward(angle: F64) -> Point { at(angle.sin(), -angle.cos()) }

pub fn Point.toward(self, other: Point, progress: F64) -> Point { self + (other - self) * progress }

pub fn Point.distance(self, other: Point) -> F64 { (other.x - @x).hypot(other.y - @y) }

// A point on a jump that peaks `height` above the straight way.
pub fn Point.leaping(self, other: Point, height: F64, progress: F64) -> Point {
  @toward(other, progress) - at(0.0, 4.0 * height * progress * (1.0 - progress))
}

// The point that's this share of the way along a route.
pub fn along(route: [Point], progress: F64) -> Point {
  legs = List.filled_by(route.size - 1, i => route[i].distance(route[i + 1]))
  var left = legs.sum() * max(progress, 0.0)
  for i, leg in legs {
    if left < leg { return route[i].toward(route[i + 1], left / leg) }
    left -= leg
  }

  route[route.size - 1]
}

// Goes from 0 to 1, and starts and stops gently.
pub fn eased(progress: F64) -> F64 {
  limited = progress.clamp(0.0, 1.0)
  limited * limited * (3.0 - 2.0 * limited)
}

test "a route is followed at an even pace, and not past its ends" {
  route = [at(0.0, 0.0), at(30.0, 0.0), at(30.0, 10.0)]
  expect along(route, -1.0) == at(0.0, 0.0)
  expect along(route, 0.375) == at(15.0, 0.0)
  expect along(route, 0.875) == at(30.0, 5.0)
  expect along(route, 2.0) == at(30.0, 10.0)
}
