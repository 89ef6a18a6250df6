// Reading the stage and the strip.
import math { tau }
import test_tabs { BoundingBox, BrowserTab, TestColor, css }
import ../draw/layout { bell_hook }
import ../draw/point { Point, at, upward }
import ../draw/words { Proofreader, Word }
import ../rules/lines { Line }
import ../rules/ride { Ride }
import ./canvas { Reader, is_emblem, is_showing }
import ./colors { is_painted }

with test_tabs, Proofreader = Reader {}

pub type Stage { tab: BrowserTab, pub readonly box: BoundingBox }

pub fn Stage.new(tab: BrowserTab) -> Stage { Stage { tab, box: tab.bounding_box(css(".stage")) } }

// A spot is `x` to the right of the castle's middle, and `y` above the landing.
pub fn Stage.pixel(self, spot: Point) -> Point {
  scale = min(@box.width / 960.0, @box.height / 630.0)
  at(@box.width, @box.height) / 2.0 + at(spot.x - 98.0, 190.0 - spot.y) * scale
}

pub fn Stage.color_at(self, spot: Point) -> TestColor {
  @tab.color_at(css(".stage"), @pixel(spot).x, @pixel(spot).y)
}

// The words that can be seen within `reach` of a spot.
pub fn Stage.text_near(self, words: [Word], spot: Point, reach: F64 = 5.0) -> Text {
  near = words.filter(it => it.center.distance(@pixel(spot)) < reach)
  near.filter(it => is_emblem(it) or is_showing(@tab, :stage, it)).map(it => it.text).join(" ")
}

// The color this far from the middle of Blueberry's hoop, which is 390 above the landing.
pub fn near_hoop(tab: BrowserTab, right: F64, up: F64) -> TestColor {
  Stage(tab).color_at(at(right, 390.0 + up))
}

// A castle of five towers, measured by hand, so that these tests share nothing with the drawing.
table foot_and_height(line: Line) -> (F64, F64) {
  :raspberry => (-188.0, 256.0)
  :blueberry => (-94.0, 199.0)
  :lemon     => (0.0, 155.0)
  :grape     => (94.0, 124.0)
  :mint      => (188.0, 94.0)
}

// Where a lollipop belongs, found by walking up its bent tower in short straight pieces.
pub fn lollipop_spot(line: Line, tilt: F64) -> Point {
  (foot, height) = foot_and_height(line)
  bend = 0.55 * tilt
  var spot = at(foot, 113.0)
  for piece in 0..20 {
    angle = bend * (F64(piece) + 0.5) / 20.0
    spot += at(angle.sin(), angle.cos()) * height / 20.0
  }

  spot + at(bend.sin(), bend.cos()) * 78.0
}

// Turns a point that's measured from the castle's origin into a spot on the stage.
pub fn off_castle(point: Point) -> Point { at(point.x, 9.0 - point.y) }

// A spot on a line's bell, measured from its hook, with y growing downward.
pub fn on_bell(ride: Ride, line: Line, x: F64, y: F64) -> Point {
  off_castle(bell_hook(ride, line) + at(x, y))
}

// Whether a line's badge is centered here, to within a few pixels. Its letter hides some of it.
pub fn is_badge(line: Line, center: Point, radius: F64, color_at: fn(Point) -> TestColor) -> Bool {
  rim = List.filled_by(12, i => upward(tau * F64(i) / 12.0))
  rim.count(way => is_painted(color_at(center + way * 0.75 * radius), :badge, line)) >= 8
}

pub const letters = ["R", "B", "L", "G", "M"]
