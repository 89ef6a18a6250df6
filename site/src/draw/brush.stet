// The colors and strokes that all the pictures share.
import browser
import math { tau }
import ../rules/lines { Line }
import ./point { Point, at }
import ./words { paint_word }

pub type Pen = CanvasRenderingContext2D

pub const ink = "#241650"
pub const paper = "#fff4dc"
pub const gold = "#ffd45e"
pub const express_orange = "#ff7a3d"

pub fn tint(line: Line, lightness: F64 = 56.0, opacity: F64 = 1.0) -> Text {
  "hsl({line.hue} 90% {lightness}% / {opacity})"
}

// Gives a canvas as many pixels as the screen has for it, wipes it, and returns its size.
pub fn fit_canvas(pen: Pen) -> Point {
  canvas = pen.canvas
  size = at(F64(canvas.client_width), F64(canvas.client_height))
  density = min(window.device_pixel_ratio, 2.0)
  (width, height) = ((size.x * density).to_int_clamped(), (size.y * density).to_int_clamped())
  if canvas.width != width { canvas.width = width }
  if canvas.height != height { canvas.height = height }
  pen.set_transform(density, 0, 0, density, 0, 0)
  pen.clear_rect(0, 0, size.x, size.y)
  pen.line_cap = :round
  pen.line_join = :round
  size
}

// Draws something with its own origin, angle and size.
pub fn placed(pen: Pen, origin: Point, angle: F64, scale: F64, draw: fn()) {
  pen.save()
  pen.translate(origin.x, origin.y)
  pen.rotate(angle)
  pen.scale(scale, scale)
  draw()
  pen.restore()
}

pub fn outline(pen: Pen, points: [Point]) {
  pen.begin_path()
  for corner in points { pen.line_to(corner.x, corner.y) }
}

pub fn fill(pen: Pen, color: Str) {
  pen.fill_style = color
  pen.fill()
}

pub fn stroke(pen: Pen, width: F64, color: Str) {
  pen.line_width = width
  pen.stroke_style = color
  pen.stroke()
}

pub fn polygon(pen: Pen, points: [Point], color: Str) {
  outline(pen, points)
  fill(pen, color)
}

pub fn polyline(pen: Pen, points: [Point], width: F64, color: Str) {
  outline(pen, points)
  stroke(pen, width, color)
}

// A line with the rounded bends of a transit map.
pub fn track(pen: Pen, points: [Point], width: F64, color: Str) {
  outline(pen, points[..1])
  for i in 1..points.size {
    next = points[min(i + 1, points.size - 1)]
    room = min(points[i].distance(points[i - 1]), points[i].distance(next))
    pen.arc_to(points[i].x, points[i].y, next.x, next.y, min(20.0, room / 2.0))
  }

  stroke(pen, width, color)
}

pub fn disc(pen: Pen, center: Point, radius: F64, color: Str) {
  pen.begin_path()
  pen.arc(center.x, center.y, radius, 0, tau)
  fill(pen, color)
}

pub fn ring(pen: Pen, center: Point, radius: F64, width: F64, color: Str) {
  pen.begin_path()
  pen.arc(center.x, center.y, radius, 0, tau)
  stroke(pen, width, color)
}

pub fn slab(pen: Pen, center: Point, size: Point, radius: F64, color: Str) {
  pen.begin_path()
  pen.round_rect(center.x - size.x / 2.0, center.y - size.y / 2.0, size.x, size.y, radius)
  fill(pen, color)
}

pub fn label(
  pen: Pen,
  text: Str,
  place: Point,
  size: F64,
  color: Str,
  align: CanvasTextAlign = :center,
) {
  pen.font = "bold {size}px ui-rounded, 'Arial Rounded MT Bold', 'Trebuchet MS', sans-serif"
  pen.text_align = align
  pen.text_baseline = :middle
  pen.fill_style = color
  paint_word(pen, text, place)
}

pub fn line_badge(pen: Pen, line: Line, center: Point, radius: F64) {
  disc(pen, center, radius, tint(line, lightness: 66.0))
  stroke(pen, radius / 6.0, "white")
  label(pen, line.letter(), center + at(0.0, radius / 12.0), radius * 1.25, ink)
}

pub fn station_dot(pen: Pen, center: Point, radius: F64) {
  disc(pen, center, radius, "white")
  stroke(pen, radius / 2.5, ink)
}
