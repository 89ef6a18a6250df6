// Carnival night, behind the staircase. It's far enough away to stay put as the castle descends.
import browser
import math { tau }
import random
import ../rules/lines { Line }
import ./brush { Pen, disc, gold, paper, placed, polygon, polyline, ring, slab, tint }
import ./point { Point, at, upward }

const silhouette = "#2c1863"

// `scale` is that of the scene in front.
pub fn draw_sky(pen: Pen, size: Point, scale: F64, seconds: F64) {
  dusk = pen.create_linear_gradient(0, 0, 0, size.y)
  dusk.add_color_stop(0, "#150c3a")
  dusk.add_color_stop(0.55, "#351a70")
  dusk.add_color_stop(1, "#9c3a86")
  pen.fill_style = dusk
  pen.fill_rect(0, 0, size.x, size.y)

  draw_stars(pen, size, seconds)
  placed(pen, size / 2.0, 0.0, scale, () => {
    for rocket in 0..3 {
      draw_firework(pen, rocket, seconds / 3.4 + F64(rocket) / 3.0)
    }

    placed(pen, at(590.0, 30.0), 0.0, 1.0, () => draw_big_wheel(pen, seconds))
    draw_skyline(pen)
  })
}

fn draw_stars(pen: Pen, size: Point, seconds: F64) {
  for i in 0..70 {
    // Irrational strides scatter the stars evenly, and the same way in every frame.
    count = F64(i)
    star =
      at((count * 0.7549).floor_mod(1.0) * size.x, (count * count * 0.5698).floor_mod(0.7) * size.y)
    twinkle = 0.5 + 0.3 * (seconds * 1.3 + count).sin()
    disc(pen, star, 0.8 + 0.4 * F64(i % 3), "rgb(255 244 220 / {twinkle})")
  }
}

// The whole part of `bursts` says which of a rocket's bursts this is, and the rest how old it is.
fn draw_firework(pen: Pen, rocket: Int, bursts: F64) {
  var rng = random.stream(rocket, bursts.to_int_clamped())
  center = at(150.0 + 550.0 * rng.float(), -280.0 + 130.0 * rng.float())
  age = bursts.floor_mod(1.0)
  color =
    tint(Line.all[rng.below(Line.all.size)], lightness: 72.0, opacity: 0.6 * (1.0 - age).powi(2))
  radius = 85.0 * (1.0 - (1.0 - age).powi(5))
  for i in 0..16 {
    ray = upward(tau * F64(i) / 16.0) * radius + at(0.0, 40.0 * age * age)
    polyline(pen, [center + ray * (0.6 + 0.35 * age), center + ray], 3.0, color)
  }
}

fn draw_big_wheel(pen: Pen, seconds: F64) {
  steel = "#5d3a9e"
  polyline(pen, [at(-130.0, 420.0), at(0.0, 0.0), at(130.0, 420.0)], 9.0, steel)
  ring(pen, at(0.0, 0.0), 150.0, 5.0, steel)
  ring(pen, at(0.0, 0.0), 96.0, 2.5, steel)
  for i in 0..15 {
    spoke = upward(tau * F64(i) / 15.0 + seconds * 0.07)
    polyline(pen, [at(0.0, 0.0), spoke * 150.0], 2.5, steel)
    disc(pen, spoke * 96.0, 3.0, "#ffd45e99")
    slab(
      pen,
      spoke * 150.0 + at(0.0, 10.0),
      at(22.0, 17.0),
      6.0,
      tint(Line.all[i % Line.all.size], opacity: 0.55),
    )
  }

  disc(pen, at(0.0, 0.0), 7.0, gold)
}

// Rows of striped tents and lit houses.
fn draw_skyline(pen: Pen) {
  for i in -9..10 {
    roof = at(118.0 * F64(i), 135.0 + 30.0 * (F64(i) * 2.4).sin() + 12.0 * F64(i))
    slab(pen, roof + at(0.0, 700.0), at(122.0, 1400.0), 0.0, silhouette)
    if i % 3 == 0 { draw_tent(pen, roof) } else { draw_windows(pen, roof, i) }
  }
}

fn draw_tent(pen: Pen, eaves: Point) {
  peak = eaves - at(0.0, 52.0)
  for stripe in 0..7 {
    left = eaves + at(20.0 * F64(stripe) - 70.0, 1.0)
    polygon(
      pen,
      [peak, left, left + at(20.0, 0.0)],
      if stripe % 2 == 0 { silhouette } else { "#a04a9e" },
    )
  }

  disc(pen, peak, 3.0, paper)
}

fn draw_windows(pen: Pen, roof: Point, house: Int) {
  for i in 0..15 {
    if (i * i + house * 3).floor_mod(7) < 3 { continue }
    window_at = roof + at(32.0 * F64(i % 3 - 1), 26.0 + 34.0 * F64(i / 3))
    slab(pen, window_at, at(9.0, 13.0), 2.0, "#ffd45e44")
  }
}
