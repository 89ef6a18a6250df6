// The colors that tests look for. They were measured by hand, and share nothing with the drawing.
import test_tabs { TestColor }

// Whether a pixel has this color, which is written as in CSS, give or take some rounding.
pub fn is_color(pixel: TestColor, color: Int) -> Bool {
  differences = [pixel.r - (color >> 16), pixel.g - ((color >> 8) & 0xff), pixel.b - (color & 0xff)]
  pixel.a == 255 and differences.all(it => it.abs() <= 8)
}

// In the order of the lines, from Raspberry to Mint.
pub const shirt_colors = [0xf5477b, 0x47b2f5, 0xf5d047, 0xaa47f5, 0x47f59e]
pub const terminus_colors = [0xf42a66, 0x2aa6f4, 0xf4c82a, 0x9c2af4, 0x2af48f]
