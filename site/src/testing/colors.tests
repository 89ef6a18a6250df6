// The colors that tests look for. They were measured by hand, and share nothing with the drawing.
import test_tabs { TestColor }
import ../rules/lines { Line }

// Whether a pixel has this color, which is written as in CSS, give or take some rounding.
pub fn is_color(pixel: TestColor, color: Int) -> Bool {
  differences = [pixel.r - (color >> 16), pixel.g - ((color >> 8) & 0xff), pixel.b - (color & 0xff)]
  pixel.a == 255 and differences.all(it => it.abs() <= 8)
}

// What can have a line's color. A badge is a lollipop, a bead or a bell.
pub type Paint = badge | shirt | track | terminus

// In the order of the lines, from Raspberry to Mint.
table colors_of(paint: Paint) -> [Int; 5] {
  :badge    => [0xf65a89, 0x5abbf6, 0xf6d55a, 0xb35af6, 0x5af6a8]
  :shirt    => [0xf5477b, 0x47b2f5, 0xf5d047, 0xaa47f5, 0x47f59e]
  :track    => [0xf20d52, 0x0d9af2, 0xf2c10d, 0x8f0df2, 0x0df280]
  :terminus => [0xf42a66, 0x2aa6f4, 0xf4c82a, 0x9c2af4, 0x2af48f]
}

pub fn is_painted(pixel: TestColor, paint: Paint, line: Line) -> Bool {
  is_color(pixel, colors_of(paint)[Int(line)])
}
