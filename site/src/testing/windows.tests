// The sizes of window that every screen has to fit.
import test_tabs { BoundingBox }

// Phones and tablets held both ways, and windows on both sides of each change of layout.
pub const window_sizes: List<(Int, Int)> = [
  (320, 568),
  (360, 740),
  (500, 500),
  (568, 320),
  (640, 700),
  (660, 600),
  (667, 375),
  (740, 360),
  (768, 1024),
  (844, 390),
  (900, 700),
  (901, 700),
  (1280, 800),
]

pub fn is_in_window(box: BoundingBox, width: Int, height: Int) -> Bool {
  0.0 <= box.x <= F64(width) - box.width and 0.0 <= box.y <= F64(height) - box.height
}
