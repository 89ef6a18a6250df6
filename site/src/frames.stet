// A frame's time comes through a port, so that a test can make frames stale. A test's browser has a
// fresh frame before each press, and so no tap there would ever fall between two.

pub port Frames {
  // The moment that a frame shows, given the time that the browser stamped on it.
  time_of(stamp_ms: F64) -> F64
}

pub data ScreenFrames {}

pub ScreenFrames is Frames {
  fn time_of(self, stamp_ms: F64) -> F64 { stamp_ms }
}
