// A canvas keeps only pixels, so the words that are painted on one are also offered to a port, by
// which a test can read them.
import browser
import ./brush { Pen }
import ./point { Point, at }

// `center` and `size` are those of its ink, in the canvas's own pixels. `color` is as in
// "#241650".
pub data Word { text: Text, center: Point, size: Point, color: Text }

pub port Proofreader {
  is_reading() -> Bool

  // Gets all the words in one frame of a picture.
  read(picture: Text, words: List<Word>)
}

pub data NoProofreader {}

pub NoProofreader is Proofreader {
  fn is_reading(self) -> Bool { false }

  fn read(self, _picture: Text, _words: List<Word>) {}
}

// This is none unless somebody is reading the frame that's being painted.
var painted: List<Word>? = none

pub fn proofread(picture: Str, paint: fn()) {
  if Proofreader.is_reading() { @painted = List<Word>() }
  paint()
  if @painted is some(words) {
    Proofreader.read(picture, words)
    @painted = none
  }
}

pub fn paint_word(pen: Pen, text: Str, place: Point) {
  pen.fill_text(text, place.x, place.y)
  if edit @painted is some(words) { words.push(measured(pen, text, place)) }
}

fn measured(pen: Pen, text: Str, place: Point) -> Word {
  ink = pen.measure_text(text)
  top_left = place - at(ink.actual_bounding_box_left, ink.actual_bounding_box_ascent)
  bottom_right = place + at(ink.actual_bounding_box_right, ink.actual_bounding_box_descent)
  middle = top_left.toward(bottom_right, 0.5)
  matrix = pen.get_transform()
  (across, down) = (at(matrix.a, matrix.b), at(matrix.c, matrix.d))
  Word {
    text,
    center: at(matrix.e, matrix.f) + across * middle.x + down * middle.y,
    size: (bottom_right - top_left) * across.x.hypot(across.y),
    color: pen.fill_style.as_text() else panic("a word is painted in a plain color"),
  }
}
