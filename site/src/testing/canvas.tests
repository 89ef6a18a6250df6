// Reading the canvases.
import test_tabs { BrowserTab, css }
import ../draw/point { Point, at }
import ../draw/words { Proofreader, Word }
import ../rules/lines { Line }
import ../views/picture { Subject }
import ./colors { Paint, is_color, is_painted }
import ./twin { Twin }

pub shared type Reader { pub is_looking: Bool = false }

pub Reader is Proofreader {
  fn is_reading(self) -> Bool { @is_looking }

  fn read(self, _picture: Text, _words: List<Word>) {}
}

with test_tabs, Proofreader = Reader {}

table selector(subject: Subject) -> Str {
  :stage       => ".stage"
  :beats       => ".beats"
  :closing_map => ".map"
}

// Lets one tick pass, and returns the words that the page painted in that tick's frame.
pub fn words_on(edit twin: Twin, subject: Subject) -> List<Word> {
  twin.let_page_catch_up()
  earlier = Proofreader.read.calls.size
  Proofreader.is_looking = true
  twin.wait_ticks(1)
  Proofreader.is_looking = false
  frame = Proofreader.read.calls[earlier..].last_where(it => it.args.picture == subject.name)
  frame?.args.words else panic("the picture wasn't painted")
}

// Whether a word's ink is on the canvas from end to end, and so isn't cut off or painted over.
pub fn is_showing(tab: BrowserTab, subject: Subject, word: Word) -> Bool {
  box = tab.bounding_box(css(selector(subject)))
  (low, high) = (word.center - word.size / 2.0, word.center + word.size / 2.0)
  if low.x < 0.0 or low.y < 0.0 or high.x >= box.width or high.y >= box.height { return false }

  ink = word.color[1..].parse_digits(16) else panic("the word's color isn't opaque")
  pieces = word.text.char_count().ceil_div(3)
  piece_size = at(word.size.x / F64(pieces), word.size.y)
  List.filled_by(pieces, i => low + at(piece_size.x * F64(i), 0.0)).all(corner => {
    spots = List.filled_by(144, i => {
      corner + at(piece_size.x * F64(i % 12), piece_size.y * F64((i / 12 + 6) % 12)) / 11.0
    })

    [true, false].all(is_inked => {
      spots.any(it => is_color(tab.color_at(css(selector(subject)), it.x, it.y), ink) == is_inked)
    })
  })
}

pub const emblems = ["🏖️", "✈️", "🎺", "🔭", "🦒"]

// An emblem has colors of its own, so `is_showing` can't look for its ink.
pub fn is_emblem(word: Word) -> Bool { word.text.char_count() < word.text.size }

// Where a point of the map, which is 820 by 780, is on a canvas of 800 by 800.
pub fn map_pixel(spot: Point) -> Point { at(0.0, 400.0) + (spot - at(0.0, 390.0)) * 800.0 / 820.0 }

// The letter of the line whose paint is at this spot of the map, "." for bare paper, or else "?".
pub fn letter_on_map(tab: BrowserTab, spot: Point, paint: Paint) -> Text {
  pixel = tab.color_at(css(".map"), map_pixel(spot).x, map_pixel(spot).y)
  if pixel.a < 100 { return "." }
  Line.all.first_where(it => is_painted(pixel, paint, it))?.letter() else "?"
}
