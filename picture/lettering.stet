// Works out where each letter of a headline goes.

import ./font { Font, Sprite }
import ./rows { Rows, no_rows }

pub data Letter { x: Int, sprite: Sprite }

// A line of text, measured from the left edge of its first picture to the right edge of its last.
// The letters are in order from the left, and those with no ink are left out.
pub type Lettering { letters: List<Letter>, pub readonly width: Size, pub readonly rows: Rows }
  where width > 0

pub type TextError = blank | missing_glyph(Char)

TextError is Shown {
  fn text(self) -> Text {
    match self {
      :blank => "the headline has nothing to show"
      :missing_glyph(char) => "the font has no glyph for '{char}' (U+{Int(char).hex(4)})"
    }
  }
}

pub fn Lettering.new(font: Font, text: Str) -> Lettering fails TextError {
  var letters = List<Letter>(), pen = 0, right = Int.min_value(), rows = no_rows
  for char in text.chars {
    metrics = font.metrics_of(char) else fail :missing_glyph(char)
    if metrics.sprite is some(sprite) {
      x = pen + metrics.bearing
      letters.push(Letter { x, sprite })
      right = max(right, x + metrics.width)
      rows = rows.span(sprite.rows)
    }

    pen += metrics.advance
  }

  // A bearing can put a letter, such as an accent, to the left of the one before it.
  letters.sort_by(letter => letter.x)
  left = letters.first()?.x else fail :blank
  for edit letter in letters { letter.x -= left }
  Lettering { letters, width: right - left, rows }
}

// Returns the letters whose left edges are in start..end.
pub fn Lettering.starting_in(self, start: Int, end: Int) -> [Letter] {
  rest = @letters[@letters.partition_point(letter => letter.x < start)..]
  rest[..rest.partition_point(letter => letter.x < end)]
}
