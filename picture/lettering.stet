// Works out where each letter of a headline goes.
//
// Most wordings are corrected before they ever air. So a text is only checked as it's queued, and
// measured as it begins, and each letter is placed as it comes on screen.

import ./font { Font, Sprite }
import ./rows { Rows, no_rows }

// A line of text, measured from the left edge of its first picture to the right edge of its last.
// Glyphs with no ink don't count.
pub type Lettering { first_pen: Int, pub readonly width: Size, pub readonly rows: Rows }
  where width > 0

// How far a text has been written: the next byte, and the column in its lettering.
pub type Pen { at: Size = 0, x: Int = 0 }

pub type TextError = blank | missing_glyph(Char)

TextError is Shown {
  fn text(self) -> Text {
    match self {
      :blank => "the headline has nothing to show"
      :missing_glyph(char) => "the font has no glyph for '{char}' (U+{Int(char).hex(4)})"
    }
  }
}

// Fails unless the font has every character, and one of them has ink.
pub fn check_text(font: Font, text: Str) fails TextError {
  var at = text.skip(0, font.ascii_chars)
  while text.decode_char(at) is some((char, size)) {
    if font.metrics_of(char) is none { fail :missing_glyph(char) }
    at = text.skip(at + size, font.ascii_chars)
  }

  for char in text.chars {
    if font.metrics_of(char)?.sprite is not none { return }
  }

  fail :blank
}

// Fails as check_text does.
pub fn Lettering.new(font: Font, text: Str) -> Lettering fails TextError {
  var pen = 0, left = Int.max_value(), right = Int.min_value(), rows = no_rows
  for char in text.chars {
    metrics = font.metrics_of(char) else fail :missing_glyph(char)
    if metrics.sprite is some(sprite) {
      // A bearing can put a letter, such as an accent, to the left of the one before it.
      left = min(left, pen + metrics.bearing)
      right = max(right, pen + metrics.bearing + metrics.width)
      rows = rows.span(sprite.rows)
    }

    pen += metrics.advance
  }

  if rows.is_empty() { fail :blank }
  Lettering { first_pen: -left, width: right - left, rows }
}

pub fn Pen.new() -> Pen { Pen {} }

// Returns a pen that's at the start of the text.
pub fn Lettering.pen(self) -> Pen { Pen { x: @first_pen } }

// Goes on with a text until no letter that's still to come can start before the column `end`, and
// passes each letter that has ink to `place`, with its column. Some may start after `end`, but by
// less than the spread of the font's bearings. The text must be the one that was measured.
pub fn Pen.write(edit self, font: Font, text: Str, end: Int, place: fn(Sprite, Int)) {
  while @x + font.least_bearing < end and text.decode_char(@at) is some((char, size)) {
    metrics = font.metrics_of(char) else panic("the text was measured")
    if metrics.sprite is some(sprite) { place(sprite, @x + metrics.bearing) }
    @at += size
    @x += metrics.advance
  }
}
