// Works out where each letter of a headline goes.
//
// Most wordings are corrected before they ever air. So a text is only checked as it's queued, and
// measured as it begins, and each letter is placed as it comes on screen.

import ./font { Font, Metrics, Sprite }
import ./rows { Rows, no_rows }

// The most bytes whose width is sure to be a Size, which is 512 GiB.
const longest_text = 1 << 39

// A line of text, measured from the left edge of its first picture to the right edge of its last.
// Glyphs with no ink don't count.
pub type Lettering { first_pen: Int, pub readonly width: Size, pub readonly rows: Rows }
  where width > 0

// How far a text has been written: the next byte, and the column in its lettering.
pub type Pen { at: Size = 0, x: Int = 0 }

pub type TextError = blank | missing_glyph(Char)

TextError is Shown {
  fn text(self) -> Text {
    match self {
      :blank => "the headline has nothing to show"
      :missing_glyph(char) => "the font has no glyph for '{char}' (U+{Int(char).hex(4)})"
    }
  }
}

// Fails unless the font has every character, and one of them has ink.
pub fn check_text(font: Font, text: Str) fails TextError {
  claim succeeds == can_show(font, text)

  if text.size > longest_text { panic("the headline is too long to measure") }

  var at = skip_ascii(font, text, 0)
  while text.decode_char(at) is some((char, size)) {
    invariant 0 <= at <= text.size and has_glyphs(font, text, at) == has_glyphs(font, text, 0)

    if font.metrics_of(char) is none { fail :missing_glyph(char) }
    at = skip_ascii(font, text, at + size)
  }

  at = 0
  while text.decode_char(at) is some((char, size)) {
    invariant has_glyphs(font, text, at)
    invariant (ink_bounds(font, text, at) is none) == (ink_bounds(font, text, 0) is none)

    if font.metrics_of(char)?.sprite is not none { return }
    at += size
  }

  fail :blank
}

// Passes over a run of ASCII characters that the font has.
inline fn skip_ascii(font: Font, text: Str, from: Int) -> Int {
  require 0 <= from <= text.size
  claim from <= result <= text.size
  claim has_glyphs(font, text, result) == has_glyphs(font, text, from)

  end = text.skip(from, font.ascii_chars)
  prove every at in from..end + 1 { has_glyphs(font, text, at) == has_glyphs(font, text, from) }
  end
}

// Fails as check_text does.
pub fn Lettering.new(font: Font, text: Str) -> Lettering fails TextError {
  require text.size <= longest_text
  claim succeeds == can_show(font, text)
  claim if succeeds { result.is_of(font, text) }

  var at = 0, pen = 0, left = Int.max_value(), right = Int.min_value(), rows = no_rows
  while text.decode_char(at) is some((char, size)) {
    spec so_far = if rows.is_empty() { none } else { some(Bounds { left, right, rows }) }

    invariant 0 <= at <= text.size and 0 <= pen <= 65_535 * at
    invariant has_glyphs(font, text, at) == has_glyphs(font, text, 0)
    invariant union(so_far, ink_bounds(font, text, at), pen) == ink_bounds(font, text, 0)
    invariant if rows.is_empty() {
      rows == no_rows and left == Int.max_value() and right == Int.min_value()
    } else {
      -32_768 <= left < right <= pen + (1 << 17)
    }

    metrics = font.metrics_of(char) else fail :missing_glyph(char)
    if metrics.sprite is some(sprite) {
      // A bearing can put a letter, such as an accent, to the left of the one before it.
      left = min(left, pen + metrics.bearing)
      right = max(right, pen + metrics.bearing + metrics.width)
      rows = rows.span(sprite.rows)
    }

    at += size
    pen += metrics.advance
  }

  if rows.is_empty() { fail :blank }
  Lettering { first_pen: -left, width: right - left, rows }
}

pub fn Pen.new() -> Pen { Pen {} }

// Returns a pen that's at the start of the text.
pub fn Lettering.pen(self) -> Pen { Pen { x: @first_pen } }

// Goes on with a text until no letter that's still to come can start before the column `end`, and
// passes each letter that has ink to `place`, with its column. Some may start after `end`, but by
// less than the spread of the font's bearings. The text must be the one that was measured.
pub fn Pen.write(edit self, font: Font, text: Str, end: Int, place: fn(Sprite, Int)) {
  while @x + font.least_bearing < end and text.decode_char(@at) is some((char, size)) {
    metrics = font.metrics_of(char) else panic("the text was measured")
    if metrics.sprite is some(sprite) { place(sprite, @x + metrics.bearing) }
    @at += size
    @x += metrics.advance
  }
}

// Whether the text may be queued.
pub spec fn can_show(font: Font, text: Str) -> Bool {
  text.size <= longest_text and has_glyphs(font, text, 0) and ink_bounds(font, text, 0) is not none
}

// Whether this is the text's lettering, which just holds all of its pictures.
pub spec fn Lettering.is_of(self, font: Font, text: Str) -> Bool {
  can_show(font, text)
    and ink_bounds(font, text, 0)
      == Bounds { left: -@first_pen, right: @width - @first_pen, rows: @rows }
}

// Whether the font has every character from the byte `at` on.
spec fn has_glyphs(font: Font, text: Str, at: Int) -> Bool {
  decreases text.size - at

  if not 0 <= at < text.size { return true }
  (char, size) = text.decode_char(at) else return true
  font.metrics_of(char) is not none and has_glyphs(font, text, at + size)
}

// A box, whose columns count from the pen.
spec data Bounds { left: Int, right: Int, rows: Rows }

// The smallest box that holds the pictures of the letters from the byte `at` on.
spec fn ink_bounds(font: Font, text: Str, at: Int) -> Bounds? {
  decreases text.size - at
  claim if result is some(box) {
    font.least_bearing <= box.left < box.right and box.rows.top < box.rows.bottom <= font.height
  }

  if not 0 <= at < text.size { return none }
  (char, size) = text.decode_char(at) else return none
  metrics = font.metrics_of(char) else return none
  union(bounds_of(metrics), ink_bounds(font, text, at + size), metrics.advance)
}

spec fn bounds_of(metrics: Metrics) -> Bounds? {
  sprite = try metrics.sprite
  Bounds { left: metrics.bearing, right: metrics.bearing + metrics.width, rows: sprite.rows }
}

// The smallest box that holds the first, and the second once it's moved right by `distance`.
spec fn union(first: Bounds?, second: Bounds?, distance: Int) -> Bounds? {
  b = second else return first
  a = first else return Bounds { left: b.left + distance, right: b.right + distance, rows: b.rows }
  Bounds {
    left: min(a.left, b.left + distance),
    right: max(a.right, b.right + distance),
    rows: Rows { top: min(a.rows.top, b.rows.top), bottom: max(a.rows.bottom, b.rows.bottom) },
  }
}
