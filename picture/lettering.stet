// Works out where each letter of a headline goes.
//
// Most wordings are corrected before they ever air. So a text is only checked as it's queued, and
// measured as it begins, and each letter is placed as it comes on screen.

import ./font { Font, Metrics, Sprite, level_of }
import ./pixels { Point }
import ./rows { Rows, no_rows }

// The most bytes whose width is sure to be a Size, which is 512 GiB. This isn't the limit that
// editors meet. That's the setting `longest_headline`, which counts characters and is checked first
// (check_length), so a text only gets this far if the setting is over 2^37.
const most_measurable_bytes = 1 << 39

// A line of text, measured from the left edge of its first picture to the right edge of its last.
// Glyphs with no ink don't count.
pub type Lettering { first_pen: Int, pub readonly width: Size, pub readonly rows: Rows }
  where width > 0 and -(1 << 56) <= first_pen <= 1 << 15

// How far a text has been written: the next byte, and the column in its lettering.
pub type Pen { pub readonly at: Size = 0, x: Int = 0 }
  claim -(1 << 56) <= @x <= (1 << 15) + 65_535 * @at

// `too_long` holds the ticker's `longest_headline`.
pub type TextError = blank | missing_glyph(Char) | too_long(Size)

TextError is Shown {
  fn text(self) -> Text {
    match self {
      :blank => "the headline has nothing to show"
      :missing_glyph(char) => "the font has no glyph for '{char}' (U+{Int(char).hex(4)})"
      :too_long(limit) => "the headline is longer than the limit of {limit.with_noun("character")}"
    }
  }
}

// Every code point counts as one, even if it draws nothing.
pub fn check_length(text: Str, limit: Size) fails TextError {
  if text.char_count() > limit { fail :too_long(limit) }
}

// Fails unless the font has every character, and one of them has ink.
pub fn check_text(font: Font, text: Str) fails TextError {
  claim succeeds == can_show(font, text)

  if text.size > most_measurable_bytes { panic_as_unmeasurable() }

  var at = skip_ascii(font, text, 0)
  while text.decode_char(at) is some((char, size)) {
    invariant 0 <= at <= text.size and has_glyphs(font, text, at) == has_glyphs(font, text, 0)

    if font.metrics_of(char) is none { fail :missing_glyph(char) }
    at = skip_ascii(font, text, at + size)
  }

  at = 0
  while text.decode_char(at) is some((char, size)) {
    invariant has_glyphs(font, text, at)
    invariant (ink_bounds(font, text, at) is none) == (ink_bounds(font, text, 0) is none)

    if font.metrics_of(char)?.sprite is not none { return }
    at += size
  }

  fail :blank
}

// It's better for the edit to panic than for a frame to.
pub fn panic_as_unmeasurable() -> never { panic("the headline is longer than 512 GiB") }

// Passes over a run of ASCII characters that the font has.
inline fn skip_ascii(font: Font, text: Str, from: Int) -> Int {
  require 0 <= from <= text.size
  claim from <= result <= text.size
  claim has_glyphs(font, text, result) == has_glyphs(font, text, from)

  end = text.skip(from, font.ascii_chars)
  prove every at in from..end + 1 { has_glyphs(font, text, at) == has_glyphs(font, text, from) }
  end
}

// Fails as check_text does.
pub fn Lettering.new(font: Font, text: Str) -> Lettering fails TextError {
  require text.size <= most_measurable_bytes
  claim succeeds == can_show(font, text)
  claim if succeeds { result.is_of(font, text) }

  var at = 0, pen = 0, left = Int.max_value(), right = Int.min_value(), rows = no_rows
  while text.decode_char(at) is some((char, size)) {
    spec so_far = if rows.is_empty() { none } else { some(Bounds { left, right, rows }) }

    invariant 0 <= at <= text.size and 0 <= pen <= 65_535 * at
    invariant has_glyphs(font, text, at) == has_glyphs(font, text, 0)
    invariant union(so_far, ink_bounds(font, text, at), pen) == ink_bounds(font, text, 0)
    invariant if rows.is_empty() {
      rows == no_rows and left == Int.max_value() and right == Int.min_value()
    } else {
      -(1 << 15) <= left < right <= pen + (1 << 17)
    }

    metrics = font.metrics_of(char) else fail :missing_glyph(char)
    if metrics.sprite is some(sprite) {
      // A bearing can put a letter, such as an accent, to the left of the one before it.
      left = min(left, pen + metrics.bearing)
      right = max(right, pen + metrics.bearing + metrics.width)
      rows = rows.span(sprite.rows)
    }

    at += size
    pen += metrics.advance
  }

  if rows.is_empty() { fail :blank }
  Lettering { first_pen: -left, width: right - left, rows }
}

pub fn Pen.new() -> Pen { Pen {} }

// Returns a pen that's at the start of the text.
pub fn Lettering.pen(self) -> Pen { Pen { x: @first_pen } }

// Returns the next letter that has ink, with its column, or none once no letter that's still to
// come can start before the column `end`. It may start after `end`, but by less than the spread of
// the font's bearings.
pub fn Pen.next_letter(edit self, font: Font, text: Str, end: Int) -> (Sprite, Int)? {
  proved require @can_write(font, text)
  claim if result is not none { old @at < @at <= text.size }
  claim @can_write(font, text) and @next_column(font, text) >= (old self).next_column(font, text)
  claim if result is some((sprite, x)) {
    font.holds(sprite) and (old self).next_column(font, text) <= x < end + font.bearing_spread()
  } else {
    @is_past(font, text, end)
  }

  // The letter is all the ink that the pen has passed.
  claim every p: Point {
    letter = if result is some((sprite, x)) { sprite.level(font.atlas, p.right_by(-x)) } else { 0 }
    (old self).level_to_come(font, text, p) == max(letter, @level_to_come(font, text, p))
  }

  while @x + font.least_bearing < end and text.decode_char(@at) is some((char, size)) {
    invariant @can_write(font, text)
      and @next_column(font, text) == (old self).next_column(font, text)
    invariant every p: Point {
      @level_to_come(font, text, p) == (old self).level_to_come(font, text, p)
    }

    // Ticker.next_frame is proved not to get here. Only a test can pass another text.
    metrics = font.metrics_of(char) else panic("the text was measured")
    x = @x + metrics.bearing
    @at += size
    @x += metrics.advance
    if metrics.sprite is some(sprite) { return (sprite, x) }
  }

  none
}

// Whether the text may be queued.
pub spec fn can_show(font: Font, text: Str) -> Bool {
  text.size <= most_measurable_bytes
    and has_glyphs(font, text, 0)
    and ink_bounds(font, text, 0) is not none
}

// Whether this is the text's lettering, which just holds all of its pictures.
pub spec fn Lettering.is_of(self, font: Font, text: Str) -> Bool {
  can_show(font, text)
    and ink_bounds(font, text, 0)
      == Bounds { left: -@first_pen, right: @width - @first_pen, rows: @rows }
}

// The level at a point, whose column counts from the lettering's left edge.
pub spec fn Lettering.level(self, font: Font, text: Str, p: Point) -> Int {
  ink(font, text, 0, p.right_by(-@first_pen))
}

// The same, of just the letters that the pen has yet to write.
pub spec fn Pen.level_to_come(self, font: Font, text: Str, p: Point) -> Int {
  ink(font, text, @at, p.right_by(-@x))
}

// Whether it can go on with the text, and has written every letter that starts before `column`.
pub spec fn Pen.is_past(self, font: Font, text: Str, column: Int) -> Bool {
  @can_write(font, text) and column <= @next_column(font, text)
}

spec fn Pen.can_write(self, font: Font, text: Str) -> Bool {
  @at <= text.size <= most_measurable_bytes and has_glyphs(font, text, @at)
}

// Where the ink that's still to come starts, or a column past all others if there's none.
spec fn Pen.next_column(self, font: Font, text: Str) -> Int {
  if ink_bounds(font, text, @at) is some(box) { min(@x + box.left, 1 << 64) } else { 1 << 64 }
}

// The character at a byte, and its size. A proof's text can be longer than any real one, and
// decode_char only takes real ones.
spec fn char_at(text: Str, at: Int) -> (Char, Size)? {
  if 0 <= at < text.size <= Size.max_items() { text.decode_char(at) } else { none }
}

// The level that the letters from the byte `at` on give a point, whose column counts from the pen.
// Each letter's picture starts at its bearing, and where they overlap the higher level shows.
spec fn ink(font: Font, text: Str, at: Int, p: Point) -> Int {
  decreases text.size - at
  claim 0 <= result < 16

  (char, size) = char_at(text, at) else return 0
  metrics = font.metrics_of(char) else return 0
  max(
    level_of(metrics.sprite, font.atlas, p.right_by(-metrics.bearing)),
    ink(font, text, at + size, p.right_by(-metrics.advance)),
  )
}

// Whether the font has every character from the byte `at` on.
spec fn has_glyphs(font: Font, text: Str, at: Int) -> Bool {
  decreases text.size - at

  (char, size) = char_at(text, at) else return true
  font.metrics_of(char) is not none and has_glyphs(font, text, at + size)
}

// A box, whose columns count from the pen.
spec data Bounds { left: Int, right: Int, rows: Rows }

// The smallest box that holds the pictures of the letters from the byte `at` on.
spec fn ink_bounds(font: Font, text: Str, at: Int) -> Bounds? {
  decreases text.size - at
  claim if result is some(box) {
    font.least_bearing <= box.left < box.right and box.rows.top < box.rows.bottom <= font.height
  }

  (char, size) = char_at(text, at) else return none
  metrics = font.metrics_of(char) else return none
  union(bounds_of(metrics), ink_bounds(font, text, at + size), metrics.advance)
}

spec fn bounds_of(metrics: Metrics) -> Bounds? {
  sprite = try metrics.sprite
  Bounds { left: metrics.bearing, right: metrics.bearing + metrics.width, rows: sprite.rows }
}

// The smallest box that holds the first, and the second once it's moved right by `distance`.
spec fn union(first: Bounds?, second: Bounds?, distance: Int) -> Bounds? {
  b = second else return first
  a = first else return Bounds { left: b.left + distance, right: b.right + distance, rows: b.rows }
  Bounds {
    left: min(a.left, b.left + distance),
    right: max(a.right, b.right + distance),
    rows: Rows { top: min(a.rows.top, b.rows.top), bottom: max(a.rows.bottom, b.rows.bottom) },
  }
}

proof fn ink_is_bounded(font: Font, text: Str, at: Int, p: Point) {
  decreases text.size - at
  claim ink(font, text, at, p) == 0
    or (ink_bounds(font, text, at) is some(box)
      and box.left <= p.x < box.right
      and box.rows.has(p.y))

  if char_at(text, at) is some((char, size)) and font.metrics_of(char) is some(metrics) {
    ink_is_bounded(font, text, at + size, p.right_by(-metrics.advance))
  }
}

pub proof fn ink_is_inside(font: Font, text: Str, lettering: Lettering, p: Point) {
  require lettering.is_of(font, text)
  claim lettering.level(font, text, p) == 0
    or (0 <= p.x < lettering.width and lettering.rows.has(p.y))

  ink_is_bounded(font, text, 0, p.right_by(-lettering.first_pen))
}

pub proof fn nothing_is_behind(pen: Pen, font: Font, text: Str, column: Int, p: Point) {
  require pen.is_past(font, text, column), p.x < column
  claim pen.level_to_come(font, text, p) == 0

  ink_is_bounded(font, text, pen.at, p.right_by(-pen.x))
}
