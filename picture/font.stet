// A font of four bits a pixel, and the file that stores one.

must only panic explicitly

import cursor
import ./pixels { Point, packed_level }
import ./rows { Rows, no_rows }

// A sprite's rows are padded to a multiple of this many bytes, so they're read as whole vectors.
pub const vector_size = 16

const magic = "TKF4"
const ascii_count = 128

// One character's picture, which is as tall as its font.
pub data Glyph {
  char: Char,
  width: u16,
  // How far to the right of the pen the picture starts. Glyphs may overlap.
  bearing: i16 = 0,
  // How far the pen then moves.
  advance: u16,
  // The rows from the top, each starting on a new byte. A byte has its left pixel in the high half.
  pixels: List<u8>,
}

// Where a glyph's picture is in the atlas, and how many bytes apart its rows are. The atlas leaves
// out the blank rows above and below the ink.
pub data Sprite { offset: Size, stride: u16, rows: Rows }

// A glyph with no ink, such as a space, has no sprite.
pub data Metrics { width: u16, bearing: i16, advance: u16, sprite: Sprite? }

pub type Font {
  pub readonly height: u16,
  // ASCII is looked up by its code, which is quicker than a Map.
  ascii_metrics: List<Metrics?> = [none; ascii_count],
  other_metrics: Map<Char, Metrics> = Map(),
  internal readonly ascii_chars: AsciiSet = ascii_set(""),
  // Every row of every sprite has a zero byte on each side, which a shift by one pixel draws on.
  // The one after a sprite's last row is there because a vector is loaded with the byte after it.
  internal readonly atlas: List<u8> = [0],
  internal readonly widest_stride: u16 = 0,
  // The bearing of every sprite is between these.
  internal readonly least_bearing: i16 = 0,
  internal readonly greatest_bearing: i16 = 0,
} where ascii_metrics.size == ascii_count
  claim every byte: u8 {
    if @ascii_chars.has(byte) { byte < 128 and @ascii_metrics[byte] is not none }
  }
  claim @atlas.last() == 0 and @least_bearing <= 0 <= @greatest_bearing
  claim every char: Char {
    if look_up(@ascii_metrics, @other_metrics, char) is some(metrics)
        and metrics.sprite is some(sprite) {
      sprite.fits(@atlas, metrics.width)
        and sprite.stride <= @widest_stride
        and sprite.rows.bottom <= @height
        and @least_bearing <= metrics.bearing <= @greatest_bearing
    }
  }

pub type FontError =
  | not_a_font
  | truncated
  | trailing_bytes
  | zero_height
  | invalid_code_point(u32)
  | duplicate_glyph(Char)
  | wrong_pixel_count(Char)

FontError is Shown {
  fn text(self) -> Text {
    match self {
      :not_a_font => "the file doesn't start with {magic}, so it isn't a ticker font"
      :truncated => "the font file is cut short"
      :trailing_bytes => "the font file goes on after its last glyph"
      :zero_height => "the font's height is 0"
      :invalid_code_point(code) => "the font has a glyph for {code}, which isn't a character"
      :duplicate_glyph(char) => "the font has two glyphs for '{char}'"
      :wrong_pixel_count(char) => "the pixels of '{char}' don't match its width and height"
    }
  }
}

pub fn Font.new(height: u16, glyphs: [Glyph]) -> Font fails FontError {
  claim succeeds == (height > 0 and are_valid(glyphs, height))
  claim if succeeds {
    result.height == height and every glyph in glyphs { result.has(glyph) }
  }

  claim if succeeds {
    every char: Char {
      result.metrics_of(char) is none or any glyph in glyphs { glyph.char == char }
    }
  }

  if height == 0 { fail :zero_height }

  var font = Font { height }
  for count, glyph in glyphs {
    invariant are_valid(glyphs[..count], height) and font.height == height
    invariant every char: Char {
      font.metrics_of(char) is none or any i in 0..count { glyphs[i].char == char }
    }

    spec before = font
    font.add(glyph)
    prove every i in 0..count { font.has(glyphs[i]) } by { keeps_glyph(before, font, glyphs[i]) }
  }

  font.ascii_chars = ascii_set_where(byte => font.metrics_of(Char(byte)) is not none)
  font
}

// Reads a font file. fonts/README.md gives the format.
pub fn Font.decode(file: [u8]) -> Font fails FontError {
  var input = cursor.new(file.strip_prefix(magic) else fail :not_a_font)
  height = input.le16() catch _ { fail :truncated }
  count = input.le32() catch _ { fail :truncated }

  var glyphs = List<Glyph>()
  for _ in 0..count {
    glyphs.push(read_glyph(edit input, height) catch cursor.Error(_) { fail FontError.truncated })
  }

  if not input.is_at_end() { fail :trailing_bytes }
  Font.new(height, glyphs)
}

internal fn Font.metrics_of(self, char: Char) -> Metrics? {
  if Int(char) < ascii_count { @ascii_metrics[Int(char)] } else { @other_metrics.get(char) }
}

fn read_glyph(edit input: cursor.Cursor, height: u16) -> Glyph {
  code = input.le32()
  char = Char.of(code) else fail FontError.invalid_code_point(code)
  width = input.le16()
  bearing = i16.wrap(input.le16())
  advance = input.le16()
  Glyph { char, width, bearing, advance, pixels: input.bytes(row_size(width) * height) }
}

fn row_size(width: u16) -> Size { (Int(width) + 1) / 2 }

fn Font.add(edit self, glyph: Glyph) fails FontError {
  claim succeeds == ((old self).metrics_of(glyph.char) is none and glyph.has_height(@height))
  claim if succeeds { @has(glyph) and @extends(old self) }
  claim every other: Char {
    other == glyph.char or @metrics_of(other) == (old self).metrics_of(other)
  }

  Glyph { char, width, bearing, advance, pixels } = glyph
  if @metrics_of(char) is not none { fail :duplicate_glyph(char) }
  if pixels.size != row_size(width) * @height { fail :wrong_pixel_count(char) }

  sprite = @add_sprite(width, pixels)
  if sprite is not none {
    @least_bearing = min(@least_bearing, bearing)
    @greatest_bearing = max(@greatest_bearing, bearing)
  }

  metrics = Metrics { width, bearing, advance, sprite }
  if Int(char) < ascii_count {
    @ascii_metrics[Int(char)] = metrics
  } else {
    @other_metrics[char] = metrics
  }
}

// Copies a picture to the atlas, unless it has no ink.
fn Font.add_sprite(edit self, width: u16, pixels: [u8]) -> Sprite? {
  require pixels.size == row_size(width) * @height
  claim (old @atlas).is_prefix_of(@atlas) and @widest_stride >= old @widest_stride
  claim result is none or has_ink(pixels, width, @height)
  claim if result is some(sprite) {
    sprite.fits(@atlas, width) and sprite.stride <= @widest_stride and sprite.rows.bottom <= @height
  }

  claim every p: Point {
    level_of(result, @atlas, p) == picture_level(pixels, width, @height, p)
  }

  if width == 0 { return none }

  stride = u16((row_size(width) + 1).round_up(vector_size))
  inked = inked_rows(width, @height, pixels)
  if inked.is_empty() { return none }

  sprite = Sprite { offset: @atlas.size, stride, rows: inked }
  append_rows(edit @atlas, sprite, width, pixels)
  @widest_stride = max(@widest_stride, sprite.stride)

  sprite
}

fn append_rows(edit atlas: List<u8>, sprite: Sprite, width: u16, pixels: [u8]) {
  require width > 0, sprite.offset == atlas.size, sprite.stride > row_size(width)
  require sprite.rows.top < sprite.rows.bottom, sprite.rows.bottom * row_size(width) <= pixels.size
  claim (old atlas).is_prefix_of(atlas) and atlas.last() == 0
  claim atlas.size == sprite.start_of(sprite.rows.bottom) + 1
  claim every p: Point {
    if sprite.rows.has(p.y) {
      sprite.level(atlas, p) == picture_level(pixels, width, sprite.rows.bottom, p)
    }
  }

  size = row_size(width)
  for y in Int(sprite.rows.top)..sprite.rows.bottom {
    invariant (old atlas).is_prefix_of(atlas) and atlas.size == sprite.start_of(y)
    invariant every p: Point {
      if sprite.rows.top <= p.y < y {
        sprite.level(atlas, p) == picture_level(pixels, width, sprite.rows.bottom, p)
      }
    }

    append_row(edit atlas, width, pixels.chunk(y, size), sprite.stride)
  }

  atlas.push(0)
}

fn append_row(edit atlas: List<u8>, width: u16, row: [u8], stride: u16) {
  require width > 0, row.size == row_size(width), stride > row.size
  claim (old atlas).is_prefix_of(atlas) and atlas.size == old atlas.size + stride
  claim every i in 2 * old atlas.size..2 * atlas.size {
    x = i - 2 * old atlas.size
    packed_level(atlas, i) == if x < width { packed_level(row, x) } else { 0 }
  }

  atlas.extend(row[..row.size - 1])
  atlas.push(last_pixels(width, row))
  atlas.grow_by(stride - row.size, 0)
}

fn inked_rows(width: u16, height: u16, pixels: [u8]) -> Rows {
  require width > 0, pixels.size == row_size(width) * height
  claim result.bottom <= height
  claim result.is_empty() or has_ink(pixels, width, height)
  claim every p: Point {
    result.has(p.y) or picture_level(pixels, width, height, p) == 0
  }

  size = row_size(width)
  var inked = no_rows
  for y in 0..height {
    row = pixels.chunk(y, size)
    if row[..size - 1].any(byte => byte != 0) or last_pixels(width, row) != 0 {
      // One of the two pixels in that byte has ink.
      spec x = 2 * (row[..size - 1].find_where(byte => byte != 0) else (size - 1))
      prove picture_level(pixels, width, height, Point { x, y }) > 0
        or picture_level(pixels, width, height, Point { x: x + 1, y }) > 0
      inked = inked.span(Rows { top: y, bottom: y + 1 })
    }
  }

  inked
}

// Returns a row's last byte. If the width is odd, its low half isn't a pixel, and may hold
// anything.
fn last_pixels(width: u16, row: [u8]) -> u8 {
  require row.size > 0

  row[row.size - 1] & if width % 2 == 1 { 0xf0 } else { 0xff }
}

// Whether each glyph has all of its pixels, and a character of its own.
spec fn are_valid(glyphs: [Glyph], height: u16) -> Bool {
  every j, glyph in glyphs {
    glyph.has_height(height) and every i in 0..j { glyphs[i].char != glyph.char }
  }
}

spec fn Glyph.has_height(self, height: u16) -> Bool { @pixels.size == (@width + 1) / 2 * height }

// Whether the font has just this glyph's measurements and pixels for its character.
internal spec fn Font.has(self, glyph: Glyph) -> Bool {
  metrics = @metrics_of(glyph.char) else return false
  metrics.width == glyph.width
    and metrics.bearing == glyph.bearing
    and metrics.advance == glyph.advance
    and (metrics.sprite is not none) == has_ink(glyph.pixels, glyph.width, @height)
    and every p: Point {
      level_of(metrics.sprite, @atlas, p) == picture_level(glyph.pixels, glyph.width, @height, p)
    }
}

internal spec fn Font.bearing_spread(self) -> Int { @greatest_bearing - @least_bearing }

// Whether the sprite can be read from the atlas.
internal spec fn Font.holds(self, sprite: Sprite) -> Bool {
  sprite.fits(@atlas, 2 * sprite.stride - 1)
    and sprite.stride <= @widest_stride
    and sprite.rows.bottom <= @height
}

// This is metrics_of for the claims on Font, which can't be passed a whole one.
spec fn look_up(ascii: [Metrics?], others: Map<Char, Metrics>, char: Char) -> Metrics? {
  if Int(char) < ascii.size { ascii[Int(char)] } else { others.get(char) }
}

// The level of a glyph's pixel, which is 0 outside its picture.
spec fn picture_level(pixels: [u8], width: u16, height: u16, p: Point) -> Int {
  if 0 <= p.x < width and 0 <= p.y < height {
    packed_level(pixels, 2 * (p.y * ((width + 1) / 2)) + p.x)
  } else {
    0
  }
}

spec fn has_ink(pixels: [u8], width: u16, height: u16) -> Bool {
  any p: Point { picture_level(pixels, width, height, p) > 0 }
}

pub spec fn level_of(sprite: Sprite?, atlas: [u8], p: Point) -> Int {
  if sprite is some(inked) { inked.level(atlas, p) } else { 0 }
}

pub spec fn Sprite.level(self, atlas: [u8], p: Point) -> Int {
  if 0 <= p.x < 2 * @stride and @rows.has(p.y) {
    packed_level(atlas, 2 * @start_of(p.y) + p.x)
  } else {
    0
  }
}

// Where a row is in the atlas.
pub spec fn Sprite.start_of(self, y: Int) -> Int { @offset + (y - @rows.top) * @stride }

// Whether it's in the atlas as whole vectors, with a blank pixel on each side of every row.
pub spec fn Sprite.fits(self, atlas: [u8], width: Int) -> Bool {
  0 < width < 2 * @stride
    and @stride % vector_size == 0
    and @rows.top < @rows.bottom
    and 0 < @offset < atlas.size
    and @start_of(@rows.bottom) < atlas.size
    and atlas[@offset - 1] == 0
    and every p: Point { p.x < width or @level(atlas, p) == 0 }
}

spec fn Sprite.is_same_in(self, a: [u8], b: [u8]) -> Bool {
  every p: Point { @level(b, p) == @level(a, p) }
}

spec fn Font.extends(self, before: Font) -> Bool {
  @height == before.height and before.atlas.is_prefix_of(@atlas) and every char: Char {
    before.metrics_of(char) is none or @metrics_of(char) == before.metrics_of(char)
  }
}

proof fn keeps_sprite(sprite: Sprite, width: Int, before: [u8], after: [u8]) {
  require sprite.fits(before, width), before.is_prefix_of(after)
  claim sprite.is_same_in(before, after) and sprite.fits(after, width)
}

proof fn keeps_glyph(before: Font, after: Font, glyph: Glyph) {
  require before.has(glyph), after.extends(before)
  claim after.has(glyph)

  if before.metrics_of(glyph.char) is some(metrics) and metrics.sprite is some(sprite) {
    keeps_sprite(sprite, metrics.width, before.atlas, after.atlas)
  }
}
