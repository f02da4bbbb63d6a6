// A font of four bits a pixel, and the file that stores one.

must only panic explicitly

import cursor
import ./rows { Rows, no_rows }

// A sprite's rows are padded to a multiple of this many bytes, so they're read as whole vectors.
pub const vector_size = 16

const magic = "TKF4"
const ascii_count = 128

// One character's picture, which is as tall as its font.
pub data Glyph {
  char: Char,
  width: u16,
  // How far to the right of the pen the picture starts. Glyphs may overlap.
  bearing: i16 = 0,
  // How far the pen then moves.
  advance: u16,
  // The rows from the top, each starting on a new byte. A byte has its left pixel in the high half.
  pixels: List<u8>,
}

// Where a glyph's picture is in the atlas, and how many bytes apart its rows are. The atlas leaves
// out the blank rows above and below the ink.
pub data Sprite { offset: Size, stride: u16, rows: Rows }

// A glyph with no ink, such as a space, has no sprite.
pub data Metrics { width: u16, bearing: i16, advance: u16, sprite: Sprite? }

pub type Font {
  pub readonly height: u16,
  // ASCII is looked up by its code, which is quicker than a Map.
  ascii_metrics: List<Metrics?> = [none; ascii_count],
  other_metrics: Map<Char, Metrics> = Map(),
  internal readonly ascii_chars: AsciiSet = ascii_set(""),
  // Every row of every sprite has a zero byte on each side, which a shift by one pixel draws on.
  internal readonly atlas: List<u8> = [0],
  internal readonly widest_stride: u16 = 0,
  // The bearing of every sprite is between these.
  internal readonly least_bearing: i16 = 0,
  internal readonly greatest_bearing: i16 = 0,
} where ascii_metrics.size == ascii_count
  claim every byte: u8 {
    if @ascii_chars.has(byte) { byte < 128 and @ascii_metrics[byte] is not none }
  }
  claim every char: Char {
    if @metrics_of(char) is some(metrics) { @is_sound(metrics) }
  }

pub type FontError =
  | not_a_font
  | truncated
  | trailing_bytes
  | zero_height
  | invalid_code_point(u32)
  | duplicate_glyph(Char)
  | wrong_pixel_count(Char)

FontError is Shown {
  fn text(self) -> Text {
    match self {
      :not_a_font => "the file doesn't start with {magic}, so it isn't a ticker font"
      :truncated => "the font file is cut short"
      :trailing_bytes => "the font file goes on after its last glyph"
      :zero_height => "the font's height is 0"
      :invalid_code_point(code) => "the font has a glyph for {code}, which isn't a character"
      :duplicate_glyph(char) => "the font has two glyphs for '{char}'"
      :wrong_pixel_count(char) => "the pixels of '{char}' don't match its width and height"
    }
  }
}

pub fn Font.new(height: u16, glyphs: [Glyph]) -> Font fails FontError {
  if height == 0 { fail :zero_height }

  var font = Font { height }
  for glyph in glyphs { font.add(glyph) }
  font.atlas.push(0)  // A vector is loaded together with the byte after it.
  font.ascii_chars = ascii_set_where(byte => font.metrics_of(Char(byte)) is not none)
  font
}

// Reads a font file. README.md gives the format.
pub fn Font.decode(file: [u8]) -> Font fails FontError {
  var input = cursor.new(file.strip_prefix(magic) else fail :not_a_font)
  height = input.le16() catch _ { fail :truncated }
  count = input.le32() catch _ { fail :truncated }

  var glyphs = List<Glyph>()
  for _ in 0..count {
    glyphs.push(read_glyph(edit input, height) catch cursor.Error(_) { fail FontError.truncated })
  }

  if not input.is_at_end() { fail :trailing_bytes }
  Font.new(height, glyphs)
}

internal fn Font.metrics_of(self, char: Char) -> Metrics? {
  if Int(char) < ascii_count { @ascii_metrics[Int(char)] } else { @other_metrics.get(char) }
}

fn read_glyph(edit input: cursor.Cursor, height: u16) -> Glyph {
  code = input.le32()
  char = Char.of(code) else fail FontError.invalid_code_point(code)
  width = input.le16()
  bearing = i16.wrap(input.le16())
  advance = input.le16()
  Glyph { char, width, bearing, advance, pixels: input.bytes(row_size(width) * height) }
}

fn row_size(width: u16) -> Size { (Int(width) + 1) / 2 }

fn Font.add(edit self, glyph: Glyph) fails FontError {
  Glyph { char, width, bearing, advance, pixels } = glyph
  if @metrics_of(char) is not none { fail :duplicate_glyph(char) }
  if pixels.size != row_size(width) * @height { fail :wrong_pixel_count(char) }

  sprite = @add_sprite(width, pixels)
  if sprite is not none {
    @least_bearing = min(@least_bearing, bearing)
    @greatest_bearing = max(@greatest_bearing, bearing)
  }

  metrics = Metrics { width, bearing, advance, sprite }
  if Int(char) < ascii_count {
    @ascii_metrics[Int(char)] = metrics
  } else {
    @other_metrics[char] = metrics
  }
}

// Copies a picture to the atlas, unless it has no ink.
fn Font.add_sprite(edit self, width: u16, pixels: [u8]) -> Sprite? {
  require pixels.size == row_size(width) * @height
  claim if result is some(sprite) {
    width > 0 and sprite.rows.top < sprite.rows.bottom <= @height
  }

  if width == 0 { return none }

  size = row_size(width)
  stride = u16((size + 1).round_up(vector_size))
  inked = inked_rows(width, @height, pixels)
  if inked.is_empty() { return none }

  sprite = Sprite { offset: @atlas.size, stride, rows: inked }
  for row in pixels[inked.top * size..inked.bottom * size].chunks(size) {
    @atlas.extend(row[..size - 1])
    @atlas.push(last_pixels(width, row))
    @atlas.grow_by(stride - size, 0)
  }

  @widest_stride = max(@widest_stride, sprite.stride)
  sprite
}

fn inked_rows(width: u16, height: u16, pixels: [u8]) -> Rows {
  require width > 0, pixels.size == row_size(width) * height
  claim result.bottom <= height

  size = row_size(width)
  var inked = no_rows
  for y in 0..height {
    row = pixels.chunk(y, size)
    if row[..size - 1].any(byte => byte != 0) or last_pixels(width, row) != 0 {
      inked = inked.span(Rows { top: y, bottom: y + 1 })
    }
  }

  inked
}

// Returns a row's last byte. If the width is odd, its low half isn't a pixel, and may hold
// anything.
fn last_pixels(width: u16, row: [u8]) -> u8 {
  require row.size > 0

  row[row.size - 1] & if width % 2 == 1 { 0xf0 } else { 0xff }
}

internal spec fn Font.is_sound(self, metrics: Metrics) -> Bool {
  sprite = metrics.sprite else return true
  metrics.width > 0
    and @least_bearing <= metrics.bearing <= @greatest_bearing
    and sprite.rows.top < sprite.rows.bottom <= @height
}
