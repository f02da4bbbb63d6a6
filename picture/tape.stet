// The lettering that's coming on screen, still packed at four bits a pixel.
//
// The screen's last few columns are a window that moves to the right along the tape. Each letter is
// stamped once, just before its left edge comes into the window, so a frame's work doesn't depend
// on a headline's length.

import ./font { Font, Sprite, vector_size }
import ./pixels { Point, packed_level, rows_are_apart }

// How many pixels the window can move before the tape has to be wound back.
const travel = 512

pub type Tape {
  // The window's width.
  pub readonly width: u16,
  pub readonly height: u16,
  // A row has room for the window's travel, and for a letter or a load that hangs over its end.
  internal readonly stride: u32,
  internal readonly pixels: List<u8>,
  // The pixel of each row that's at the window's left edge.
  pub readonly origin: u16 = 0,
}
  claim @pixels.size == @stride * @height and @origin <= travel
  claim @stride > (travel + @width) / 2 + vector_size

pub fn Tape.new(font: Font, width: u16) -> Tape {
  claim result.width == width and result.suits(font)
  claim every p: Point { result.level(p) == 0 }

  // A pen may stamp a letter this far to the right of the window.
  lead = Int(font.greatest_bearing) - font.least_bearing
  stride = u32((travel + Int(width) + lead) / 2) + font.widest_stride + vector_size + 1
  Tape { width, height: font.height, stride, pixels: List.filled(Int(stride) * font.height, u8(0)) }
}

pub fn Tape.row(self, y: Size) -> [u8] {
  require y < @height
  claim result.size == @stride
  claim every p: Point {
    if p.y == y and p.x >= 0 { packed_level(result, @origin + p.x) == @level(p) }
  }

  @pixels[y * @stride..(y + 1) * @stride]
}

// Moves everything in the window to the left.
pub fn Tape.scroll(edit self, distance: u16) {
  require distance <= @width
  claim every p: Point {
    if p.x >= 0 { @level(p) == (old self).level(p.right_by(distance)) }
  }

  origin = Int(@origin) + distance
  if origin <= travel {
    @origin = u16(origin)
  } else {
    @discard(origin / 2)
    @origin = u16(origin % 2)
  }
}

// Drops `count` bytes from the start of each row, which leaves as many blank ones at its end.
fn Tape.discard(edit self, count: Size) {
  proved require count <= @stride
  claim every p: Point {
    if p.x >= 0 {
      level_in(@pixels, @stride, @height, p)
        == level_in(old @pixels, @stride, @height, p.right_by(2 * count))
    }
  }

  kept = @stride - count
  for y in 0..Int(@height) {
    invariant every p: Point {
      if p.x >= 0 and p.y < y {
        level_in(@pixels, @stride, @height, p)
          == level_in(old @pixels, @stride, @height, p.right_by(2 * count))
      }
    }

    edit row = @pixels[y * @stride..(y + 1) * @stride]
    row.copy_items(count, 0, kept)
    row[kept..].fill(0)
  }
}

// Joins a letter to the tape, with its left edge in column x of the window.
pub simd fn Tape.stamp(edit self, font: Font, sprite: Sprite, x: Size) {
  proved require @suits(font) and font.holds(sprite) and x < @width + font.bearing_spread()
  claim every p: Point {
    @level(p) == max((old self).level(p), sprite.level(font.atlas, p.right_by(-x)))
  }

  column = @origin + x

  // In an odd column, each byte is read from one pixel earlier, starting in the atlas's padding.
  first_pixel = 2 * sprite.offset - column % 2
  for at in 0..Int(sprite.stride) by vector_size {
    spec left = 2 * at - column % 2

    invariant at % vector_size == 0 and 0 <= at <= sprite.stride
    invariant @pixels.size == old @pixels.size and @has_part(old self, font, sprite, x, left, 0)

    var from = first_pixel + 2 * at, to = sprite.rows.top * Int(@stride) + column / 2 + at
    for _y in Int(sprite.rows.top)..sprite.rows.bottom {
      invariant from == 2 * sprite.start_of(_y) + left and to == _y * @stride + column / 2 + at
      invariant @has_part(old self, font, sprite, x, left, _y)

      spec before = @pixels
      proof rows_are_apart(_y, @height, @stride)  // So this row ends inside the tape.
      letter = load_pixels(font.atlas, from)
      join(edit @pixels, to, letter)
      proof joins_in_one_row(before, @pixels, @stride, @height, _y, column / 2 + at, letter)
      proof reads_one_row(font, sprite, _y, left, letter)
      from += 2 * Int(sprite.stride)
      to += @stride
    }
  }
}

// Returns 32 packed pixels. If the first is in the low half of a byte, they're all shifted by one.
pub inline fn load_pixels(packed: [u8], first_pixel: Size) -> [u8; vector_size] {
  proved require first_pixel / 2 + vector_size < packed.size
  claim is_copy_of(result, packed, first_pixel)

  at = first_pixel / 2
  source = packed[at..at + vector_size + 1]
  var bytes = [u8(0); vector_size]
  if first_pixel % 2 == 0 {
    for k in 0..vector_size { bytes[k] = source[k] }
  } else {
    for k in 0..vector_size { bytes[k] = (source[k] <<% 4) | (source[k + 1] >> 4) }
  }

  bytes
}

// Where letters overlap, each pixel keeps the higher of their levels.
inline fn join(edit packed: [u8], at: Size, letter: [u8; vector_size]) {
  proved require at + vector_size <= packed.size
  claim is_joined(old packed, packed, at, letter)

  edit target = packed[at..at + vector_size]
  var joined = [u8(0); vector_size]
  for k in 0..vector_size { joined[k] = higher_levels(target[k], letter[k]) }
  for k in 0..vector_size { target[k] = joined[k] }
}

inline fn higher_levels(a: u8, b: u8) -> u8 {
  claim result / 16 == max(a / 16, b / 16) and result % 16 == max(a % 16, b % 16)

  max(a & 0xf0, b & 0xf0) | max(a & 0x0f, b & 0x0f)
}

// The level in a column of the window, or to either side of it. It's 0 beyond the tape's ends.
pub spec fn Tape.level(self, p: Point) -> Int {
  level_in(@pixels, @stride, @height, p.right_by(@origin))
}

// Whether it has room for any letter that a pen may stamp.
pub spec fn Tape.suits(self, font: Font) -> Bool {
  @height == font.height
    and @stride >= (travel + @width + font.bearing_spread()) / 2 + font.widest_stride
}

// Whether a letter at `x` has been joined as far as its column `left`, and for one vector more
// above the row `y`.
spec fn Tape.has_part(
  self,
  before: Tape,
  font: Font,
  sprite: Sprite,
  x: Int,
  left: Int,
  y: Int,
) -> Bool {
  every p: Point {
    end = if 0 <= p.y < y { left + 2 * vector_size } else { left }
    letter = if p.x - x < end { sprite.level(font.atlas, p.right_by(-x)) } else { 0 }
    @level(p) == max(before.level(p), letter)
  }
}

spec fn level_in(pixels: [u8], stride: Int, height: Int, p: Point) -> Int {
  if 0 <= p.x < 2 * stride and 0 <= p.y < height {
    packed_level(pixels, 2 * (p.y * stride) + p.x)
  } else {
    0
  }
}

pub spec fn is_copy_of(vector: [u8], packed: [u8], first_pixel: Int) -> Bool {
  every k in 0..2 * vector_size {
    packed_level(vector, k) == packed_level(packed, first_pixel + k)
  }
}

spec fn is_joined(before: [u8], after: [u8], at: Int, letter: [u8]) -> Bool {
  after.size == before.size and every pixel in 0..2 * after.size {
    packed_level(after, pixel)
      == max(packed_level(before, pixel), packed_level(letter, pixel - 2 * at))
  }
}

proof fn joins_in_one_row(
  before: [u8],
  after: [u8],
  stride: Int,
  height: Int,
  y: Int,
  at: Int,
  letter: [u8],
) {
  require before.size == stride * height, 0 <= y < height, 0 <= at, at + vector_size <= stride
  require letter.size == vector_size, is_joined(before, after, y * stride + at, letter)
  claim every p: Point {
    level_in(after, stride, height, p) == max(
      level_in(before, stride, height, p),
      if p.y == y { packed_level(letter, p.x - 2 * at) } else { 0 },
    )
  }
}

proof fn reads_one_row(font: Font, sprite: Sprite, y: Int, left: Int, letter: [u8]) {
  require font.holds(sprite), sprite.rows.has(y), -1 <= left <= 2 * (sprite.stride - vector_size)
  require is_copy_of(letter, font.atlas, 2 * sprite.start_of(y) + left)
  claim every p: Point {
    if p.y == y and left <= p.x < left + 2 * vector_size {
      sprite.level(font.atlas, p) == packed_level(letter, p.x - left)
    }
  }

  prove sprite.level(font.atlas, Point { x: 2 * sprite.stride - 1, y: y - 1 }) == 0
}
