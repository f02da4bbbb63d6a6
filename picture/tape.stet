// The lettering that's coming on screen, still packed at four bits a pixel.
//
// The screen's last few columns are a window that moves to the right along the tape. Each letter is
// stamped once, just before its left edge comes into the window, so a frame's work doesn't depend
// on a headline's length.

import ./font { Font, Sprite, vector_size }

// How many pixels the window can move before the tape has to be wound back.
const travel = 512

pub type Tape {
  // The window's width.
  pub readonly width: u16,
  height: u16,
  // A row has room for the window's travel, and for a letter or a load that hangs over its end.
  internal stride: u32,
  internal pixels: List<u8>,
  // The pixel of each row that's at the window's left edge.
  pub readonly origin: u16 = 0,
}

pub fn Tape.new(font: Font, width: u16) -> Tape {
  // A pen may stamp a letter this far to the right of the window.
  lead = Int(font.greatest_bearing) - font.least_bearing
  stride = u32((travel + Int(width) + lead) / 2) + font.widest_stride + vector_size + 1
  Tape { width, height: font.height, stride, pixels: List.filled(Int(stride) * font.height, u8(0)) }
}

pub fn Tape.row(self, y: Size) -> [u8] { @pixels[y * @stride..(y + 1) * @stride] }

// Moves everything in the window to the left.
pub fn Tape.scroll(edit self, distance: u16) {
  require distance <= @width

  origin = Int(@origin) + distance
  if origin <= travel {
    @origin = u16(origin)
  } else {
    @discard(origin / 2)
    @origin = u16(origin % 2)
  }
}

// Drops `count` bytes from the start of each row, which leaves as many blank ones at its end.
fn Tape.discard(edit self, count: Size) {
  kept = @stride - count
  for y in 0..Int(@height) {
    edit row = @pixels[y * @stride..(y + 1) * @stride]
    row.copy_items(count, 0, kept)
    row[kept..].fill(0)
  }
}

// Joins a letter to the tape, with its left edge in column x of the window.
pub simd fn Tape.stamp(edit self, font: Font, sprite: Sprite, x: Size) {
  column = @origin + x

  // In an odd column, each byte is read from one pixel earlier, starting in the atlas's padding.
  first_pixel = 2 * sprite.offset - column % 2
  for at in 0..Int(sprite.stride) by vector_size {
    var from = first_pixel + 2 * at, to = sprite.rows.top * Int(@stride) + column / 2 + at
    for _ in Int(sprite.rows.top)..sprite.rows.bottom {
      join(edit @pixels, to, load_pixels(font.atlas, from))
      from += 2 * Int(sprite.stride)
      to += @stride
    }
  }
}

// Returns 32 packed pixels. If the first is in the low half of a byte, they're all shifted by one.
pub inline fn load_pixels(packed: [u8], first_pixel: Size) -> [u8; vector_size] {
  at = first_pixel / 2
  source = packed[at..at + vector_size + 1]
  var bytes = [u8(0); vector_size]
  if first_pixel % 2 == 0 {
    for k in 0..vector_size { bytes[k] = source[k] }
  } else {
    for k in 0..vector_size { bytes[k] = (source[k] <<% 4) | (source[k + 1] >> 4) }
  }

  bytes
}

// Where letters overlap, each pixel keeps the higher of their levels.
inline fn join(edit packed: [u8], at: Size, letter: [u8; vector_size]) {
  edit target = packed[at..at + vector_size]
  var joined = [u8(0); vector_size]
  for k in 0..vector_size {
    joined[k] = max(target[k] & 0xf0, letter[k] & 0xf0) | max(target[k] & 0x0f, letter[k] & 0x0f)
  }

  for k in 0..vector_size { target[k] = joined[k] }
}
