// Expands packed lettering into a color picture and a transparency picture.

import ./font { vector_size }
import ./palette { Color, Palette }
import ./rows { Rows }
import ./tape { Tape, load_pixels }

const block_width = 32

// A ticker seldom moves further than this in a frame.
const narrow_width = 8

pub data ColorPicture { red: List<u8>, green: List<u8>, blue: List<u8> }

// Each plane has a byte for each pixel, at y * width + x. Alpha is 0 for clear and 255 for opaque.
pub type Strip {
  pub readonly width: Size,
  pub readonly height: Size,
  pub readonly color: ColorPicture,
  pub readonly alpha: List<u8>,
}

pub data ColorSlices { red: [u8], green: [u8], blue: [u8] }

// A borrowed frame, which is laid out as a Strip is.
pub data Pictures { width: Size, height: Size, color: ColorSlices, alpha: [u8] }

// Each plane gets `spare` more bytes after its last row.
pub fn blank_strip(width: u16, height: u16, spare: Size = 0) -> Strip {
  plane = List.filled(Int(width) * height + spare, u8(0))
  Strip {
    width,
    height,
    color: ColorPicture { red: plane, green: plane, blue: plane },
    alpha: plane,
  }
}

// Returns the frame that starts at the byte `origin` of each plane.
pub fn pictures_at(strip: Strip, origin: Size) -> Pictures {
  end = origin + strip.width * strip.height
  color = ColorSlices {
    red: strip.color.red[origin..end],
    green: strip.color.green[origin..end],
    blue: strip.color.blue[origin..end],
  }

  Pictures { width: strip.width, height: strip.height, color, alpha: strip.alpha[origin..end] }
}

// Fills each plane from the byte `start` to its end.
pub fn fill(edit strip: Strip, start: Size, color: Color) {
  strip.color.red[start..].fill(color.red)
  strip.color.green[start..].fill(color.green)
  strip.color.blue[start..].fill(color.blue)
  strip.alpha[start..].fill(color.alpha)
}

// Moves some rows of both pictures to the left. They move as one run of bytes, so each row ends
// with the start of the next, until that's painted over.
pub fn shift(edit strip: Strip, rows: Rows, distance: Size) {
  require not rows.is_empty()

  start = rows.top * strip.width
  move_bytes(edit strip, start + distance, start, rows.bottom * strip.width - start - distance)
}

pub fn move_bytes(edit strip: Strip, from: Size, to: Size, count: Size) {
  strip.color.red.copy_items(from, to, count)
  strip.color.green.copy_items(from, to, count)
  strip.color.blue.copy_items(from, to, count)
  strip.alpha.copy_items(from, to, count)
}

// Returns how many columns to paint in each frame. Only `speed` of them are new, but it's quicker
// to paint a whole block.
pub fn edge_width(width: u16, speed: u16) -> u16 {
  min(if speed <= narrow_width { narrow_width } else { max(speed, block_width) }, width)
}

// Paints the columns start..end of the tape's window, which lies along the right edge of the frame
// that starts at the byte `origin`.
pub fn paint(
  edit strip: Strip,
  origin: Size,
  tape: Tape,
  rows: Rows,
  start: Size,
  end: Size,
  palette: Palette,
) {
  require start <= end <= tape.width <= strip.width

  corner = origin + strip.width - tape.width + start
  if end - start == narrow_width {
    paint_narrow(edit strip, corner, tape, tape.origin + start, rows, palette)
  } else if start < end {
    paint_any(edit strip, corner, tape, tape.origin + start, rows, end - start, palette)
  }
}

// This is all that most frames paint.
simd fn paint_narrow(
  edit strip: Strip,
  corner: Size,
  tape: Tape,
  first_pixel: Size,
  rows: Rows,
  palette: Palette,
) {
  // Which byte of the tape each pixel is in, and which half of it. Only some of these lanes are
  // stored, but a shuffle needs a whole vector.
  var byte_of = [u8(0); vector_size], half_of = [u8(0); vector_size]
  for k in 0..vector_size {
    pixel = u8(k) + u8(first_pixel % 2)
    (byte_of[k], half_of[k]) = (pixel / 2, pixel % 2)
  }

  // With one size, the four planes share a guard.
  size = strip.alpha.size
  edit red = strip.color.red[..size]
  edit green = strip.color.green[..size]
  edit blue = strip.color.blue[..size]
  edit alpha = strip.alpha[..size]

  var from = rows.top * Int(tape.stride) + first_pixel / 2, to = corner + rows.top * strip.width
  for _ in Int(rows.top)..rows.bottom {
    bytes: [u8; vector_size] = copy tape.pixels[from..from + vector_size]
    var levels = [u8(0); vector_size]
    for k in 0..vector_size {
      byte = bytes[byte_of[k] & 15]
      levels[k] = if half_of[k] == 0 { byte >> 4 } else { byte & 15 }
    }

    red[to..to + narrow_width].copy_from(look_up(palette.red, levels)[..narrow_width])
    green[to..to + narrow_width].copy_from(look_up(palette.green, levels)[..narrow_width])
    blue[to..to + narrow_width].copy_from(look_up(palette.blue, levels)[..narrow_width])
    alpha[to..to + narrow_width].copy_from(look_up(palette.alpha, levels)[..narrow_width])
    from += tape.stride
    to += strip.width
  }
}

simd fn paint_any(
  edit strip: Strip,
  corner: Size,
  tape: Tape,
  first_pixel: Size,
  rows: Rows,
  width: Size,
  palette: Palette,
) {
  for y in Int(rows.top)..rows.bottom {
    from = corner + y * strip.width
    to = from + width
    expand_row(
      tape.row(y),
      first_pixel,
      palette,
      edit strip.color.red[from..to],
      edit strip.color.green[from..to],
      edit strip.color.blue[from..to],
      edit strip.alpha[from..to],
    )
  }
}

inline fn expand_row(
  packed: [u8],
  first_pixel: Size,
  palette: Palette,
  edit red: [u8],
  edit green: [u8],
  edit blue: [u8],
  edit alpha: [u8],
) {
  require red.size == alpha.size, green.size == alpha.size, blue.size == alpha.size

  width = alpha.size
  if width < block_width {
    levels = load_levels(packed, first_pixel)
    red.copy_from(look_up(palette.red, levels)[..width])
    green.copy_from(look_up(palette.green, levels)[..width])
    blue.copy_from(look_up(palette.blue, levels)[..width])
    alpha.copy_from(look_up(palette.alpha, levels)[..width])
    return
  }

  for block in 0..width by block_width {
    // The last block overlaps the one before it, so that it ends where the row does.
    x = min(block, width - block_width)
    levels = load_levels(packed, first_pixel + x)
    store(edit red, x, look_up(palette.red, levels))
    store(edit green, x, look_up(palette.green, levels))
    store(edit blue, x, look_up(palette.blue, levels))
    store(edit alpha, x, look_up(palette.alpha, levels))
  }
}

// Unpacks a block of pixels to a byte each.
inline fn load_levels(packed: [u8], first_pixel: Size) -> [u8; block_width] {
  bytes = load_pixels(packed, first_pixel)
  var levels = [u8(0); block_width]
  for k in 0..block_width {
    levels[k] = if k % 2 == 0 { bytes[k / 2] >> 4 } else { bytes[k / 2] & 15 }
  }

  levels
}

// This compiles to one shuffle. The mask only tells the compiler that a level is below 16.
inline fn look_up<n>(values: [u8; 16], levels: [u8; n]) -> [u8; n] {
  var pixels = [u8(0); n]
  for k in 0..n { pixels[k] = values[levels[k] & 15] }
  pixels
}

inline fn store(edit row: [u8], x: Size, pixels: [u8; block_width]) {
  require x + block_width <= row.size

  for k in 0..block_width { row[x + k] = pixels[k] }
}
