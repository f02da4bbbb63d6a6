// Expands packed lettering into a color picture and a transparency picture.

import ./font { vector_size }
import ./palette { Color, Palette, color_of }
import ./pixels { Point, packed_level, rows_are_apart }
import ./rows { Rows }
import ./tape { Tape, load_pixels }

const block_width = 32

// A ticker seldom moves further than this in a frame.
const narrow_width = 8

pub data ColorPicture { red: List<u8>, green: List<u8>, blue: List<u8> }

// Each plane has a byte for each pixel, at y * width + x. Alpha is 0 for clear and 255 for opaque.
pub type Strip {
  pub readonly width: Size,
  pub readonly height: Size,
  pub readonly color: ColorPicture,
  pub readonly alpha: List<u8>,
}
  claim @color.red.size == @alpha.size
    and @color.green.size == @alpha.size
    and @color.blue.size == @alpha.size
  claim @width <= u16.max_value() and @height <= u16.max_value()

pub data ColorSlices { red: [u8], green: [u8], blue: [u8] }

// A borrowed frame, which is laid out as a Strip is.
pub data Pictures { width: Size, height: Size, color: ColorSlices, alpha: [u8] }

// Each plane gets `spare` more bytes after its last row.
pub fn blank_strip(width: u16, height: u16, spare: Size = 0) -> Strip {
  require spare <= u32.max_value()
  claim result.width == width
    and result.height == height
    and result.alpha.size == width * height + spare

  plane = List.filled(Int(width) * height + spare, u8(0))
  Strip {
    width,
    height,
    color: ColorPicture { red: plane, green: plane, blue: plane },
    alpha: plane,
  }
}

// Returns the frame that starts at the byte `origin` of each plane.
pub fn pictures_at(strip: Strip, origin: Size) -> Pictures {
  proved require has_frame(strip, origin)
  claim result.width == strip.width and result.height == strip.height and is_whole(result)
  claim every p: Point {
    if is_on(strip, p) { pixel_in(result, p) == pixel_of(strip, origin, p) }
  }

  end = origin + strip.width * strip.height
  color = ColorSlices {
    red: strip.color.red[origin..end],
    green: strip.color.green[origin..end],
    blue: strip.color.blue[origin..end],
  }

  Pictures { width: strip.width, height: strip.height, color, alpha: strip.alpha[origin..end] }
}

// Fills each plane from the byte `start` to its end.
pub fn fill(edit strip: Strip, start: Size, color: Color) {
  require start <= strip.alpha.size
  claim strip.alpha.size == old strip.alpha.size
  claim every i in 0..strip.alpha.size {
    color_at(strip, i) == if i >= start { color } else { color_at(old strip, i) }
  }

  strip.color.red[start..].fill(color.red)
  strip.color.green[start..].fill(color.green)
  strip.color.blue[start..].fill(color.blue)
  strip.alpha[start..].fill(color.alpha)
}

// Moves some rows of both pictures to the left. They move as one run of bytes, so each row ends
// with the start of the next, until that's painted over.
pub fn shift(edit strip: Strip, rows: Rows, distance: Size) {
  require not rows.is_empty()
  proved require has_frame(strip, 0) and rows.bottom <= strip.height and distance <= strip.width
  claim strip.alpha.size == old strip.alpha.size
  claim every p: Point {
    if is_on(strip, p) {
      if not rows.has(p.y) {
        pixel_of(strip, 0, p) == pixel_of(old strip, 0, p)
      } else if p.x < strip.width - distance {
        pixel_of(strip, 0, p) == pixel_of(old strip, 0, p.right_by(distance))
      }
    }
  }

  start = rows.top * strip.width
  move_bytes(edit strip, start + distance, start, rows.bottom * strip.width - start - distance)
}

pub fn move_bytes(edit strip: Strip, from: Size, to: Size, count: Size) {
  require from + count <= strip.alpha.size, to + count <= strip.alpha.size
  claim strip.alpha.size == old strip.alpha.size
  claim every i in 0..strip.alpha.size {
    color_at(strip, i) == color_at(old strip, if to <= i < to + count { i - to + from } else { i })
  }

  strip.color.red.copy_items(from, to, count)
  strip.color.green.copy_items(from, to, count)
  strip.color.blue.copy_items(from, to, count)
  strip.alpha.copy_items(from, to, count)
}

// Returns how many columns to paint in each frame. Only `speed` of them are new, but it's quicker
// to paint a whole block.
pub fn edge_width(width: u16, speed: u16) -> u16 {
  claim if speed <= width { speed <= result <= width }

  min(if speed <= narrow_width { narrow_width } else { max(speed, block_width) }, width)
}

// Paints the columns start..end of the tape's window, which lies along the right edge of the frame
// that starts at the byte `origin`.
pub fn paint(
  edit strip: Strip,
  origin: Size,
  tape: Tape,
  rows: Rows,
  start: Size,
  end: Size,
  palette: Palette,
) {
  require start <= end <= tape.width <= strip.width
  proved require can_paint(strip, origin, tape, rows)
  claim is_painted(old strip, strip, origin, tape, rows, start, end, palette)

  if end - start == narrow_width {
    paint_narrow(edit strip, origin, tape, rows, start, palette)
  } else if start < end {
    paint_any(edit strip, origin, tape, rows, start, end, palette)
  }
}

// This is all that most frames paint.
simd fn paint_narrow(
  edit strip: Strip,
  origin: Size,
  tape: Tape,
  rows: Rows,
  start: Size,
  palette: Palette,
) {
  proved require can_paint(strip, origin, tape, rows) and start + narrow_width <= tape.width
  claim is_painted(old strip, strip, origin, tape, rows, start, start + narrow_width, palette)

  corner = origin + strip.width - tape.width + start
  first_pixel = tape.origin + start

  // Which byte of the tape each pixel is in, and which half of it. Only some of these lanes are
  // stored, but a shuffle needs a whole vector.
  var byte_of = [u8(0); vector_size], half_of = [u8(0); vector_size]
  for k in 0..vector_size {
    pixel = u8(k) + u8(first_pixel % 2)
    (byte_of[k], half_of[k]) = (pixel / 2, pixel % 2)
  }

  // With one size, the four planes share a guard.
  size = strip.alpha.size
  edit red = strip.color.red[..size]
  edit green = strip.color.green[..size]
  edit blue = strip.color.blue[..size]
  edit alpha = strip.alpha[..size]

  var from = rows.top * Int(tape.stride) + first_pixel / 2, to = corner + rows.top * strip.width
  for _y in Int(rows.top)..rows.bottom {
    invariant from == _y * tape.stride + first_pixel / 2 and to == corner + _y * strip.width
    invariant is_painted(
      old strip,
      strip,
      origin,
      tape,
      Rows { ..rows, bottom: u16(_y) },
      start,
      start + narrow_width,
      palette,
    )

    spec before = strip
    proof rows_are_apart(_y, tape.height, tape.stride)
    bytes: [u8; vector_size] = copy tape.pixels[from..from + vector_size]
    var levels = [u8(0); vector_size]
    for k in 0..vector_size {
      byte = bytes[byte_of[k] & 15]
      levels[k] = if half_of[k] == 0 { byte >> 4 } else { byte & 15 }
    }

    prove every k in 0..narrow_width { levels[k] == tape.level(Point { x: start + k, y: _y }) }
    red[to..to + narrow_width].copy_from(look_up(palette.red, levels)[..narrow_width])
    green[to..to + narrow_width].copy_from(look_up(palette.green, levels)[..narrow_width])
    blue[to..to + narrow_width].copy_from(look_up(palette.blue, levels)[..narrow_width])
    alpha[to..to + narrow_width].copy_from(look_up(palette.alpha, levels)[..narrow_width])
    proof paints_a_row(
      old strip,
      before,
      strip,
      origin,
      tape,
      rows.top,
      u16(_y),
      start,
      start + narrow_width,
      palette,
    )
    from += tape.stride
    to += strip.width
  }
}

simd fn paint_any(
  edit strip: Strip,
  origin: Size,
  tape: Tape,
  rows: Rows,
  start: Size,
  end: Size,
  palette: Palette,
) {
  proved require can_paint(strip, origin, tape, rows) and start < end <= tape.width
  claim is_painted(old strip, strip, origin, tape, rows, start, end, palette)

  corner = origin + strip.width - tape.width + start
  for y in Int(rows.top)..rows.bottom {
    // The rows above this one are done.
    invariant is_painted(
      old strip,
      strip,
      origin,
      tape,
      Rows { ..rows, bottom: u16(y) },
      start,
      end,
      palette,
    )

    spec before = strip
    from = corner + y * strip.width
    to = from + (end - start)
    expand_row(
      tape.row(y),
      tape.origin + start,
      palette,
      edit strip.color.red[from..to],
      edit strip.color.green[from..to],
      edit strip.color.blue[from..to],
      edit strip.alpha[from..to],
    )
    proof paints_a_row(
      old strip,
      before,
      strip,
      origin,
      tape,
      rows.top,
      u16(y),
      start,
      end,
      palette,
    )
  }
}

inline fn expand_row(
  packed: [u8],
  first_pixel: Size,
  palette: Palette,
  edit red: [u8],
  edit green: [u8],
  edit blue: [u8],
  edit alpha: [u8],
) {
  require red.size == alpha.size, green.size == alpha.size, blue.size == alpha.size
  proved require (first_pixel + alpha.size) / 2 + vector_size < packed.size
  claim is_expanded(red, alpha.size, packed, first_pixel, palette.red)
  claim is_expanded(green, alpha.size, packed, first_pixel, palette.green)
  claim is_expanded(blue, alpha.size, packed, first_pixel, palette.blue)
  claim is_expanded(alpha, alpha.size, packed, first_pixel, palette.alpha)

  width = alpha.size
  if width < block_width {
    levels = load_levels(packed, first_pixel)
    red.copy_from(look_up(palette.red, levels)[..width])
    green.copy_from(look_up(palette.green, levels)[..width])
    blue.copy_from(look_up(palette.blue, levels)[..width])
    alpha.copy_from(look_up(palette.alpha, levels)[..width])
    return
  }

  for block in 0..width by block_width {
    // The last block overlaps the one before it, so that it ends where the row does.
    x = min(block, width - block_width)
    levels = load_levels(packed, first_pixel + x)
    store(edit red, x, look_up(palette.red, levels))
    store(edit green, x, look_up(palette.green, levels))
    store(edit blue, x, look_up(palette.blue, levels))
    store(edit alpha, x, look_up(palette.alpha, levels))
  }
}

// Unpacks a block of pixels to a byte each.
inline fn load_levels(packed: [u8], first_pixel: Size) -> [u8; block_width] {
  proved require first_pixel / 2 + vector_size < packed.size
  claim every k in 0..block_width { result[k] == packed_level(packed, first_pixel + k) }

  bytes = load_pixels(packed, first_pixel)
  var levels = [u8(0); block_width]
  for k in 0..block_width {
    levels[k] = if k % 2 == 0 { bytes[k / 2] >> 4 } else { bytes[k / 2] & 15 }
  }

  levels
}

// This compiles to one shuffle. The mask only tells the compiler that a level is below 16.
inline fn look_up<n>(values: [u8; 16], levels: [u8; n]) -> [u8; n] {
  claim every k in 0..n {
    if levels[k] < 16 { result[k] == values[levels[k]] }
  }

  var pixels = [u8(0); n]
  for k in 0..n { pixels[k] = values[levels[k] & 15] }
  pixels
}

inline fn store(edit row: [u8], x: Size, pixels: [u8; block_width]) {
  require x + block_width <= row.size
  claim every i in 0..row.size {
    row[i] == if x <= i < x + block_width { pixels[i - x] } else { (old row)[i] }
  }

  for k in 0..block_width { row[x + k] = pixels[k] }
}

// Whether a whole frame starts at the byte `origin`.
pub spec fn has_frame(strip: Strip, origin: Int) -> Bool {
  origin + strip.width * strip.height <= strip.alpha.size
}

pub spec fn is_on(strip: Strip, p: Point) -> Bool {
  0 <= p.x < strip.width and 0 <= p.y < strip.height
}

// A pixel of the frame that starts at the byte `origin`.
pub spec fn pixel_of(strip: Strip, origin: Int, p: Point) -> Color? {
  color_at(strip, origin + p.y * strip.width + p.x)
}

pub spec fn color_at(strip: Strip, at: Int) -> Color? {
  color_in(strip.color.red, strip.color.green, strip.color.blue, strip.alpha, at)
}

pub spec fn pixel_in(pictures: Pictures, p: Point) -> Color? {
  color = pictures.color
  color_in(color.red, color.green, color.blue, pictures.alpha, p.y * pictures.width + p.x)
}

// Whether each plane has a byte for each pixel.
pub spec fn is_whole(pictures: Pictures) -> Bool {
  (color, size) = (pictures.color, pictures.width * pictures.height)
  color.red.size == size
    and color.green.size == size
    and color.blue.size == size
    and pictures.alpha.size == size
}

spec fn color_in(red: [u8], green: [u8], blue: [u8], alpha: [u8], at: Int) -> Color? {
  if not (0 <= at < red.size and at < green.size and at < blue.size and at < alpha.size) {
    return none
  }

  Color { red: red[at], green: green[at], blue: blue[at], alpha: alpha[at] }
}

pub spec fn is_blank_outside(strip: Strip, origin: Int, rows: Rows, background: Color) -> Bool {
  every p: Point {
    if is_on(strip, p) and not rows.has(p.y) { pixel_of(strip, origin, p) == background }
  }
}

// Whether these rows have moved left, but for their right edges, and the others are background.
pub spec fn is_shifted(
  before: Strip,
  was_at: Int,
  after: Strip,
  origin: Int,
  rows: Rows,
  distance: Int,
  background: Color,
) -> Bool {
  is_blank_outside(after, origin, rows, background) and every p: Point {
    if is_on(after, p) and rows.has(p.y) and p.x < after.width - distance {
      pixel_of(after, origin, p) == pixel_of(before, was_at, p.right_by(distance))
    }
  }
}

pub spec fn can_paint(strip: Strip, origin: Int, tape: Tape, rows: Rows) -> Bool {
  has_frame(strip, origin)
    and tape.width <= strip.width
    and rows.top < rows.bottom <= tape.height
    and tape.height == strip.height
}

// Whether these rows and columns of the tape's window have been painted, and nothing else has.
pub spec fn is_painted(
  before: Strip,
  after: Strip,
  origin: Int,
  tape: Tape,
  rows: Rows,
  start: Int,
  end: Int,
  palette: Palette,
) -> Bool {
  edge = before.width - tape.width
  is_same_size(before, after) and every p: Point {
    if 0 <= p.x < before.width {
      pixel_of(after, origin, p)
        == if rows.has(p.y) and start <= p.x - edge < end {
          some(color_of(palette, tape.level(p.right_by(-edge))))
        } else {
          pixel_of(before, origin, p)
        }
    }
  }
}

pub spec fn is_same_size(a: Strip, b: Strip) -> Bool {
  a.width == b.width and a.height == b.height and a.alpha.size == b.alpha.size
}

// Whether the first `count` bytes of a row are what the packed pixels look up.
spec fn is_expanded(
  row: [u8],
  count: Int,
  packed: [u8],
  first_pixel: Int,
  values: [u8; 16],
) -> Bool {
  every x in 0..min(count, row.size) { row[x] == values[packed_level(packed, first_pixel + x)] }
}

proof fn paints_a_row(
  first: Strip,
  before: Strip,
  after: Strip,
  origin: Int,
  tape: Tape,
  top: u16,
  y: u16,
  start: Int,
  end: Int,
  palette: Palette,
) {
  spec from = origin + y * first.width + first.width - tape.width + start

  require 0 <= start <= end <= tape.width <= first.width, top <= y < u16.max_value()
  require is_painted(first, before, origin, tape, Rows { top, bottom: y }, start, end, palette)
  require is_same_size(before, after), 0 <= from, from + end - start <= after.alpha.size
  require every i in 0..after.alpha.size {
    color_at(after, i)
      == if from <= i < from + end - start {
        some(color_of(palette, tape.level(Point { x: start + i - from, y })))
      } else {
        color_at(before, i)
      }
  }

  claim is_painted(first, after, origin, tape, Rows { top, bottom: y + 1 }, start, end, palette)
}
