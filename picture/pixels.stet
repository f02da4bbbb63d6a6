// Words for the claims about pixels.

// A column and a row. It may be anywhere, even outside a picture.
pub spec data Point { x: Int, y: Int }

pub spec fn Point.right_by(self, distance: Int) -> Point { Point { x: @x + distance, y: @y } }

// The level of a pixel in bytes that hold two each, with the first in the high half.
pub spec fn packed_level(packed: [u8], pixel: Int) -> Int {
  claim 0 <= result < 16

  if not 0 <= pixel < 2 * packed.size { return 0 }
  if pixel % 2 == 0 { packed[pixel / 2] / 16 } else { packed[pixel / 2] % 16 }
}

// Rows that lie end to end don't overlap.
pub proof fn rows_are_apart(a: Int, b: Int, stride: Int) {
  require stride >= 0
  claim if a < b { a * stride + stride <= b * stride }
  claim if b < a { b * stride + stride <= a * stride }
}
