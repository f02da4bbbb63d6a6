// Makes a large font from the sample one, so that the repository needn't hold two.

import cursor
import ticker { Font, Glyph }

// Reads a font file, and makes each of its pixels two wide and two tall.
pub fn doubled_font(file: [u8]) -> Font {
  var input = cursor.new(file["TKF4".size..])
  height = input.le16()
  count = input.le32()
  Font(2 * height, List.filled_by(count, _ => doubled_glyph(edit input, height)))
}

fn doubled_glyph(edit input: cursor.Cursor, height: u16) -> Glyph {
  char = Char.of(input.le32()) else panic("the sample font is valid")
  width = input.le16()
  bearing = i16.wrap(input.le16())
  advance = input.le16()

  var pixels = List<u8>()
  for _ in 0..height {
    row = input.bytes(Int(width).ceil_div(2))
    for _ in 0..2 {
      for x in 0..Int(width) {
        level = if x % 2 == 0 { row[x / 2] >> 4 } else { row[x / 2] & 15 }
        pixels.push(level * 0x11)
      }
    }
  }

  Glyph { char, width: 2 * width, bearing: 2 * bearing, advance: 2 * advance, pixels }
}
