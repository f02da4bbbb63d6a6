// Glyphs and palettes in which any misplaced pixel shows.

import random
import ./font { Glyph }
import ./palette { Palette }

pub fn level_at(packed: [u8], pixel: Int) -> u8 {
  if pixel % 2 == 0 { packed[pixel / 2] / 16 } else { packed[pixel / 2] % 16 }
}

pub fn glyph_level(glyph: Glyph, x: Int, y: Int) -> u8 {
  level_at(glyph.pixels, y * Int(glyph.width).round_up(2) + x)
}

// The top left pixel always has ink.
pub fn noisy_glyph(char: Char, width: u16, height: u16) -> Glyph {
  var rng = random.new(Int(char) * 1000 + width)
  var pixels = List.filled_by(Int(width).ceil_div(2) * height, _ => u8(rng.below(256)))
  pixels[0] |= 0x10
  Glyph { char, width, advance: width, pixels }
}

// Gives a glyph some blank rows above and below it.
pub fn padded(glyph: Glyph, above: Size, below: Size) -> Glyph {
  blank_row = List.filled(Int(glyph.width).ceil_div(2), u8(0))
  Glyph { ..glyph, pixels: blank_row.repeat(above) + glyph.pixels + blank_row.repeat(below) }
}

// No two entries are alike, in this palette or in one whose base is 64 or more away.
pub fn telltale_palette(base: u8) -> Palette {
  var palette = Palette { red: [0; 16], green: [0; 16], blue: [0; 16], alpha: [0; 16] }
  for level in 0..16 {
    palette.red[level] = u8(base + level)
    palette.green[level] = u8(base + level + 16)
    palette.blue[level] = u8(base + level + 32)
    palette.alpha[level] = u8(base + level + 48)
  }

  palette
}
