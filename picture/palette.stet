// Says what color and transparency each of a font's 16 levels has.

must only panic explicitly

// Alpha is 0 for clear and 255 for opaque.
pub data Color { red: u8, green: u8, blue: u8, alpha: u8 = 255 }

// A table for each plane, indexed by a pixel's level. Level 0 is the background, and 15 is full
// ink.
pub data Palette { red: [u8; 16], green: [u8; 16], blue: [u8; 16], alpha: [u8; 16] }

// Makes a palette for a smoothed font, whose levels say how much of a pixel the ink covers.
pub fn Palette.blend(background: Color, ink: Color) -> Palette {
  var palette = Palette { red: [0; 16], green: [0; 16], blue: [0; 16], alpha: [0; 16] }
  for level in 0..16 {
    color = cover(background, ink, level)
    palette.red[level] = color.red
    palette.green[level] = color.green
    palette.blue[level] = color.blue
    palette.alpha[level] = color.alpha
  }

  palette
}

// Multiplies each color by its alpha, for a mixer that expects a shaped fill.
pub fn Palette.premultiplied(self) -> Palette {
  Palette {
    red: multiply(@red, @alpha),
    green: multiply(@green, @alpha),
    blue: multiply(@blue, @alpha),
    alpha: @alpha,
  }
}

pub fn background_of(palette: Palette) -> Color {
  claim result == color_of(palette, 0)

  Color {
    red: palette.red[0],
    green: palette.green[0],
    blue: palette.blue[0],
    alpha: palette.alpha[0],
  }
}

// Each color counts in proportion to its opacity, so a clear background leaves no fringe.
fn cover(background: Color, ink: Color, level: Int) -> Color {
  require 0 <= level <= 15

  behind = u16((15 - level) * background.alpha)
  front = u16(level * ink.alpha)
  if behind == 0 and front == 0 { return Color { ..ink, alpha: 0 } }

  Color {
    red: weighted_mean(background.red, behind, ink.red, front),
    green: weighted_mean(background.green, behind, ink.green, front),
    blue: weighted_mean(background.blue, behind, ink.blue, front),
    alpha: weighted_mean(background.alpha, u16(15 - level), ink.alpha, u16(level)),
  }
}

fn multiply(values: [u8; 16], alphas: [u8; 16]) -> [u8; 16] {
  var products = [u8(0); 16]
  for level, alpha in alphas {
    products[level] = weighted_mean(0, 255 - alpha, values[level], alpha)
  }

  products
}

fn weighted_mean(a: u8, a_weight: u16, b: u8, b_weight: u16) -> u8 {
  require a_weight > 0 or b_weight > 0

  total = Int(a_weight) + b_weight
  u8((Int(a) * a_weight + Int(b) * b_weight + total / 2) / total)
}

// The color of a level. Levels run from 0 to 15.
pub spec fn color_of(palette: Palette, level: Int) -> Color {
  at = level.floor_mod(16)
  Color {
    red: palette.red[at],
    green: palette.green[at],
    blue: palette.blue[at],
    alpha: palette.alpha[at],
  }
}
