fn Palette.color(self, level: Int) -> Color {
  Color { red: @red[level], green: @green[level], blue: @blue[level], alpha: @alpha[level] }
}

// Whether no whole number is closer to the fraction.
fn is_nearest(value: Int, numerator: Int, denominator: Int) -> Bool {
  2 * (value * denominator - numerator).abs() <= denominator
}

test "a blend runs from the background to the ink" (background: Color, ink: Color) {
  palette = Palette.blend(background, ink)
  expect palette.alpha[0] == background.alpha and palette.color(15) == ink
  expect background.alpha == 0 or palette.color(0) == background
}

test "opaque colors blend evenly" {
  palette =
    Palette.blend(Color { red: 0, green: 150, blue: 7 }, Color { red: 255, green: 0, blue: 9 })
  expect palette.color(5) == Color { red: 85, green: 100, blue: 8 }
}

test "a clear background doesn't tint a letter's edges" (background: Color, ink: Color) {
  palette = Palette.blend(Color { ..background, alpha: 0 }, Color { ..ink, alpha: 255 })
  for level in 0..16 {
    expect palette.color(level) == Color { ..ink, alpha: u8(17 * level) }
  }
}

// Ink covers level / 15 of a pixel, and each part gives light in proportion to its opacity.
test "translucent colors blend by how much of a pixel each covers" (background: Color, ink: Color) {
  palette = Palette.blend(background, ink)
  for level in 0..16 {
    color = palette.color(level)
    (behind, front) = ((15 - level) * background.alpha, level * ink.alpha)
    expect is_nearest(color.alpha, behind + front, 15)
    expect is_nearest(color.red, behind * background.red + front * ink.red, behind + front)
    expect is_nearest(color.green, behind * background.green + front * ink.green, behind + front)
    expect is_nearest(color.blue, behind * background.blue + front * ink.blue, behind + front)
  }
}

test "premultiplying scales each color by its own alpha" (palette: Palette) {
  for level in 0..16 {
    (before, after) = (palette.color(level), palette.premultiplied().color(level))
    expect after.alpha == before.alpha
    expect is_nearest(after.red, before.red * before.alpha, 255)
    expect is_nearest(after.green, before.green * before.alpha, 255)
    expect is_nearest(after.blue, before.blue * before.alpha, 255)
  }
}

test "a premultiplied color fades to black with its alpha" {
  ink = Color { red: 255, green: 100, blue: 2 }
  palette = Palette.blend(Color { ..ink, alpha: 0 }, ink).premultiplied()
  expect palette.color(0) == Color { red: 0, green: 0, blue: 0, alpha: 0 }
  expect palette.color(5) == Color { red: 85, green: 33, blue: 1, alpha: 85 }
  expect palette.color(15) == ink
}
