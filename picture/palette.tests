fn Palette.color(self, level: Int) -> Color {
  Color { red: @red[level], green: @green[level], blue: @blue[level], alpha: @alpha[level] }
}

test "a blend runs from the background to the ink" (background: Color, ink: Color) {
  palette = Palette.blend(background, ink)
  expect palette.alpha[0] == background.alpha and palette.color(15) == ink
  expect background.alpha == 0 or palette.color(0) == background
}

test "opaque colors blend evenly" {
  palette =
    Palette.blend(Color { red: 0, green: 150, blue: 7 }, Color { red: 255, green: 0, blue: 9 })
  expect palette.color(5) == Color { red: 85, green: 100, blue: 8 }
}

test "a clear background doesn't tint a letter's edges" (background: Color, ink: Color) {
  palette = Palette.blend(Color { ..background, alpha: 0 }, Color { ..ink, alpha: 255 })
  for level in 0..16 {
    expect palette.color(level) == Color { ..ink, alpha: u8(17 * level) }
  }
}

test "a premultiplied color fades to black with its alpha" {
  ink = Color { red: 255, green: 100, blue: 2 }
  palette = Palette.blend(Color { ..ink, alpha: 0 }, ink).premultiplied()
  expect palette.color(0) == Color { red: 0, green: 0, blue: 0, alpha: 0 }
  expect palette.color(5) == Color { red: 85, green: 33, blue: 1, alpha: 85 }
  expect palette.color(15) == ink
}
