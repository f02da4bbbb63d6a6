import ./font { Font }
import ./samples { glyph_level, noisy_glyph, telltale_palette }

const screen_width = 100
const screen_height = 2

test "painting a range gives each pixel its level's entries, and leaves the rest alone" {
  glyph = noisy_glyph('a', screen_width, screen_height)
  font = Font(screen_height, [glyph])
  var tape = Tape(font, screen_width)
  tape.scroll(each(0, 1, screen_width))
  tape.stamp(font, try font.metrics_of('a')?.sprite, 0)

  start = each(0, 1, 35, 68, 99, 100)
  end = min(start + each(0, 1, 7, 8, 9, 31, 32, 33, 64, 65, 100), screen_width)
  palette = telltale_palette(1)
  var strip = blank_strip(screen_width, screen_height)
  paint(edit strip, 0, tape, Rows { top: 0, bottom: screen_height }, start, end, palette)

  var plain = blank_strip(screen_width, screen_height)
  for y in 0..screen_height {
    for x in start..end {
      (at, level) = (y * screen_width + x, glyph_level(glyph, x, y))
      plain.color.red[at] = palette.red[level]
      plain.color.green[at] = palette.green[level]
      plain.color.blue[at] = palette.blue[level]
      plain.alpha[at] = palette.alpha[level]
    }
  }

  expect strip == plain
}
