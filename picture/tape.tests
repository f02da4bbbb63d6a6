import ./samples { glyph_level, level_at, noisy_glyph }

const height = 2

type Width = u16 where 1 <= it <= 100
type Step = stamp(u8) | scroll(u8)

// Takes the steps on a tape and on plain rows of a byte a pixel, and compares them after each.
fn compare_with_plain_rows(width: Width, glyph_width: Width, steps: [Step]) {
  glyph = noisy_glyph('b', glyph_width, height)
  font = Font(height, [noisy_glyph('a', 30, height), glyph])
  sprite = font.metrics_of('b')?.sprite else panic("the glyph has ink")

  var tape = Tape(font, width)
  var rows = List.filled(height, List.filled(width + glyph_width, u8(0)))
  for step in steps {
    match step {
      :stamp(pick) => {
        left = Int(pick) % width
        tape.stamp(font, sprite, left)
        for y in 0..height {
          for x in 0..Int(glyph_width) {
            rows[y][left + x] = max(rows[y][left + x], glyph_level(glyph, x, y))
          }
        }
      }
      :scroll(pick) => {
        distance = u16(pick) % (width + 1)
        tape.scroll(distance)
        for edit row in rows { row = row[distance..] + List.filled(distance, u8(0)) }
      }
    }

    for y, row in rows {
      expect List.filled_by(width, x => level_at(tape.row(y), tape.origin + x)) == row[..width]
    }
  }
}

test "a tape matches plain rows of pixels" (width: Width, glyph_width: Width, steps: List<Step>) {
  compare_with_plain_rows(width, glyph_width, steps)
}

test "a letter at the far end of the tape scrolls through whole" {
  glyph_width = each(1, 2, 29, 30, 31, 32, 33, 62, 63, 64, 65)
  width = each(8, 9)
  to_far_end = List.filled(travel / 8, Step.scroll(8))
  steps = to_far_end + [Step.stamp(u8(width - each(1, 2)))] + List.filled(26, Step.scroll(3))
  compare_with_plain_rows(u16(width), u16(glyph_width), steps)
}
