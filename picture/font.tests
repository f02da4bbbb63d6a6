import ./samples { noisy_glyph }

fn file_of(height: u16, glyphs: [Glyph]) -> List<u8> {
  var file = copy "TKF4".bytes
  file.put_le16(height)
  file.put_le32(u32(glyphs.size))
  for glyph in glyphs {
    file.put_le32(u32(Int(glyph.char)))
    for field in [glyph.width, u16.wrap(glyph.bearing), glyph.advance] { file.put_le16(field) }
    file.extend(glyph.pixels)
  }

  file
}

const accent = Glyph {
  char: 'é',
  width: 3,
  bearing: -1,
  advance: 4,
  pixels: [0x12, 0x3f, 0x45, 0x6f],
}

const space = Glyph { char: ' ', width: 0, advance: 5, pixels: [] }

test "a file gives each glyph's measurements and pixels" {
  font = Font.decode(file_of(2, [accent, space]))
  expect font.height == 2
  expect font.metrics_of(' ') == Metrics { width: 0, bearing: 0, advance: 5, sprite: none }
  expect font.metrics_of('e') is none

  sprite = Sprite { offset: 1, stride: 16, rows: Rows { top: 0, bottom: 2 } }
  expect font.metrics_of('é') == Metrics { width: 3, bearing: -1, advance: 4, sprite }
  expect font.atlas[..4] == [0, 0x12, 0x30, 0] and font.atlas[16..20] == [0, 0x45, 0x60, 0]
}

type Extent = u16 where 1 <= it <= 40
data Shape { width: Extent, bearing: i16, advance: u16 }

// What a font draws is proved from its glyphs on, so this covers the step before.
test "a file makes the same font as its glyphs do" (height: Extent, shapes: Map<Char, Shape>) {
  glyphs = shapes.map((char, shape) => {
    Glyph {
      ..noisy_glyph(char, shape.width, height),
      bearing: shape.bearing,
      advance: shape.advance,
    }
  })

  expect Font.decode(file_of(height, glyphs)) == Font(height, glyphs)
}

test "a glyph whose only bits are in its padding has no ink" {
  font = Font(1, [Glyph { char: ' ', width: 1, advance: 1, pixels: [0x0f] }])
  expect (try font.metrics_of(' ')).sprite is none
}

test "a sprite has only the rows from its first ink to its last" {
  font = Font(6, [Glyph { char: 'i', width: 1, advance: 1, pixels: [0, 0x0f, 0x10, 0, 0x20, 0] }])
  expect font.metrics_of('i')?.sprite?.rows == Rows { top: 2, bottom: 5 }
  expect [font.atlas[1], font.atlas[17], font.atlas[33]] == [0x10, 0, 0x20]
}

test "a file that's cut anywhere is refused" {
  file = file_of(2, [space, accent])
  for size in 0..4 { expect Font.decode(file[..size]) fails :not_a_font }
  for size in 4..file.size { expect Font.decode(file[..size]) fails :truncated }
}

test "a malformed file is refused" {
  expect Font.decode("GIF89a") fails :not_a_font
  expect Font.decode(file_of(2, [accent]) + [0]) fails :trailing_bytes

  var surrogate = file_of(2, [accent])
  surrogate.store_le32(10, 0xd800)
  expect Font.decode(surrogate) fails :invalid_code_point(0xd800)

  var huge_count = file_of(2, [accent])
  huge_count.store_le32(6, 0xffff_ffff)
  expect Font.decode(huge_count) fails :truncated
}

test "glyphs that don't make a font are refused" {
  expect Font(0, [space]) fails :zero_height
  expect Font(2, [accent, space, accent]) fails :duplicate_glyph('é')
  expect Font(each(1, 3), [accent]) fails :wrong_pixel_count('é')
}
