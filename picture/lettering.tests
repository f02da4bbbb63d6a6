import ./font { Glyph }

fn sample_font() -> Font {
  Font(1, [
    Glyph { char: 'a', width: 3, bearing: 1, advance: 5, pixels: [0xff, 0xf0] },
    Glyph { char: '~', width: 8, bearing: -6, advance: 0, pixels: [1, 1, 1, 1] },
    Glyph { char: 'é', width: 2, advance: 3, pixels: [0xff] },
    Glyph { char: ' ', width: 2, advance: 2, pixels: [0] },
  ])
}

// Writes the next letters, and returns their columns.
fn Pen.columns(edit self, text: Str, end: Int) -> List<Int> {
  var columns = List<Int>()
  while @next_letter(sample_font(), text, end) is some((_, x)) { columns.push(x) }
  columns
}

fn layout_of(text: Str) -> (List<Int>, Int) {
  check_text(sample_font(), text)
  lettering = Lettering(sample_font(), text)
  var pen = lettering.pen()
  (pen.columns(text, lettering.width).sorted(), lettering.width)
}

test "letters are placed by their advances, and outer spaces take no room" {
  expect layout_of("a") == ([0], 3)
  expect layout_of(each("aa a", "  aa a ")) == ([0, 5, 12], 15)
  expect layout_of("éaé") == ([0, 4, 8], 10)
}

test "a letter that overhangs the one before it is kept whole" {
  expect layout_of("a~") == ([0, 2], 8)
  expect layout_of("~") == ([0], 8)
}

test "text that can't be shown is refused" {
  expect layout_of(each("", "  ")) fails :blank
  expect layout_of("a\na") fails :missing_glyph('\n')
  expect layout_of(" z") fails :missing_glyph('z')

  lead = each("a", "é").repeat(each(0, 1, 15, 16, 17, 31, 32, 33, 100))
  expect layout_of("{lead}üz") fails :missing_glyph('ü')
  expect layout_of("{lead}zü") fails :missing_glyph('z')
}

test "a pen places each letter once, and in time for one that overhangs" {
  text = "aaaa~"
  var pen = Lettering(sample_font(), text).pen()
  expect pen.columns(text, 1) == [0, 5]
  expect pen.columns(text, 3).is_empty()
  expect pen.columns(text, 13) == [10, 15]
  expect pen.columns(text, 14) == [13]
  expect pen.columns(text, 99).is_empty()
}

fn refusal_of(attempt: fn() fails TextError) -> TextError? {
  attempt() catch refusal { return refusal }
  none
}

test "the quick check refuses just what can't be measured" (picks: List<u8>) {
  chars = ["a", "a", " ", " ", "é", "~", "z", "ü"]
  (font, text) = (sample_font(), picks.map(pick => chars[pick % 8]).join(""))
  expect refusal_of(() => check_text(font, text)) == refusal_of(() => { _ = Lettering(font, text) })
}

test "an empty text can't be measured" { expect Lettering(sample_font(), "") fails :blank }
