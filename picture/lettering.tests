import ./font { Glyph }

fn sample_font() -> Font {
  Font(1, [
    Glyph { char: 'a', width: 3, bearing: 1, advance: 5, pixels: [0xff, 0xf0] },
    Glyph { char: '~', width: 8, bearing: -6, advance: 0, pixels: [1, 1, 1, 1] },
    Glyph { char: ' ', width: 2, advance: 2, pixels: [0] },
  ])
}

fn layout_of(text: Str) -> (List<Int>, Int) {
  lettering = Lettering(sample_font(), text)
  (lettering.letters.map(letter => letter.x), lettering.width)
}

test "letters are placed by their advances, and outer spaces take no room" {
  expect layout_of("a") == ([0], 3)
  expect layout_of(each("aa a", "  aa a ")) == ([0, 5, 12], 15)
}

test "a letter that overhangs the one before it is kept whole" {
  expect layout_of("a~") == ([0, 2], 8)
  expect layout_of("~") == ([0], 8)
}

test "text that can't be shown is refused" {
  expect layout_of(each("", "  ")) fails :blank
  expect layout_of("a\na") fails :missing_glyph('\n')
}

test "a range has the letter at its start, and not the one at its end" {
  lettering = Lettering(sample_font(), "aaaa")
  expect lettering.starting_in(5, 15).map(letter => letter.x) == [5, 10]
  expect lettering.starting_in(-9, 0).is_empty() and lettering.starting_in(16, 99).is_empty()
}
