import ./tests/fixtures { either_ticker, sample_font }

const noon = Moment.epoch() + 12h

// Each hex digit is one pixel of that level, so a strip can be read back as text.
fn digit_ticker(speed: u16 = 3) -> Ticker {
  glyphs = "123456789abcdef".char_list().map(char => {
    level = char.to_digit(16) else panic("it's a hex digit")
    Glyph { char, width: 1, advance: 1, pixels: [u8(level * 16)] }
  })

  Ticker(Font(1, glyphs), Settings { width: 10, speed, gap: 2 })
}

fn Ticker.watch(edit self, count: Size, now: Moment = noon) -> List<Text> {
  List.filled_by(count, _ => {
    _ = @next_frame(now)
    @strip.alpha.map(alpha => Int(alpha / 17).hex(1)).join("").replace("0", ".")
  })
}

test "a headline scrolls in at the chosen speed, and repeats" {
  var ticker = digit_ticker()
  expect ticker.watch(1) == [".........."]
  ticker.add(Headline { text: "decaf" })
  expect ticker.watch(4) == [".......dec", "....decaf.", ".decaf..de", "caf..decaf"]
}

test "a correction spares even the part of a headline that hasn't entered yet" {
  var ticker = digit_ticker()
  id = ticker.add(Headline { text: "fade1" })
  expect ticker.watch(1) == [".......fad"]
  ticker.correct(id, Headline { text: "bead22" })
  expect ticker.watch(4) == ["....fade1.", ".fade1..be", "de1..bead2", "..bead22.."]
}

test "a refused edit leaves the ticker as it was" {
  var ticker = digit_ticker()
  id = ticker.add(Headline { text: "abc" })
  expect ticker.add(Headline { text: "" }) fails TextError.blank
  expect ticker.correct(id, Headline { text: "abz" }) fails TextError.missing_glyph('z')
  expect ticker.watch(3) == [".......abc", "....abc..a", ".abc..abc."]
}

test "an expired headline stays gone if the clock goes back" {
  var ticker = digit_ticker()
  id = ticker.add(Headline { text: "abc", priority: :urgent, expires: noon })
  expect ticker.watch(1, noon) + ticker.watch(1, noon - 1h) == ["..........", ".........."]
  expect ticker.correct(id, Headline { text: "abc" }) fails NotQueued { .. }
}

test "an urgent headline is yellow by default" {
  var ticker = digit_ticker(speed: 10)
  ticker.add(Headline { text: "fffff" })
  ticker.add(Headline { text: "fff", priority: :urgent })
  _ = ticker.next_frame(noon)
  expect ticker.strip.color.blue == [0, 0, 0, 255, 255, 255, 255, 255, 255, 255]
  expect ticker.strip.alpha == [255, 255, 255, 0, 0, 255, 255, 255, 255, 255]
}

test "the log keeps the wording that aired" {
  var ticker = digit_ticker(speed: 5)
  headline = Headline { text: "faded" }
  id = ticker.add(headline)
  expect ticker.next_frame(noon) == [LogEntry { frame: 0, time: noon, event: :began, id, headline }]

  ticker.correct(id, Headline { text: "faced" })
  ticker.withdraw(id)
  expect ticker.next_frame(noon + 1s).is_empty()

  time = noon + 2s
  expect ticker.next_frame(time) == [LogEntry { frame: 2, time, event: :ended, id, headline }]
}

test "the widest glyph crosses the widest strip" {
  set_time_limit(120s)
  most: u16 = 65_535
  bar = Glyph {
    char: '_',
    width: most,
    bearing: -32_768,
    advance: most,
    pixels: List.filled(32_768, u8(255)),
  }

  (font, settings) = (Font(1, [bar]), Settings { width: most, speed: most - 1, gap: most })
  var ticker = either_ticker(font, settings)
  ticker.add(Headline { text: "_" })
  for (start, end) in [(1, 65_535), (0, 2), (3, 65_535), (0, 4)] {
    _ = ticker.next_frame(noon)
    expect ticker.pictures().alpha
      == List.filled_by(most, x => if start <= x < end { u8(255) } else { 0 })
  }
}

test "the tallest glyph crosses the narrowest strip" {
  set_time_limit(120s)
  most: u16 = 65_535
  dot = Glyph { char: '.', width: 1, advance: 1, pixels: List.filled(most - 1, u8(0)) + [0xf0] }
  (font, settings) = (Font(most, [dot]), Settings { width: 1, speed: 1, gap: 1 })
  var ticker = either_ticker(font, settings)
  ticker.add(Headline { text: "." })
  for last in [u8(255), 0, 255] {
    _ = ticker.next_frame(noon)
    expect ticker.pictures().alpha == List.filled(most - 1, u8(0)) + [last]
  }
}

test "the pictures are all zeros until the first frame, and a sliding ticker's strip is empty" {
  ticker = digit_ticker()
  sliding = Ticker.sliding(ticker.font, ticker.settings)
  expect ticker.strip.color.red == [0; 10] and sliding.pictures().color.red == [0; 10]
  expect sliding.strip.width == 0 and sliding.strip.alpha.is_empty()
}

test "a copy of a ticker goes its own way" {
  set_time_limit(120s)
  var ticker = either_ticker(sample_font(), Settings { width: 1920, speed: 4 })
  id = ticker.add(Headline { text: "Polls close at 8" })
  for _ in 0..30 { _ = ticker.next_frame(noon) }
  var spare = copy ticker
  spare.withdraw(id)

  var log = List<LogEntry>(), spare_log = List<LogEntry>()
  for frame in 30..600 {
    log.append(ticker.next_frame(noon))
    spare_log.append(spare.next_frame(noon))
    if frame <= 71 { expect ticker.pictures().alpha == spare.pictures().alpha }
  }

  expect log.first_where(entry => entry.event is :began)?.frame == 72
  expect log.first_where(entry => entry.event is :ended)?.frame == 536
  expect spare_log.map(entry => (entry.event, entry.frame)) == [(Event.ended, 536)]
}
