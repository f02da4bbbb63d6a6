import crc
import cursor
import ticker { Color, Glyph, Headline, Palette, Priority, Settings, Strip, TextError, Ticker }
import ./fixtures { either_ticker, sample_font, sample_font_file }
import ./plain { PlainTicker }

test "the sample font has all of ASCII, and the extras that README.md lists" {
  var ticker = Ticker(sample_font(), Settings { width: 64, speed: 4 })
  var text = "áéíñóúü‘’“”–—…•°£€"
  for code in 32..127 { text.push(u8(code)) }
  expect ticker.add(Headline { text }) succeeds
}

test "the sample font has U+00A0 to U+00FF, and all but a space and the soft hyphen have ink" {
  var ticker = Ticker(sample_font(), Settings { width: 64, speed: 4 })
  for code in 0xa0..=0xff {
    char = Char(u8(code))
    headline = Headline { text: "{char}" }
    match code {
      0xa0 | 0xad => expect ticker.add(headline) fails TextError.blank
      else => expect ticker.add(headline) succeeds
    }
  }
}

test "the sample font takes Western European names, and still refuses a letter that it lacks" {
  var ticker = Ticker(sample_font(), Settings { width: 64, speed: 4 })
  priority = each(Priority.normal, :urgent)
  for text in ["DOÑA ANA", "ÁLVAREZ", "François", "São Paulo", "Zoë", "¿Qué?", "½ inch"] {
    expect ticker.add(Headline { text, priority }) succeeds
  }

  expect ticker.add(Headline { text: "Łódź", priority }) fails TextError.missing_glyph('Ł')
}

// Airs a text for a few frames, in which it repeats, and checks that the log has it as it was
// given.
fn strips_of(text: Str) -> List<Strip> {
  var ticker = Ticker(sample_font(), Settings { width: 128, speed: 128 })
  ticker.add(Headline { text })
  List.filled_by(3, _ => {
    log = ticker.next_frame(Moment.epoch())
    expect not log.is_empty() and log.all(entry => entry.headline.text == text)
    ticker.strip
  })
}

test "a no-break space looks like a space" { expect strips_of("a\u{a0}b") == strips_of("a b") }

test "a thin space and a narrow no-break space look like a space" {
  expect strips_of(each("7\u{2009}PM", "7\u{202f}PM")) == strips_of("7 PM")
}

test "the invisible characters draw nothing and take no room" {
  expect strips_of("\u{feff}Flo\u{ad}\u{200b}\u{2060}od") == strips_of("Flood")
}

test "a headline of nothing but such characters is blank, and a missing letter is still refused" {
  var ticker = Ticker(sample_font(), Settings { width: 64, speed: 4 })
  for char in "\u{ad}\u{2009}\u{200b}\u{202f}\u{2060}\u{feff}".chars {
    expect ticker.add(Headline { text: "{char}" }) fails TextError.blank
  }

  expect ticker.add(Headline { text: "Wałęsa" }) fails TextError.missing_glyph('ł')
  expect "{TextError.missing_glyph('ł')}" == "the font has no glyph for 'ł' (U+0142)"
}

// These bytes are ASCII and the first 18 extras. Another version of FreeType may draw them
// differently, which would change how headlines look on the air.
test "the sample font keeps its height and its first characters" {
  expect sample_font().height == 48
  expect crc.crc32(0, sample_font_file[10..43_524]) == 2_503_044_199
}

test "the sample font keeps the rest of its letters from U+00A0 to U+00FF" {
  expect crc.crc32(0, sample_font_file[43_524..78_464]) == 607_016_180
}

test "a capital I in the sample font is a solid bar in the middle of the strip" {
  var ticker = Ticker(sample_font(), Settings { width: 8, speed: 8 })
  ticker.add(Headline { text: "I" })
  _ = ticker.next_frame(Moment.epoch())

  column = ticker.strip.alpha.chunks(8).map(row => if row[2] > 127 { "#" } else { "." })
  expect column.join("") == ".".repeat(12) + "#".repeat(22) + ".".repeat(14)
}

fn sample_glyphs() -> List<Glyph> {
  var input = cursor.new(sample_font_file[6..])
  List.filled_by(input.le32(), _ => {
    char = Char.of(input.le32()) else panic("the sample font is valid")
    (width, bearing, advance) = (input.le16(), i16.wrap(input.le16()), input.le16())
    Glyph { char, width, bearing, advance, pixels: input.bytes(Int(width).ceil_div(2) * 48) }
  })
}

test "real headlines on a translucent band match the plain ticker" {
  set_time_limit(120s)
  band = Color { red: 8, green: 24, blue: 72, alpha: 200 }
  settings = Settings {
    width: 80,
    speed: each(3, 8),
    gap: 20,
    palette: Palette.blend(band, Color { red: 255, green: 255, blue: 255 }),
    urgent_palette: Palette.blend(band, Color { red: 255, green: 200, blue: 40 }),
  }

  var ticker = either_ticker(sample_font(), settings)
  var plain = PlainTicker(48, sample_glyphs(), settings)
  for headline in [
    Headline { text: "• Peña 48%" },
    Headline { text: "jay", priority: :urgent },
    Headline { text: "race" },
    Headline { text: "ÅÑ\u{a0}îç½" },
  ] {
    plain.add(ticker.add(headline), headline)
  }

  for _ in 0..640 / settings.speed {
    expect ticker.next_frame(Moment.epoch()) == plain.next_frame(Moment.epoch())
    pictures = ticker.pictures()
    planes: List<List<u8>> = [
      pictures.color.red,
      pictures.color.green,
      pictures.color.blue,
      pictures.alpha,
    ]
    expect planes == plain.planes()
  }
}
