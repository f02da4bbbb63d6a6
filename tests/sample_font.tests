import cursor
import ticker { Color, Font, Glyph, Headline, Palette, Settings, Ticker }
import ./plain { PlainTicker }

const sans: [u8] = embed "../fonts/sans-48.tkf"

test "the sample font has all of ASCII, and the extras that README.md lists" {
  var ticker = Ticker(Font.decode(sans), Settings { width: 64, speed: 4 })
  var text = "áéíñóúü‘’“”–—…•°£€"
  for code in 32..127 { text.push(u8(code)) }
  expect ticker.add(Headline { text }) succeeds
}

test "a capital I in the sample font is a solid bar in the middle of the strip" {
  var ticker = Ticker(Font.decode(sans), Settings { width: 8, speed: 8 })
  ticker.add(Headline { text: "I" })
  _ = ticker.next_frame(Moment.epoch())

  column = ticker.strip.alpha.chunks(8).map(row => if row[2] > 127 { "#" } else { "." })
  expect column.join("") == ".".repeat(12) + "#".repeat(22) + ".".repeat(14)
}

fn sans_glyphs() -> List<Glyph> {
  var input = cursor.new(sans[6..])
  List.filled_by(input.le32(), _ => {
    char = Char.of(input.le32()) else panic("the sample font is valid")
    (width, bearing, advance) = (input.le16(), i16.wrap(input.le16()), input.le16())
    Glyph { char, width, bearing, advance, pixels: input.bytes(Int(width).ceil_div(2) * 48) }
  })
}

test "real headlines on a translucent band match the plain ticker" {
  set_time_limit(120s)
  band = Color { red: 8, green: 24, blue: 72, alpha: 200 }
  settings = Settings {
    width: 80,
    speed: each(3, 8),
    gap: 20,
    palette: Palette.blend(band, Color { red: 255, green: 255, blue: 255 }),
    urgent_palette: Palette.blend(band, Color { red: 255, green: 200, blue: 40 }),
  }

  font = Font.decode(sans)
  var ticker = if each(false, true) {
    Ticker.sliding(font, settings)
  } else {
    Ticker(font, settings)
  }

  var plain = PlainTicker(48, sans_glyphs(), settings)
  for headline in [
    Headline { text: "• Peña 48%" },
    Headline { text: "jay", priority: :urgent },
    Headline { text: "race" },
  ] {
    plain.add(ticker.add(headline), headline)
  }

  for _ in 0..480 / settings.speed {
    expect ticker.next_frame(Moment.epoch()) == plain.next_frame(Moment.epoch())
    pictures = ticker.pictures()
    planes: List<List<u8>> = [
      pictures.color.red,
      pictures.color.green,
      pictures.color.blue,
      pictures.alpha,
    ]
    expect planes == plain.planes()
  }
}
