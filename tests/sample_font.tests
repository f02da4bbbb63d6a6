import ticker { Font, Headline, Settings, Ticker }

const sans: [u8] = embed "../fonts/sans-48.tkf"

test "the sample font has all of ASCII, and the extras that README.md lists" {
  var ticker = Ticker(Font.decode(sans), Settings { width: 64, speed: 4 })
  var text = "áéíñóúü‘’“”–—…•°£€"
  for code in 32..127 { text.push(u8(code)) }
  expect ticker.add(Headline { text }) succeeds
}

test "a capital I in the sample font is a solid bar in the middle of the strip" {
  var ticker = Ticker(Font.decode(sans), Settings { width: 8, speed: 8 })
  ticker.add(Headline { text: "I" })
  _ = ticker.next_frame(Moment.epoch())

  column = ticker.strip.alpha.chunks(8).map(row => if row[2] > 127 { "#" } else { "." })
  expect column.join("") == ".".repeat(12) + "#".repeat(22) + ".".repeat(14)
}
