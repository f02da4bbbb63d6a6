// The limit on a headline's length, in the sample font.

import ticker { Font, Headline, Settings, Ticker }
import ./studio { at }

const sans: [u8] = embed "../fonts/sans-48.tkf"

test "a pasted article is refused, and so can't hold up a warning" {
  var ticker = Ticker.sliding(Font.decode(sans), Settings { width: 1920, speed: 4 })
  expect ticker.add(Headline { text: "The council met ".repeat(313).first_bytes(5000) }) fails _
  for frame in 0..60 { expect ticker.next_frame(at(0) + 1s * frame / 60).is_empty() }

  ticker.add(Headline { text: "Tornado warning", priority: :urgent })
  expect ticker.next_frame(at(1)).map(entry => entry.headline.text) == ["Tornado warning"]
}
