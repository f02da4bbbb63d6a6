// The limit on a headline's length, in the sample font.

import ticker { Headline, Priority, Settings, TextError, Ticker }
import ./fixtures { sample_font }
import ./studio { at }

test "a pasted article is refused, and so can't hold up a warning" {
  var ticker = Ticker.sliding(sample_font(), Settings { width: 1920, speed: 4 })
  article = "The council met ".repeat(313).first_bytes(5000)
  expect ticker.add(Headline { text: article }) fails TextError.too_long(500)
  for frame in 0..60 { expect ticker.next_frame(at(0) + 1s * frame / 60).is_empty() }

  ticker.add(Headline { text: "Tornado warning", priority: :urgent })
  expect ticker.next_frame(at(1)).map(entry => entry.headline.text) == ["Tornado warning"]
}

test "a headline may have 500 code points, and a longer edit changes nothing" {
  var ticker = Ticker(sample_font(), Settings { width: 64, speed: 4 })
  headline = Headline { text: "é".repeat(500) }
  id = ticker.add(headline)
  longer = Headline { text: "é".repeat(501), priority: each(Priority.normal, :urgent) }
  expect ticker.add(longer) fails TextError.too_long(500)
  expect ticker.correct(id, longer) fails TextError.too_long(500)
  expect ticker.next_frame(at(0)).map(entry => entry.headline) == [headline]
}

test "too long comes before any other error" {
  var ticker = Ticker(sample_font(), Settings { width: 64, speed: 4 })
  id = ticker.add(Headline { text: "a" })
  ticker.withdraw(id)
  bad = Headline { text: each(" ", "ł").repeat(501), starts: at(1), expires: at(1), interval: 0s }
  expect ticker.add(bad) fails TextError.too_long(500)
  expect ticker.correct(id, bad) fails TextError.too_long(500)
}

test "the limit can be raised" {
  var ticker = Ticker(sample_font(), Settings { width: 64, speed: 4, longest_headline: 5000 })
  expect ticker.add(Headline { text: "a".repeat(5000) }) succeeds
  expect ticker.add(Headline { text: "a".repeat(5001) }) fails TextError.too_long(5000)
}

test "the error's message gives the limit" {
  expect "{TextError.too_long(500)}" == "the headline is longer than the limit of 500 characters"
}

test "a headline at the limit holds up a warning for about as long as README.md says" {
  set_time_limit(120s)
  (piece, seconds) = each(("The council passed next year’s budget. ", 32), ("W", 62))
  var ticker = Ticker.sliding(sample_font(), Settings { width: 1920, speed: 4 })
  ticker.add(Headline { text: piece.repeat(500).char_list()[..500].map(c => "{c}").join("") })
  _ = ticker.next_frame(at(0))
  ticker.add(Headline { text: "Tornado warning", priority: :urgent })
  while ticker.next_frame(at(0)).is_empty() {}
  expect ticker.frame_count / 60 == seconds
}

fn ticker_with_limit(longest_headline: Size) -> Ticker {
  Ticker(sample_font(), Settings { width: 64, speed: 4, longest_headline })
}

test "a character that draws nothing still counts" {
  var ticker = ticker_with_limit(5)
  expect ticker.add(Headline { text: "Flood" }) succeeds
  expect ticker.add(Headline { text: "\u{feff}Flood" }) fails TextError.too_long(5)
}

test "the limit can be 1" {
  var ticker = ticker_with_limit(1)
  expect ticker.add(Headline { text: "ab" }) fails TextError.too_long(1)
  expect "{TextError.too_long(1)}" == "the headline is longer than the limit of 1 character"
}

test "a limit of 0 refuses every headline" {
  var ticker = ticker_with_limit(0)
  expect ticker.add(Headline { text: "a" }) fails TextError.too_long(0)
  expect ticker.add(Headline { text: "" }) fails TextError.blank
  expect "{TextError.blank}" == "the headline has nothing to show"
}
