// How an urgent headline that keeps being reworded shares the strip, in both kinds of ticker.

import ticker { Font, Glyph, Headline, HeadlineId, Priority, Settings, Ticker }
import ./fixtures { either_ticker, sample_font }

test "a vote count that's reworded every 2 seconds lets the warning and the stories come round" {
  set_time_limit(120s)
  var ticker = Ticker.sliding(sample_font(), Settings { width: 1920, speed: 4 })
  var others = List.filled_by(10, i => ticker.add(Headline { text: "Story {i}", priority: :high }))
  others.push(ticker.add(Headline { text: "Tornado warning", priority: :urgent }))
  count = ticker.add(Headline { text: "Okafor leads by 0 votes in the race", priority: :urgent })

  var begun = List<HeadlineId>()
  for frame in 0..3600 * 60 {
    if frame % 120 == 0 {
      text = "Okafor leads by {frame} votes in the race"
      ticker.correct(count, Headline { text, priority: :urgent })
    }

    for entry in ticker.next_frame(Moment.epoch() + 1s * frame / 60) {
      if entry.event is :began { begun.push(entry.id) }
    }
  }

  // A round of all the others, with the count after each, takes less than a minute of the hour.
  for id in others + [count] { expect begun.count(each => each == id) >= 60 }
}

// A headline is a letter for its name and a digit for its wording. With its gap, it takes this many
// columns.
const pitch = 4

type Studio {
  ticker: Ticker,
  speed: u16,
  ids: Map<Char, HeadlineId> = Map(),
  wordings: Map<Char, Int> = Map(),
  // Where the next headline has to begin, in columns since the first.
  next_column: Int = 0,
}

// Adds a headline for each name. A, B and C are normal, and the others are urgent.
fn Studio.new(names: Str, speed: u16 = 1) -> Studio {
  glyphs = "ABCTUV0123456789".char_list()
    .map(char => { Glyph { char, width: 1, advance: 1, pixels: [0xf0] } })

  (font, settings) = (Font(1, glyphs), Settings { width: 3 * pitch, speed, gap: pitch - 2 })
  ticker = either_ticker(font, settings)
  var studio = Studio { ticker, speed }
  for name in names.chars { studio.add(name) }
  studio
}

fn Studio.add(edit self, name: Char) {
  @wordings[name] = 0
  priority = if name is 'A'..='C' { Priority.normal } else { :urgent }
  @ids[name] = @ticker.add(Headline { text: @text_of(name), priority })
}

fn Studio.text_of(self, name: Char) -> Text { "{name}{@wordings[name] % 10}" }

fn Studio.mark(edit self, name: Char, priority: Priority) {
  @ticker.correct(@ids[name], Headline { text: @text_of(name), priority })
}

fn Studio.reword(edit self, names: Str) {
  for name in names.chars {
    @wordings.increment(name)
    @mark(name, :urgent)
  }
}

// Plays frames until that many headlines have begun, and returns their names. Each has to be in its
// latest wording, and one gap after the last.
fn Studio.play(edit self, count: Size) -> Text {
  var names = ""
  while names.size < count {
    for entry in @ticker.next_frame(Moment.epoch()) {
      if entry.event is not :began { continue }
      name = Char(entry.headline.text[0])
      expect entry.headline.text == @text_of(name) and entry.frame == @next_column / @speed
      @next_column += pitch
      names.push_char(name)
    }
  }

  names
}

fn Studio.play_rewording(edit self, count: Size, names: Str) -> Text {
  List
    .filled_by(count, _ => {
      name = @play(1)
      @reword(names)
      name
    })
    .join("")
}

test "one correction goes straight on, and after that a follow-up gets every other turn" {
  var studio = Studio("ABCU")
  expect studio.play_rewording(9, "U") == "UUAUBUCUA"
}

test "two follow-ups share every other turn" {
  var studio = Studio("ABUV")
  expect studio.play_rewording(10, "UV") == "UVUAVBUAVB"
}

test "a new urgent headline passes a follow-up that has to wait" {
  var studio = Studio("AUV")
  expect studio.play(2) == "UV"
  studio.reword("UV")
  expect studio.play(1) == "U"
  studio.add('T')
  expect studio.play(3) == "TVA"
}

test "a headline that's made urgent after an ordinary trip is no follow-up" {
  var studio = Studio("AB")
  expect studio.play(2) == "AB"
  studio.add('U')
  expect studio.play_rewording(2, "U") == "UU"
  studio.mark('B', :urgent)
  expect studio.play(3) == "BUA"
}

test "a headline that's demoted and made urgent again between trips is still a follow-up" {
  var studio = Studio("ABU")
  expect studio.play_rewording(1, "U") + studio.play(1) == "UU"
  studio.mark('U', :normal)
  studio.mark('U', :urgent)
  expect studio.play(3) == "AUB"
}

test "follow-ups run end to end when there's nothing else" {
  var studio = Studio("AUV")
  expect studio.play(2) == "UV"
  studio.reword("UV")
  expect studio.play(1) == "U"
  studio.ticker.withdraw(studio.ids['A'])
  studio.reword("U")
  for name in ["V", "U", "V"] { expect studio.play_rewording(1, name) == name }
}

test "follow-ups are kept apart within one frame" {
  var studio = Studio("AUV", speed: 3 * pitch)
  expect studio.play(3) == "UVA"
  studio.reword("UV")
  expect studio.play(3) == "UAV"
}

test "an urgent headline's ordinary repeat is no follow-up, but it's an urgent trip" {
  var studio = Studio("AUV")
  expect studio.play(4) == "UVAU"
  studio.reword("UV")
  expect studio.play(3) == "UAV"
}

test "a headline that has aired since it was demoted is no follow-up" {
  var studio = Studio("UV")
  expect studio.play(2) == "UV"
  studio.mark('U', :normal)
  expect studio.play(1) == "U"
  studio.add('A')
  studio.reword("VU")
  expect studio.play(3) == "VUA"
}

test "withdrawing a follow-up that has begun doesn't let another follow it" {
  var studio = Studio("AUV")
  expect studio.play(2) == "UV"
  studio.reword("UV")
  expect studio.play(1) == "U"
  studio.ticker.withdraw(studio.ids['U'])
  expect studio.play(2) == "AV"
}

test "a follow-up with two ahead of it can wait for five headlines" {
  var studio = Studio("ABCTUV")
  expect studio.play(3) == "TUV"
  studio.reword("V")
  expect studio.play(1) == "V"
  studio.reword("TUV")
  expect studio.play(6) == "ATBUCV"
}

type Six = Int where 0 <= it < 6
data Correction { target: Six, priority: Priority, is_reworded: Bool }

// The editors make a round of corrections after each beginning, and go through the rounds again and
// again. While a headline waits, each of the others can have an ordinary trip and one on being made
// urgent, and there can be a follow-up before, between and after those.
test "no corrections to other headlines keep one off the air" (
  last: Six,
  rounds: List<List<Correction>>,
) {
  names = "UAVBTC".char_list()[..last + 1]
  var studio = Studio("UAVBTC"[..last + 1]), waits = List.filled(names.size, 0)
  for turn in 0..60 {
    begun = studio.play(1)
    for i, name in names {
      waits[i] = if begun == "{name}" { 0 } else { waits[i] + 1 }
    }

    expect waits.all(wait => wait <= 4 * (names.size - 1) + 1)

    if rounds.is_empty() { continue }
    for correction in rounds[turn % rounds.size] {
      i = correction.target % names.size
      if correction.is_reworded { studio.wordings.increment(names[i]) }
      studio.mark(names[i], correction.priority)
      waits[i] = 0
    }
  }
}
