// Headlines that are scheduled by the clock, in both kinds of ticker.

import ticker { Font, Glyph, Headline, HeadlineId, Priority, ScheduleError, Settings, Ticker }

// A headline is a letter for its name and a digit for its wording. With its gap, it takes this many
// columns.
const pitch = 4

type Studio {
  ticker: Ticker,
  ids: Map<Char, HeadlineId> = Map(),
  wordings: Map<Char, Int> = Map(),
  // The time of the next frame.
  now: Moment = at(0),
}

fn at(second: Int) -> Moment { Moment.epoch() + 1s * second }

// Adds a headline for each name. U, V and W are urgent, and the others are normal.
fn Studio.new(names: Str = "", boundaries_a_frame: u16 = 1) -> Studio {
  glyphs = "ABCDEFUVWXY0123456789".char_list()
    .map(char => Glyph { char, width: 1, advance: 1, pixels: [0xf0] })

  speed = boundaries_a_frame * pitch
  (font, settings) = (Font(1, glyphs), Settings { width: speed, speed, gap: pitch - 2 })
  ticker = if each(false, true) { Ticker.sliding(font, settings) } else { Ticker(font, settings) }
  var studio = Studio { ticker }
  for name in names.chars { studio.add(name) }
  studio
}

fn Studio.draft(self, name: Char) -> Headline {
  priority = if name is 'U'..='W' { Priority.urgent } else { :normal }
  Headline { text: "{name}{(@wordings.get(name) else 0) % 10}", priority }
}

fn Studio.add(edit self, name: Char, starts: Moment? = none) {
  @ids[name] = @ticker.add(Headline { ..@draft(name), starts })
}

fn Studio.correct(edit self, name: Char, starts: Moment? = none) {
  @ticker.correct(@ids[name], Headline { ..@draft(name), starts })
}

fn Studio.reword(edit self, name: Char, starts: Moment? = none) {
  @wordings.increment(name)
  @correct(name, starts)
}

// Plays a frame each second, and returns the names that began in each, with a dash for none.
fn Studio.play(edit self, frames: Size) -> Text {
  List.filled_by(frames, _ => @play_frame()).join(" ")
}

fn Studio.play_frame(edit self) -> Text {
  began = @ticker.next_frame(@now).filter(entry => entry.event is :began)
  @now += 1s
  if began.is_empty() {
    "-"
  } else {
    began.map(entry => "{Char(entry.headline.text[0])}").join("")
  }
}

test "a headline is held until its start time" {
  var studio = Studio("AB")
  studio.add('E', starts: at(3))
  studio.add('U', starts: at(5))
  expect studio.play(9) == "A B A E B U A E B"
}

test "a held urgent headline counts as waiting from when it was added" {
  var studio = Studio()
  studio.add('U', starts: at(1))
  studio.add('A')
  expect studio.play(1) == "A"
  studio.add('V')
  expect studio.play(3) == "U V A"
}

test "a headline that has aired is held again by the clock going back, or by a correction" {
  var studio = Studio()
  studio.add('E', starts: at(2))
  expect studio.play(3) == "- - E"
  studio.now = at(1)
  expect studio.play(2) == "- E"
  studio.correct('E', starts: at(9))
  expect studio.play(1) == "-"
  studio.correct('E')
  expect studio.play(1) == "E"
}

test "a headline starts at exactly its time" {
  var studio = Studio()
  studio.add('E', starts: at(1) + 1us)
  expect studio.play(2) == "- -"
  studio.now = at(1) + 1us
  expect studio.play(1) == "E"
}

test "a held repeat keeps its place in line" {
  var studio = Studio("ABC")
  expect studio.play(3) == "A B C"
  studio.correct('A', starts: at(6))
  expect studio.play(6) == "B C B A C B"
}

test "a held headline can be reworded or withdrawn, and it expires as usual" {
  var studio = Studio()
  for name in "AB".chars { studio.add(name, starts: at(2)) }
  id = studio.ticker.add(Headline { text: "C0", starts: at(2), expires: at(3) })
  studio.reword('A', starts: at(2))
  expect studio.ticker.withdraw(studio.ids['B'])
  expect studio.play(2) == "- -"
  expect studio.ticker.next_frame(at(3)).map(entry => entry.headline.text) == ["A1"]
  expect not studio.ticker.withdraw(id)
}

test "a trip that has begun scrolls through, though its headline is now held" {
  var studio = Studio()
  id = studio.ticker.add(Headline { text: "A123456789" })
  expect studio.play(1) == "A"
  studio.ticker.correct(id, Headline { text: "A123456789", starts: at(9) })
  expect studio.play(1) == "-" and studio.ticker.pictures().alpha == [255, 255, 255, 255]
  expect studio.play(1) == "-" and studio.ticker.pictures().alpha == [255, 255, 0, 0]
}

test "a held headline doesn't come between follow-ups" {
  var studio = Studio("U")
  studio.add('E', starts: at(3))
  for name in ["U", "U", "U", "E", "U"] {
    expect studio.play(1) == name
    studio.reword('U')
  }
}

test "a held follow-up keeps its place among the urgent headlines" {
  var studio = Studio("AU")
  expect studio.play(1) == "U"
  studio.reword('U', starts: at(3))
  expect studio.play(2) == "A A"
  studio.add('V')
  expect studio.play(3) == "U V A"
}

test "a held headline takes none of a frame's boundaries" {
  var studio = Studio("A", boundaries_a_frame: 3)
  studio.add('U', starts: at(1))
  studio.add('E', starts: at(2))
  expect studio.play(3) == "AAA UAU EAU"
}

test "a start time at or after the expiration time is refused, and changes nothing" {
  var studio = Studio("AB")
  late = Headline { text: "E0", starts: each(at(10), at(11)), expires: at(10) }
  expect studio.ticker.add(late) fails ScheduleError.start_not_before_expiry
  expect studio.ticker.correct(studio.ids['A'], late) fails ScheduleError.start_not_before_expiry
  expect studio.play(4) == "A B A B"

  studio.ticker.add(Headline { ..late, starts: at(10) - 1us })
  studio.now = at(10) - 1us
  expect studio.play(2) == "E A"
}

// A search of the queue in each of these frames would take minutes.
test "a strip with 100,000 held headlines idles quickly, even as the earliest keeps changing" {
  set_time_limit(120s)
  count = 100_000
  var studio = Studio()
  ids = List.filled_by(count, i => studio.ticker.add(Headline { text: "A0", starts: at(i) }))
  for i, id in ids {
    if i % 2 == 0 {
      studio.ticker.withdraw(id)
    } else {
      studio.ticker.correct(id, Headline { text: "B0", starts: at(count + i) })
    }

    expect studio.play_frame() == "-"
  }

  expect studio.play(2) == "- B"
}
