// Plays both kinds of ticker, with headlines that are named by letters. It checks the wording and
// the spacing of each trip as it begins.

import ticker { Font, Glyph, Headline, HeadlineId, Priority, Settings, Ticker }
import ./fixtures { either_ticker }

// A headline is a letter for its name and a digit for its wording, each one column wide. With its
// gap, it takes `pitch` columns.
const gap = 2
const pitch = 2 + gap

pub type Studio {
  pub ticker: Ticker,
  speed: u16,
  // A headline that a test adds straight to the ticker isn't here, so its wording isn't checked.
  pub readonly ids: Map<Char, HeadlineId> = Map(),
  wordings: Map<Char, Int> = Map(),
  // Where the next headline has to begin, in columns since the first frame.
  next_column: Int = 0,
  // The time of the next frame.
  pub now: Moment = at(0),
}

pub fn at(second: Int) -> Moment { Moment.epoch() + 1s * second }

// Adds a headline for each name. U, V and W are urgent, L is low, and the others are normal.
pub fn Studio.new(names: Str = "", boundaries_a_frame: u16 = 1) -> Studio {
  Studio.start(names, width: boundaries_a_frame * pitch, speed: boundaries_a_frame * pitch)
}

// The same, but three headlines fit on screen, and there are several frames between boundaries.
pub fn Studio.slow(names: Str) -> Studio { Studio.start(names, width: 3 * pitch, speed: 1) }

fn Studio.start(names: Str, width: u16, speed: u16) -> Studio {
  glyphs = "ABCDEFLUVWXY0123456789".char_list()
    .map(char => Glyph { char, width: 1, advance: 1, pixels: [0xf0] })

  ticker = either_ticker(Font(1, glyphs), Settings { width, speed, gap })
  var studio = Studio { ticker, speed }
  for name in names.chars { studio.add(name) }
  studio
}

fn Studio.text_of(self, name: Char) -> Text { "{name}{(@wordings.get(name) else 0) % 10}" }

table usual_priority(name: Char) -> Priority {
  'U'..='W' => :urgent
  'L'       => :low
  else      => :normal
}

pub fn Studio.add(edit self, name: Char, starts: Moment? = none, interval: Duration? = none) {
  headline = Headline { text: @text_of(name), priority: usual_priority(name), starts, interval }
  @ids[name] = @ticker.add(headline)
}

// Keeps the wording. The headline gets its usual priority, unless another is given.
pub fn Studio.correct(
  edit self,
  name: Char,
  starts: Moment? = none,
  interval: Duration? = none,
  priority: Priority? = none,
) {
  @ticker.correct(@ids[name], Headline {
    text: @text_of(name),
    priority: priority else usual_priority(name),
    starts,
    interval,
  })
}

pub fn Studio.reword(
  edit self,
  name: Char,
  starts: Moment? = none,
  interval: Duration? = none,
  priority: Priority? = none,
) {
  @wordings.increment(name)
  @correct(name, starts, interval, priority)
}

pub fn Studio.reword_each(edit self, names: Str) {
  for name in names.chars { @reword(name) }
}

pub fn Studio.cue(edit self, name: Char) { @ticker.cue(@ids[name]) }

// Plays a frame each second, and returns the names that began in each, with a dash for none.
pub fn Studio.play(edit self, frames: Size) -> Text {
  List.filled_by(frames, _ => @play_frame()).join(" ")
}

pub fn Studio.play_frame(edit self) -> Text {
  began = @began_at(@now)
  @now += 1s
  if began.is_empty() { "-" } else { names_of(began) }
}

// Plays frames with the clock stopped until that many headlines have begun, and returns their
// names. No boundary may go unused.
pub fn Studio.play_trips(edit self, trips: Size) -> Text {
  var names = ""
  while names.size < trips {
    names.add(names_of(@began_at(@now)))
    expect @next_column >= @ticker.frame_count * @speed
  }

  names
}

// Plays one frame at the given time, and returns the headlines that began, as the log has them.
// Each has to be in its latest wording, and one gap after the last unless the strip was idle.
pub fn Studio.began_at(edit self, time: Moment) -> List<Headline> {
  @next_column = max(@next_column, @ticker.frame_count * @speed)
  began = @ticker.next_frame(time).filter(entry => entry.event is :began)
  for entry in began {
    (name, text) = (name_of(entry.headline), entry.headline.text)
    if @ids.any((_, id) => id == entry.id) { expect text == @text_of(name) }
    expect entry.frame == @next_column / @speed
    @next_column += text.size + gap
  }

  began.map(entry => entry.headline)
}

fn name_of(headline: Headline) -> Char { Char(headline.text[0]) }

fn names_of(headlines: [Headline]) -> Text {
  headlines.map(headline => "{name_of(headline)}").join("")
}
