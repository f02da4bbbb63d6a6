// Plays both kinds of ticker a frame a second, with headlines that are named by letters.

import ticker { Font, Glyph, Headline, HeadlineId, Priority, Settings, Ticker }
import ./fixtures { either_ticker }

// A headline is a letter for its name and a digit for its wording. With its gap, it takes this many
// columns.
const pitch = 4

pub type Studio {
  pub ticker: Ticker,
  pub readonly ids: Map<Char, HeadlineId> = Map(),
  wordings: Map<Char, Int> = Map(),
  // The time of the next frame.
  pub now: Moment = at(0),
}

pub fn at(second: Int) -> Moment { Moment.epoch() + 1s * second }

// Adds a headline for each name. U, V and W are urgent, L is low, and the others are normal.
pub fn Studio.new(names: Str = "", boundaries_a_frame: u16 = 1) -> Studio {
  glyphs = "ABCDEFLUVWXY0123456789".char_list()
    .map(char => Glyph { char, width: 1, advance: 1, pixels: [0xf0] })

  speed = boundaries_a_frame * pitch
  (font, settings) = (Font(1, glyphs), Settings { width: speed, speed, gap: pitch - 2 })
  ticker = either_ticker(font, settings)
  var studio = Studio { ticker }
  for name in names.chars { studio.add(name) }
  studio
}

fn Studio.draft(self, name: Char) -> Headline {
  priority = match name {
    'U'..='W' => Priority.urgent
    'L' => :low
    else => :normal
  }

  Headline { text: "{name}{(@wordings.get(name) else 0) % 10}", priority }
}

pub fn Studio.add(edit self, name: Char, starts: Moment? = none, interval: Duration? = none) {
  @ids[name] = @ticker.add(Headline { ..@draft(name), starts, interval })
}

pub fn Studio.correct(edit self, name: Char, starts: Moment? = none, interval: Duration? = none) {
  @ticker.correct(@ids[name], Headline { ..@draft(name), starts, interval })
}

pub fn Studio.reword(edit self, name: Char, starts: Moment? = none, interval: Duration? = none) {
  @wordings.increment(name)
  @correct(name, starts, interval)
}

pub fn Studio.cue(edit self, name: Char) { @ticker.cue(@ids[name]) }

// Plays a frame each second, and returns the names that began in each, with a dash for none.
pub fn Studio.play(edit self, frames: Size) -> Text {
  List.filled_by(frames, _ => @play_frame()).join(" ")
}

pub fn Studio.play_frame(edit self) -> Text {
  began = @ticker.next_frame(@now).filter(entry => entry.event is :began)
  @now += 1s
  if began.is_empty() {
    "-"
  } else {
    began.map(entry => "{Char(entry.headline.text[0])}").join("")
  }
}

// Plays one frame at the given time, and returns the headlines that began, as the log has them.
pub fn Studio.began_at(edit self, time: Moment) -> List<Headline> {
  @ticker.next_frame(time).filter(entry => entry.event is :began).map(entry => entry.headline)
}
