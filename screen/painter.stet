// Turns the headlines on screen into each frame's pictures. Only this module has to work out
// where a ticker keeps its frame.
//
// Callers of a plain ticker read its frame from the field `strip`, so the ticker has to own that,
// and lends it to each call here. A sliding ticker's frame is on a reel, and its strip stays empty.

import ../picture/font { Font }
import ../picture/lettering { Pen }
import ../picture/palette { background_of }
import ../picture/reel { Reel }
import ../picture/strip { Pictures, Strip, edge_width, fill, has_frame, pictures_at }
import ../picture/tape { Tape }
import ../schedule/crawl { Airing, Changes, Crawl, moved }
import ../ticker { Settings }
import ./feed { advance_tape, is_fed, window_is_complete }
import ./repaint {
  Past, holds_all, other_rows_are_plain, repaint_reel, repaint_strip, rows_used_by, shows,
}
import ./view { are_lettered, colors_scroll, is_moved }

pub type Painter {
  // Where the newest airing's letters have been stamped up to.
  pen: Pen,
  tape: Tape,
  reel: Reel?,
}

// The planes that have the latest frame, and the byte at which it starts in each.
data Frame { planes: read Strip, origin: Size }

pub fn Painter.new(font: Font, settings: Settings, is_sliding: Bool) -> Painter {
  tape = Tape(font, edge_width(settings.width, settings.speed))
  reel = if is_sliding { some(Reel(settings.width, font.height, settings.speed)) } else { none }
  Painter { pen: Pen(), tape, reel }
}

// Whatever only reads a frame gets it from here, in one shape for both kinds of ticker.
fn Painter.frame(self, strip: Strip) -> Frame {
  reel = @reel else return Frame { planes: strip, origin: 0 }
  Frame { planes: reel.planes, origin: reel.origin }
}

pub fn Painter.pictures(self, strip: Strip) -> Pictures {
  proved require @has_whole_frame(strip)

  frame = @frame(strip)
  pictures_at(frame.planes, frame.origin)
}

// Paints the frame that the crawl has just reached. In the last one, the airings were `before`.
pub fn Painter.paint(
  edit self,
  edit strip: Strip,
  font: Font,
  settings: Settings,
  crawl: Crawl,
  changes: Changes,
  is_first_frame: Bool,
  before: ProofOnly<List<Airing>>,
) {
  proved require crawl.width == settings.width and crawl.speed == settings.speed
  proved require are_lettered(font, before) and are_lettered(font, crawl.airings)
  proved require are_changes_since(before, changes, crawl)
  proved require @has_letters(font, before, settings) and @has_planes(strip, font, settings)
  proved require if is_first_frame {
    before.is_empty()
  } else {
    @shows(strip, font, before, settings)
  }

  claim @has_letters(font, crawl.airings, settings) and @has_planes(strip, font, settings)
  claim @shows(strip, font, crawl.airings, settings) and @is_sliding() == (old self).is_sliding()
  claim is_moved(font, before, crawl.airings, settings)

  kept = crawl.airings.size - changes.began.size
  advance_tape(edit @tape, edit @pen, font, crawl, kept, before)

  // The other rows were plain background in the last frame, and still are.
  rows =
    rows_used_by(changes.ended, font, settings).span(rows_used_by(crawl.airings, font, settings))
  proof {
    other_rows_are_plain(rows, font, before, settings)
    other_rows_are_plain(rows, font, crawl.airings, settings)
    colors_scroll(font, before, crawl.airings, kept, settings)
    window_is_complete(@tape, @pen, font, crawl.airings, settings.width)
  }

  spec past = Past { font, airings: before }
  if edit @reel is some(reel) {
    if is_first_frame { fill(edit reel.planes, 0, background_of(settings.palette)) }
    repaint_reel(edit reel, @tape, rows, crawl.airings, settings, proof_only(past))
  } else {
    if is_first_frame { fill(edit strip, 0, background_of(settings.palette)) }
    repaint_strip(edit strip, @tape, rows, crawl.airings, settings, proof_only(past))
  }
}

pub spec fn Painter.is_sliding(self) -> Bool { @reel is not none }

spec fn Painter.has_whole_frame(self, strip: Strip) -> Bool {
  has_frame(@frame(strip).planes, @frame(strip).origin)
}

// Whether the tape and the pen between them have just the letters of these airings.
pub spec fn Painter.has_letters(self, font: Font, airings: [Airing], settings: Settings) -> Bool {
  @tape.suits(font)
    and settings.speed <= @tape.width <= settings.width
    and is_fed(@tape, @pen, font, airings, settings.width, settings.width)
}

// Whether the frame is the right size, a reel has room to slide, and the strip has no spare bytes.
pub spec fn Painter.has_planes(self, strip: Strip, font: Font, settings: Settings) -> Bool {
  planes = @frame(strip).planes
  planes.width == settings.width
    and planes.height == font.height
    and strip.alpha.size == strip.width * strip.height
    and if @reel is some(reel) { reel.has_room(settings.speed) and strip.alpha.is_empty() }
}

// Whether every pixel is what viewers should see, and a reel has only background to slide onto.
pub spec fn Painter.shows(
  self,
  strip: Strip,
  font: Font,
  airings: [Airing],
  settings: Settings,
) -> Bool {
  frame = @frame(strip)
  shows(frame.planes, frame.origin, font, airings, settings)
    and if @reel is some(reel) { reel.is_clear_after_frame(background_of(settings.palette)) }
}

// Whether the crawl is one frame on from `before`, and these are the airings that left and entered.
spec fn are_changes_since(before: [Airing], changes: Changes, crawl: Crawl) -> Bool {
  (every airing in before { airing.right() > 0 })
    and identical(changes.ended + crawl.airings, moved(before, crawl.speed) + changes.began)
    and changes.ended.size <= before.size
    and (every airing in changes.ended { airing.right() <= 0 })
    and every airing in changes.began { airing.left >= crawl.width - crawl.speed }
}
