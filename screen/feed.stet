// Stamps each headline's letters on the tape as they come on screen.

import ../picture/font { Font }
import ../picture/lettering { Pen, nothing_is_behind }
import ../picture/pixels { Point }
import ../picture/tape { Tape }
import ../schedule/crawl { Airing, Crawl }
import ./view { are_lettered, is_next_frame, is_scrolled, level_on, levels_scroll }

// Scrolls the tape to match the crawl, and stamps the letters that are coming on screen. The first
// `kept` airings were on screen in the last frame, when the airings were `before`.
pub fn advance_tape(
  edit tape: Tape,
  edit pen: Pen,
  font: Font,
  crawl: Crawl,
  kept: Size,
  before: ProofOnly<List<Airing>>,
) {
  proved require tape.suits(font) and crawl.speed <= tape.width <= crawl.width
  proved require are_lettered(font, before) and are_lettered(font, crawl.airings)
  proved require is_next_frame(before, crawl.airings, kept, crawl.width, crawl.speed)
  proved require is_fed(tape, pen, font, before, crawl.width, crawl.width)
  claim is_fed(tape, pen, font, crawl.airings, crawl.width, crawl.width)

  airings = crawl.airings[..]
  tape.scroll(crawl.speed)
  proof feed_scrolls(old tape, tape, pen, font, before, airings[..kept], crawl.width, crawl.speed)
  if kept > 0 {
    write_last(
      edit tape,
      edit pen,
      font,
      airings[..kept],
      crawl.width,
      proof_only(crawl.width - crawl.speed),
    )
  }

  for i in kept..airings.size {
    // Each airing is stamped whole before the pen moves on to the next.
    invariant is_fed(tape, pen, font, airings[..i], crawl.width, crawl.width)

    spec last_pen = pen
    pen = airings[i].lettering.pen()
    proof feed_begins(tape, last_pen, pen, font, airings[..i + 1], crawl.width)
    write_last(
      edit tape,
      edit pen,
      font,
      airings[..i + 1],
      crawl.width,
      proof_only(airings[i].left),
    )
  }
}

// Stamps the last airing's letters, from the column `done` to the right edge of the screen.
fn write_last(
  edit tape: Tape,
  edit pen: Pen,
  font: Font,
  airings: [Airing],
  width: u16,
  done: ProofOnly<Int>,
) {
  proved require tape.suits(font) and width - tape.width <= done and not airings.is_empty()
  proved require is_fed(tape, pen, font, airings, width, done)
  claim is_fed(tape, pen, font, airings, width, width)

  airing = airings[airings.size - 1]
  entered = width - airing.left
  while pen.next_letter(font, airing.headline.text, entered) is some((sprite, x)) {
    invariant is_fed(tape, pen, font, airings, width, done)
    decreases airing.headline.text.size - pen.at

    tape.stamp(font, sprite, tape.width - entered + x)
  }
}

// Whether the tape has just the airings' ink, but for the letters that the pen has yet to write.
// Those are the last airing's, and start at or after the column `done`.
pub spec fn is_fed(
  tape: Tape,
  pen: Pen,
  font: Font,
  airings: [Airing],
  width: Int,
  done: Int,
) -> Bool {
  opaque
  edge = width - tape.width
  (if airings.last() is some(last) {
    pen.is_past(font, last.headline.text, done - last.left)
  } else {
    true
  })
    and every p: Point {
      if p.x >= edge {
        level_on(font, airings, p)
          == max(tape.level(p.right_by(-edge)), unwritten(pen, font, airings, p))
      }
    }
}

spec fn unwritten(pen: Pen, font: Font, airings: [Airing], p: Point) -> Int {
  last = airings.last() else return 0
  pen.level_to_come(font, last.headline.text, p.right_by(-last.left))
}

// Whether the tape's window has all the ink that's in the screen's last columns.
pub spec fn has_window(tape: Tape, font: Font, airings: [Airing], width: Int) -> Bool {
  edge = width - tape.width
  every p: Point {
    if edge <= p.x < width { tape.level(p.right_by(-edge)) == level_on(font, airings, p) }
  }
}

pub proof fn window_is_complete(tape: Tape, pen: Pen, font: Font, airings: [Airing], width: Int) {
  require is_fed(tape, pen, font, airings, width, width)
  claim has_window(tape, font, airings, width)

  prove every p: Point {
    if p.x < width { unwritten(pen, font, airings, p) == 0 }
  } by {
    if p.x < width and airings.last() is some(last) {
      nothing_is_behind(pen, font, last.headline.text, width - last.left, p.right_by(-last.left))
    }
  }
}

// The tape lacks nothing beyond the screen either, if no airing reaches there.
proof fn tape_is_complete(
  tape: Tape,
  pen: Pen,
  font: Font,
  airings: [Airing],
  width: Int,
  p: Point,
) {
  require is_fed(tape, pen, font, airings, width, width), width - tape.width <= p.x
  require are_lettered(font, airings), every airing in airings { airing.right() <= width }
  claim tape.level(p.right_by(tape.width - width)) == level_on(font, airings, p)

  if p.x < width { window_is_complete(tape, pen, font, airings, width) }
}

proof fn feed_scrolls(
  was: Tape,
  tape: Tape,
  pen: Pen,
  font: Font,
  before: [Airing],
  kept: [Airing],
  width: Int,
  speed: Int,
) {
  require 0 <= speed <= tape.width <= width, tape.width == was.width
  require every p: Point {
    if p.x >= 0 { tape.level(p) == was.level(p.right_by(speed)) }
  }

  require are_lettered(font, before), is_scrolled(before, kept, speed)
  require is_fed(was, pen, font, before, width, width)
  claim is_fed(tape, pen, font, kept, width, if kept.is_empty() { width } else { width - speed })

  edge = width - tape.width
  prove every p: Point {
    if p.x >= edge {
      level_on(font, kept, p) == max(tape.level(p.right_by(-edge)), unwritten(pen, font, kept, p))
    }
  } by {
    levels_scroll(font, before, kept, speed, p)
  }
}

proof fn feed_begins(
  tape: Tape,
  last_pen: Pen,
  pen: Pen,
  font: Font,
  airings: [Airing],
  width: Int,
) {
  require not airings.is_empty(), are_lettered(font, airings)
  require is_fed(tape, last_pen, font, airings[..airings.size - 1], width, width)
  require every i in 0..airings.size - 1 { airings[i].right() <= width }
  require pen == airings[airings.size - 1].lettering.pen()
  claim is_fed(tape, pen, font, airings, width, airings[airings.size - 1].left)

  edge = width - tape.width
  prove every p: Point {
    if p.x >= edge {
      level_on(font, airings, p)
        == max(tape.level(p.right_by(-edge)), unwritten(pen, font, airings, p))
    }
  } by {
    tape_is_complete(tape, last_pen, font, airings[..airings.size - 1], width, p)
  }
}
