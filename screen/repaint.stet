// Makes each frame's pictures from the last frame's and the tape.

import ../picture/font { Font }
import ../picture/palette { background_of, color_of }
import ../picture/pixels { Point }
import ../picture/reel { Reel }
import ../picture/rows { Rows, no_rows }
import ../picture/strip { Strip, can_paint, has_frame, is_on, is_same_size, paint, pixel_of, shift }
import ../picture/tape { Tape }
import ../schedule/crawl { Airing, are_spaced }
import ../ticker { Settings }
import ./feed { has_window }
import ./view { are_lettered, color_on, ink_has_owner, is_moved, level_on, palette_at }

// What the last frame was made from.
pub spec data Past { font: Font, airings: List<Airing> }

// Returns the rows in which these airings may differ from the usual background.
pub fn rows_used_by(airings: [Airing], font: Font, settings: Settings) -> Rows {
  proved require are_lettered(font, airings)
  claim result.bottom <= font.height and holds_all(result, airings, font, settings)

  var rows = no_rows
  for airing in airings {
    if airing.headline.priority is :urgent
        and background_of(settings.urgent_palette) != background_of(settings.palette) {
      return Rows { top: 0, bottom: font.height }
    }

    rows = rows.span(airing.lettering.rows)
  }

  rows
}

// Moves the frame, of which only these rows aren't background, and paints what has come on screen.
pub fn repaint_strip(
  edit strip: Strip,
  tape: Tape,
  rows: Rows,
  airings: [Airing],
  settings: Settings,
  past: ProofOnly<Past>,
) {
  proved require can_repaint(strip, 0, tape, rows, airings, settings, past)
  claim is_same_size(old strip, strip) and shows(strip, 0, past.font, airings, settings)

  if rows.is_empty() { return }
  shift(edit strip, rows, settings.speed)
  paint_edge(edit strip, 0, tape, rows, airings, settings)
}

// Does the same for a sliding ticker.
pub fn repaint_reel(
  edit reel: Reel,
  tape: Tape,
  rows: Rows,
  airings: [Airing],
  settings: Settings,
  past: ProofOnly<Past>,
) {
  spec background = background_of(settings.palette)
  proved require can_repaint(reel.planes, reel.origin, tape, rows, airings, settings, past)
  proved require reel.has_room(settings.speed) and reel.is_clear_after_frame(background)
  claim is_same_size(old reel.planes, reel.planes)
    and shows(reel.planes, reel.origin, past.font, airings, settings)
  claim reel.has_room(settings.speed) and reel.is_clear_after_frame(background)

  if rows.is_empty() { return }
  stale = reel.slide(rows, settings.speed, background_of(settings.palette))
  paint_edge(edit reel.planes, reel.origin, tape, stale, airings, settings)
}

// Paints the tape's window on the right edge of the strip. Each urgent headline has its own
// palette, and everything between them has the usual one.
fn paint_edge(
  edit target: Strip,
  origin: Size,
  tape: Tape,
  rows: Rows,
  airings: [Airing],
  settings: Settings,
) {
  proved require can_paint(target, origin, tape, rows) and are_spaced(airings, 0)
  proved require every airing in airings { airing.left < target.width }
  claim has_edge(old target, target, origin, tape, rows, tape.width, airings, settings)

  edge = target.width - tape.width
  var painted = 0
  for count, airing in airings {
    invariant 0 <= painted <= tape.width
      and has_edge(old target, target, origin, tape, rows, painted, airings, settings)
    invariant painted == 0 or every i in count..airings.size { edge + painted <= airings[i].left }
    invariant every i in 0..count {
      airings[i].headline.priority is not :urgent
        or min(airings[i].right(), target.width) <= edge + painted
    }

    if airing.headline.priority is not :urgent or airing.right() <= edge { continue }
    (start, end) = (max(airing.left - edge, 0), min(airing.right() - edge, tape.width))
    paint(edit target, origin, tape, rows, painted, start, settings.palette)
    paint(edit target, origin, tape, rows, start, end, settings.urgent_palette)
    painted = end
  }

  paint(edit target, origin, tape, rows, painted, tape.width, settings.palette)
}

// Whether the frame that starts at the byte `origin` is just what viewers should see.
pub spec fn shows(
  strip: Strip,
  origin: Int,
  font: Font,
  airings: [Airing],
  settings: Settings,
) -> Bool {
  opaque
  every p: Point {
    if is_on(strip, p) {
      pixel_of(strip, origin, p) == color_on(font, airings, settings, p)
    }
  }
}

spec fn can_repaint(
  strip: Strip,
  origin: Int,
  tape: Tape,
  rows: Rows,
  airings: [Airing],
  settings: Settings,
  past: Past,
) -> Bool {
  has_frame(strip, origin)
    and strip.width == settings.width
    and strip.height == past.font.height
    and settings.speed <= tape.width <= strip.width
    and rows.bottom <= tape.height
    and tape.height == strip.height
    and are_spaced(airings, 0)
    and (every airing in airings { airing.left < strip.width })
    and shows(strip, origin, past.font, past.airings, settings)
    and is_moved(past.font, past.airings, airings, settings)
    and has_window(tape, past.font, airings, strip.width)
    and is_plain_outside(rows, past.font, past.airings, settings)
    and is_plain_outside(rows, past.font, airings, settings)
}

// Whether the rows have all of the airings' ink, and any background that isn't the usual one.
pub spec fn holds_all(rows: Rows, airings: [Airing], font: Font, settings: Settings) -> Bool {
  has_band = color_of(settings.urgent_palette, 0) != color_of(settings.palette, 0)
  every airing in airings {
    if airing.headline.priority is :urgent and has_band {
      rows.top == 0 and rows.bottom >= font.height
    } else {
      rows.top <= airing.lettering.rows.top and airing.lettering.rows.bottom <= rows.bottom
    }
  }
}

// Whether the window's first `count` columns have been painted, and nothing else has.
spec fn has_edge(
  before: Strip,
  after: Strip,
  origin: Int,
  tape: Tape,
  rows: Rows,
  count: Int,
  airings: [Airing],
  settings: Settings,
) -> Bool {
  edge = before.width - tape.width
  is_same_size(before, after) and every p: Point {
    if 0 <= p.x < before.width {
      pixel_of(after, origin, p)
        == if rows.has(p.y) and 0 <= p.x - edge < count {
          some(color_of(palette_at(airings, settings, p.x), tape.level(p.right_by(-edge))))
        } else {
          pixel_of(before, origin, p)
        }
    }
  }
}

pub spec fn is_plain_outside(
  rows: Rows,
  font: Font,
  airings: [Airing],
  settings: Settings,
) -> Bool {
  every p: Point {
    if 0 <= p.y < font.height and not rows.has(p.y) {
      color_on(font, airings, settings, p) == color_of(settings.palette, 0)
    }
  }
}

pub proof fn other_rows_are_plain(rows: Rows, font: Font, airings: [Airing], settings: Settings) {
  require are_lettered(font, airings), holds_all(rows, airings, font, settings)
  claim is_plain_outside(rows, font, airings, settings)

  prove every p: Point {
    if 0 <= p.y < font.height and not rows.has(p.y) { level_on(font, airings, p) == 0 }
  } by {
    ink_has_owner(font, airings, p)
  }
}
