// Says what viewers should see, given the headlines on screen. It's only here for the claims.

import ../picture/font { Font }
import ../picture/lettering { ink_is_inside }
import ../picture/palette { Color, Palette, color_of }
import ../picture/pixels { Point }
import ../schedule/crawl { Airing }
import ../ticker { Settings }

// The color and transparency of a point of the screen.
pub spec fn color_on(font: Font, airings: [Airing], settings: Settings, p: Point) -> Color {
  color_of(palette_at(airings, settings, p.x), level_on(font, airings, p))
}

pub spec fn palette_at(airings: [Airing], settings: Settings, x: Int) -> Palette {
  if is_urgent_at(airings, x) { settings.urgent_palette } else { settings.palette }
}

spec fn is_urgent_at(airings: [Airing], x: Int) -> Bool {
  any airing in airings {
    airing.headline.priority is :urgent and airing.left <= x < airing.right()
  }
}

// The level of the lettering at a point of the screen, or beyond its edges.
pub spec fn level_on(font: Font, airings: [Airing], p: Point) -> Int {
  claim 0 <= result < 16
  claim every airing in airings { airing_level(font, airing, p) <= result }
  claim result == 0 or any airing in airings { airing_level(font, airing, p) == result }

  last = airings.last() else return 0
  max(level_on(font, airings[..airings.size - 1], p), airing_level(font, last, p))
}

pub spec fn airing_level(font: Font, airing: Airing, p: Point) -> Int {
  airing.lettering.level(font, airing.headline.text, p.right_by(-airing.left))
}

pub spec fn are_lettered(font: Font, airings: [Airing]) -> Bool {
  every airing in airings { airing.is_lettered_in(font) }
}

// Whether `kept` is what's left on screen once `before` has moved by `distance`.
pub spec fn is_scrolled(before: [Airing], kept: [Airing], distance: Int) -> Bool {
  gone = before.size - kept.size
  gone >= 0 and (every i in 0..gone { before[i].right() <= distance }) and every i, airing in kept {
    was = before[gone + i]
    airing.left == was.left - distance
      and airing.headline == was.headline
      and airing.lettering == was.lettering
  }
}

// Whether `after` is a frame on from `before`, and all but the first `kept` of them are new.
pub spec fn is_next_frame(
  before: [Airing],
  after: [Airing],
  kept: Int,
  width: Int,
  speed: Int,
) -> Bool {
  0 <= kept <= after.size
    and is_scrolled(before, after[..kept], speed)
    and every i in kept..after.size { after[i].left >= width - speed }
}

// Any ink belongs to an airing, and is inside its lettering.
pub proof fn ink_has_owner(font: Font, airings: [Airing], p: Point) {
  require are_lettered(font, airings)
  claim level_on(font, airings, p) == 0 or any airing in airings {
    airing.left <= p.x < airing.right() and airing.lettering.rows.has(p.y)
  }

  if airings.first_where(airing => airing_level(font, airing, p) > 0) is some(airing) {
    ink_is_inside(font, airing.headline.text, airing.lettering, p.right_by(-airing.left))
  }
}

pub proof fn levels_scroll(font: Font, before: [Airing], kept: [Airing], distance: Int, p: Point) {
  require are_lettered(font, before), is_scrolled(before, kept, distance), p.x >= 0
  claim level_on(font, kept, p) == level_on(font, before, p.right_by(distance))
  decreases kept.size

  if kept.is_empty() {
    ink_has_owner(font, before, p.right_by(distance))
  } else {
    levels_scroll(font, before[..before.size - 1], kept[..kept.size - 1], distance, p)
  }
}

// Whatever begins or ends, the rest of the picture just moves.
pub proof fn colors_scroll(
  font: Font,
  before: [Airing],
  after: [Airing],
  kept: Int,
  settings: Settings,
) {
  require are_lettered(font, before), are_lettered(font, after)
  require is_next_frame(before, after, kept, settings.width, settings.speed)
  claim is_moved(font, before, after, settings)

  prove every p: Point {
    if 0 <= p.x < settings.width - settings.speed {
      color_on(font, after, settings, p)
        == color_on(font, before, settings, p.right_by(settings.speed))
    }
  } by {
    if 0 <= p.x < settings.width - settings.speed {
      levels_scroll(font, before, after[..kept], settings.speed, p)
      later_ones_add_nothing(font, after, kept, p)
    }
  }
}

pub spec fn is_moved(font: Font, before: [Airing], after: [Airing], settings: Settings) -> Bool {
  every p: Point {
    if 0 <= p.x < settings.width - settings.speed {
      color_on(font, after, settings, p)
        == color_on(font, before, settings, p.right_by(settings.speed))
    }
  }
}

proof fn later_ones_add_nothing(font: Font, airings: [Airing], count: Int, p: Point) {
  require 0 <= count <= airings.size, are_lettered(font, airings)
  require every i in count..airings.size { airings[i].left > p.x }
  claim level_on(font, airings, p) == level_on(font, airings[..count], p)
  decreases airings.size

  if count < airings.size {
    last = airings[airings.size - 1]
    ink_is_inside(font, last.headline.text, last.lettering, p.right_by(-last.left))
    later_ones_add_nothing(font, airings[..airings.size - 1], count, p)
  }
}
