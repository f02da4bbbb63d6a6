// Says what viewers should see, given the headlines on screen. It's only here for the claims.

import ../picture/font { Font }
import ../picture/lettering { ink_is_inside }
import ../picture/pixels { Point }
import ../schedule/crawl { Airing, moved }

// The level of the lettering at a point of the screen, or beyond its edges.
pub spec fn level_on(font: Font, airings: [Airing], p: Point) -> Int {
  claim 0 <= result < 16
  claim every airing in airings { airing_level(font, airing, p) <= result }
  claim result == 0 or any airing in airings { airing_level(font, airing, p) == result }

  last = airings.last() else return 0
  max(level_on(font, airings[..airings.size - 1], p), airing_level(font, last, p))
}

pub spec fn airing_level(font: Font, airing: Airing, p: Point) -> Int {
  airing.lettering.level(font, airing.headline.text, p.right_by(-airing.left))
}

pub spec fn are_lettered(font: Font, airings: [Airing]) -> Bool {
  every airing in airings { airing.is_lettered_in(font) }
}

// Whether `kept` is what's left on screen once `before` has moved by `distance`.
pub spec fn is_scrolled(before: [Airing], kept: [Airing], distance: Int) -> Bool {
  gone = before.size - kept.size
  gone >= 0 and (every i in 0..gone { before[i].right() <= distance }) and every i, airing in kept {
    was = before[gone + i]
    airing.left == was.left - distance
      and airing.headline == was.headline
      and airing.lettering == was.lettering
  }
}

// Any ink belongs to an airing, and is inside its lettering.
pub proof fn ink_has_owner(font: Font, airings: [Airing], p: Point) {
  require are_lettered(font, airings)
  claim level_on(font, airings, p) == 0 or any airing in airings {
    airing.left <= p.x < airing.right() and airing.lettering.rows.has(p.y)
  }

  if airings.first_where(airing => airing_level(font, airing, p) > 0) is some(airing) {
    ink_is_inside(font, airing.headline.text, airing.lettering, p.right_by(-airing.left))
  }
}

pub proof fn levels_scroll(font: Font, before: [Airing], kept: [Airing], distance: Int, p: Point) {
  require are_lettered(font, before), is_scrolled(before, kept, distance), p.x >= 0
  claim level_on(font, kept, p) == level_on(font, before, p.right_by(distance))
  decreases kept.size

  if kept.is_empty() {
    ink_has_owner(font, before, p.right_by(distance))
  } else {
    levels_scroll(font, before[..before.size - 1], kept[..kept.size - 1], distance, p)
  }
}
