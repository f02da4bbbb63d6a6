// Which headlines are on screen, and where. Columns count from the screen's left edge.

import ../picture/font { Font }
import ../picture/lettering { Lettering }
import ./queue { Headline, HeadlineId, Queue, Turn }

// One trip of a headline across the screen. It has its own copy of the headline, which is why
// nothing that happens to the queue can change it.
pub data Airing { id: HeadlineId, headline: Headline, lettering: Lettering, left: Int }

// The airings that left the screen in one frame, and those that entered it.
pub data Changes { ended: List<Airing>, began: List<Airing> }

pub type Crawl {
  pub readonly width: u16,
  pub readonly speed: u16,
  pub readonly gap: u16,
  pub readonly airings: List<Airing> = [],
  // The first column at which another headline may start.
  pub readonly boundary: Int = 0,
}
  claim every airing in @airings { airing.right() + @gap <= @boundary }
  claim are_spaced(@airings, @gap)

// The column after its last.
pub fn Airing.right(self) -> Int { @left + @lettering.width }

pub fn Crawl.new(width: u16, speed: u16, gap: u16) -> Crawl { Crawl { width, speed, gap } }

// Moves on by one frame, which airs at the given time.
pub fn Crawl.advance(edit self, edit queue: Queue, font: Font, now: Moment) -> Changes {
  // Every airing moves by the speed and is otherwise the same, and each that comes or goes is
  // reported.
  claim identical(result.ended + @airings, moved(old @airings, @speed) + result.began)
  claim every airing in result.ended { airing.right() <= 0 }

  // A headline only begins in the columns that have just come on screen, so it never pops up.
  claim every airing in result.began { @width - @speed <= airing.left < @width }
  claim every airing in result.began {
    (old queue).offers(airing.id, airing.headline) and not airing.headline.has_expired(now)
  }

  claim if (old self).reaches_boundary() and (old queue).has_breaking(now) {
    result.began.first() is some(first) and (old queue).is_first_breaking(first.id, now)
  }

  claim if not (old self).reaches_boundary() {
    result.began.is_empty() and queue.is_unexpired_part_of(old queue, now)
  }

  claim every id, _ in queue.entries { (old queue).has(id) }

  queue.drop_expired(now)
  ended = @scroll()
  Changes { ended, began: @fill(edit queue, font) }
}

// Moves everything to the left, and returns the airings that have left the screen.
fn Crawl.scroll(edit self) -> List<Airing> {
  claim identical(result + @airings, moved(old @airings, @speed))
  claim every airing in result { airing.right() <= 0 }
  claim @boundary == max(old @boundary, @width) - @speed

  // While there's nothing to air, the boundary waits at the right edge.
  @boundary = max(@boundary, @width) - @speed
  for edit airing in @airings { airing.left -= @speed }

  count = @airings.find_where(airing => airing.right() > 0) else @airings.size
  ended = copy @airings[..count]
  @airings.remove_range(0, count)
  ended
}

// Begins a headline at each boundary that has come on screen. Choosing this late is what lets an
// edit take effect right up to the frame in which a headline's first column airs.
fn Crawl.fill(edit self, edit queue: Queue, font: Font) -> List<Airing> {
  claim identical(@airings, old @airings + result)
  claim every airing in result {
    old @boundary <= airing.left < @width and (old queue).offers(airing.id, airing.headline)
  }

  claim if old @boundary < @width and not (old queue).entries.is_empty() {
    result.first() is some(first) and (old queue).is_next(first.id)
  }

  claim if old @boundary >= @width { result.is_empty() and identical(queue, old queue) }
  claim every id, entry in queue.entries { (old queue).offers(id, entry.headline) }

  var began = List<Airing>()
  while @boundary < @width {
    invariant if began.first() is some(first) {
      (old queue).is_next(first.id)
    } else {
      identical(queue, old queue)
    }

    Turn { id, headline } = queue.take_turn() else break
    lettering = Lettering(font, headline.text) catch _ { panic("the text was checked when queued") }
    airing = Airing { id, headline, lettering, left: @boundary }
    @boundary = airing.right() + @gap
    @airings.push(airing)
    began.push(airing)
  }

  began
}

// Whether the next frame has a headline boundary. Every frame does while the ticker is idle.
pub spec fn Crawl.reaches_boundary(self) -> Bool { @speed > 0 and @boundary - @speed < @width }

pub spec fn moved(airings: [Airing], distance: Int) -> [Airing] {
  airings.map(airing => Airing { ..airing, left: airing.left - distance })
}

spec fn are_spaced(airings: [Airing], gap: Int) -> Bool {
  every i in 1..airings.size { airings[i - 1].right() + gap <= airings[i].left }
}
