// Which headlines are on screen, and where. Columns count from the screen's left edge.

import ../picture/font { Font }
import ../picture/lettering { Lettering, can_show }
import ./follow_ups { keeps_follow_ups_apart, next_turn_is_apart, remembers_trips }
import ./headline { Headline, HeadlineId }
import ./queue { Queue, Turn, first_of_unexpired }
import ./turns { records, uses_cue_once }
import ./waiting { keeps_its_place, place_among_unexpired, places_after_turn }

// This has room for the widest lettering on either side of the screen.
pub type Column = Int where -(1 << 57) <= it <= 1 << 57

// One trip of a headline across the screen. It has its own copy of the headline, which is why
// nothing that happens to the queue can change it.
pub data Airing { id: HeadlineId, headline: Headline, lettering: Lettering, left: Column }

// The airings that left the screen in one frame, and those that entered it.
pub data Changes { ended: List<Airing>, began: List<Airing> }

pub type Crawl {
  pub readonly width: u16,
  pub readonly speed: u16,
  pub readonly gap: u16,
  pub readonly airings: List<Airing> = [],
  // The first column at which another headline may start.
  pub readonly boundary: Int = 0,
} where 1 <= speed <= width
  claim every airing in @airings { airing.right() > 0 and airing.left < @width }
  claim every airing in @airings { airing.right() + @gap <= @boundary }
  claim are_spaced(@airings, @gap)

// The column after its last.
pub fn Airing.right(self) -> Int {
  // The claims about gaps, the urgent palette and the log all measure by this.
  claim result - @left == @lettering.width

  @left + @lettering.width
}

pub fn Crawl.new(width: u16, speed: u16, gap: u16) -> Crawl {
  require 1 <= speed <= width

  Crawl { width, speed, gap }
}

// Moves on by one frame, which airs at the given time.
pub fn Crawl.advance(edit self, edit queue: Queue, font: Font, now: Moment) -> Changes {
  proved require can_show_all(font, queue)

  claim every airing in result.began { airing.is_lettered_in(font) }

  // Every airing moves by the speed and is otherwise the same, and each that comes or goes is
  // reported.
  claim identical(result.ended + @airings, moved(old @airings, @speed) + result.began)
  claim identical(result.ended, moved((old self).leaving(), @speed))
  claim identical(result.began, @entering())

  // A headline only begins in the columns that have just come on screen, so it never pops up.
  claim every airing in result.began { @width - @speed <= airing.left < @width }
  claim every airing in result.began {
    (old queue).offers(airing.id, airing.headline) and airing.headline.is_live(now)
  }

  claim if (old self).reaches_boundary() and (old queue).owes_boundary(now) {
    result.began.first() is some(first) and (old queue).is_first_owed(first.id, now)
  }

  claim if (old self).reaches_boundary() and (old queue).owes_cue(now) {
    result.began.first() is some(first) and (old queue).cued == first.id
  }

  // No boundary goes unused while there's anything to air.
  claim if (old self).reaches_boundary() and (old queue).has_live(now) {
    result.began.first() is some(first) and (old queue).is_first_live(first.id, now)
  }

  claim if (old queue).has_live(now) { @boundary >= @width }
  claim are_end_to_end(result.began, (old self).next_boundary(), @boundary, @gap)

  claim if not (old self).reaches_boundary() {
    result.began.is_empty() and queue.is_same_but_for_expiry(old queue, now)
  }

  claim queue.offers_same_but_for_expiry(old queue, now) and queue.has_no_news_since(old queue)
  claim every id, entry in (old queue).entries {
    if entry.waits_among_urgent() and entry.headline.is_live(now) {
      keeps_its_place(id, ids_of(result.began), old queue, queue)
    }
  }

  claim records((old queue).history, ids_of(result.began), now, queue.history)
  claim uses_cue_once(old queue, queue)
  claim remembers_trips(old queue, ids_of(result.began), queue, now)
  claim keeps_follow_ups_apart(old queue, ids_of(result.began))

  queue.drop_expired(now)
  spec unexpired = queue
  ended = @scroll()
  spec kept = @airings
  began = @fill(edit queue, font, now)
  proof entering_is_suffix(self, kept, began)
  proof if began.first() is some(first) { first_of_unexpired(old queue, unexpired, first.id, now) }
  proof place_among_unexpired(old queue, unexpired, queue, ids_of(began), now)
  Changes { ended, began }
}

// Moves everything to the left, and returns the airings that have left the screen.
fn Crawl.scroll(edit self) -> List<Airing> {
  claim identical(result + @airings, moved(old @airings, @speed))
  claim identical(result, moved((old self).leaving(), @speed))
  claim every airing in @airings { airing.left < @width - @speed }
  claim @boundary == max(old @boundary, @width) - @speed

  // While there's nothing to air, the boundary waits at the right edge.
  @boundary = max(@boundary, @width) - @speed
  for edit airing in @airings { airing.left -= @speed }

  count = @airings.find_where(airing => airing.right() > 0) else @airings.size
  proof leaving_is_prefix(old self, count)
  ended = copy @airings[..count]
  @airings.remove_range(0, count)
  ended
}

// Begins a headline at each boundary that has come on screen. Choosing this late is what lets an
// edit take effect right up to the frame in which a headline's first column airs.
fn Crawl.fill(edit self, edit queue: Queue, font: Font, now: Moment) -> List<Airing> {
  proved require @boundary >= @width - @speed and can_show_all(font, queue)
  claim every airing in result { airing.is_lettered_in(font) }
  claim identical(@airings, old @airings + result)
  claim every airing in result {
    old @boundary <= airing.left < @width and (old queue).offers(airing.id, airing.headline)
  }

  claim every airing in result { not airing.headline.is_held(now) }
  claim if old @boundary < @width and not (old queue).is_all_held(now) {
    result.first() is some(first) and (old queue).is_first_unheld(first.id, now)
  }

  claim (old queue).is_all_held(now) or @boundary >= @width
  claim are_end_to_end(result, old @boundary, @boundary, @gap)
  claim if old @boundary >= @width { result.is_empty() and identical(queue, old queue) }
  claim queue.offers_same_as(old queue) and queue.has_no_news_since(old queue)
  claim every id, entry in (old queue).entries {
    if entry.waits_among_urgent() and not entry.headline.is_held(now) {
      keeps_its_place(id, ids_of(result), old queue, queue)
    }
  }

  claim records((old queue).history, ids_of(result), now, queue.history)
  claim uses_cue_once(old queue, queue)
  claim remembers_trips(old queue, ids_of(result), queue, now)
  claim keeps_follow_ups_apart(old queue, ids_of(result))

  var began = List<Airing>()
  while @boundary < @width {
    invariant if began.first() is some(first) {
      (old queue).is_first_unheld(first.id, now)
    } else {
      identical(queue, old queue)
    }

    // Each one has begun at the boundary that the last one left.
    invariant are_end_to_end(began, old @boundary, @boundary, @gap)

    // No edit comes between two turns in one frame, so no headline joins the urgent ones.
    invariant queue.offers_same_as(old queue) and queue.has_no_news_since(old queue)

    // The rules for a whole frame hold of its turns so far.
    invariant every id, entry in (old queue).entries {
      if entry.waits_among_urgent() and not entry.headline.is_held(now) {
        keeps_its_place(id, ids_of(began), old queue, queue)
      }
    }

    // Each turn is in the history.
    invariant records((old queue).history, ids_of(began), now, queue.history)

    // One that uses up the cue leaves none for the next boundary.
    invariant uses_cue_once(old queue, queue)

    // So the next turn is chosen as it would be in a later frame.
    invariant remembers_trips(old queue, ids_of(began), queue, now)

    // The follow-up that has just begun isn't held, so it can repeat if nothing else can go next.
    invariant keeps_follow_ups_apart(old queue, ids_of(began))

    spec (before, ids) = (queue, ids_of(began))
    Turn { id, headline } = queue.take_turn(now) else break
    proof next_turn_is_apart(old queue, ids, before, id, queue, now)
    proof places_after_turn(old queue, ids, before, id, queue, now)
    lettering = Lettering(font, headline.text) catch _ { never }
    airing = Airing { id, headline, lettering, left: @boundary }
    @boundary = airing.right() + @gap
    @airings.push(airing)
    began.push(airing)
    prove ids_of(began) == ids + [id]
  }

  began
}

pub spec fn can_show_all(font: Font, queue: Queue) -> Bool {
  every _, entry in queue.entries { can_show(font, entry.headline.text) }
}

pub spec fn Airing.is_lettered_in(self, font: Font) -> Bool {
  @lettering.is_of(font, @headline.text)
}

// Whether the next frame has a headline boundary. Every frame does while the ticker is idle.
pub spec fn Crawl.reaches_boundary(self) -> Bool { @next_boundary() < @width }

// Where the boundary will be in the next frame, before anything begins.
pub spec fn Crawl.next_boundary(self) -> Int { max(@boundary, @width) - @speed }

// The airings that the next frame will move off the screen.
pub spec fn Crawl.leaving(self) -> [Airing] {
  opaque
  @airings.filter(airing => airing.right() <= @speed)
}

// The airings whose first columns have just come on screen.
pub spec fn Crawl.entering(self) -> [Airing] {
  opaque
  @airings.filter(airing => airing.left >= @width - @speed)
}

pub spec fn moved(airings: [Airing], distance: Int) -> [Airing] {
  airings.map(airing => Airing { ..airing, left: airing.left - distance })
}

// Whether they just fill the columns start..end, with a gap after each.
pub spec fn are_end_to_end(airings: [Airing], start: Int, end: Int, gap: Int) -> Bool {
  if airings.is_empty() { return start == end }

  airings[0].left == start
    and airings[airings.size - 1].right() + gap == end
    and every i in 1..airings.size { airings[i - 1].right() + gap == airings[i].left }
}

pub spec fn ids_of(airings: [Airing]) -> [HeadlineId] { airings.map(airing => airing.id) }

pub spec fn are_spaced(airings: [Airing], gap: Int) -> Bool {
  every j in 0..airings.size {
    every i in 0..j { airings[i].right() + gap <= airings[j].left }
  }
}

proof fn leaving_is_prefix(crawl: Crawl, count: Int) {
  require 0 <= count <= crawl.airings.size
  require every i, airing in crawl.airings { (airing.right() <= crawl.speed) == (i < count) }
  claim identical(crawl.leaving(), crawl.airings[..count])

  prove identical(crawl.airings, crawl.airings[..count] + crawl.airings[count..])
}

proof fn entering_is_suffix(crawl: Crawl, kept: [Airing], began: [Airing]) {
  require identical(crawl.airings, kept + began)
  require every airing in kept { airing.left < crawl.width - crawl.speed }
  require every airing in began { airing.left >= crawl.width - crawl.speed }
  claim identical(crawl.entering(), began)
}
