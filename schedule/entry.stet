// What the queue knows about one headline.

import ./headline { Headline }

pub data Entry {
  headline: Headline,
  // The time of the frame in which its latest trip began, in any wording.
  aired_at: Moment? = none,
  // Whether it was urgent on its latest trip, whatever it is now.
  aired_urgent: Bool = false,
  // Its place in line, where lower is further ahead. One that airs goes to the back.
  place: Size,
  // Its place among the urgent headlines that are waiting for a boundary, if it's one of them.
  urgent_place: Size?,
}

pub fn Entry.is_new(self) -> Bool { @aired_at is none }

// Whether it's one of the urgent headlines that are waiting for a boundary. An urgent headline that
// has aired, and is only repeating, isn't.
pub fn Entry.waits_among_urgent(self) -> Bool { @urgent_place is not none }

// Whether it's waiting among the urgent headlines, and its latest trip was urgent too.
pub fn Entry.is_follow_up(self) -> Bool {
  // The claims about follow-ups all go by this.
  claim result == (@urgent_place is not none and @aired_urgent)

  @waits_among_urgent() and @aired_urgent
}

// When its interval runs out. That's in microseconds, since a Moment would be clamped, and so could
// come too soon.
pub fn Entry.due_micros(self) -> Int? {
  (try @aired_at).micros() + (try @headline.interval).micros()
}

// Its place in the line that it's waiting in, which decides between headlines that rank the same.
pub fn Entry.place_in_rank(self) -> Size { @urgent_place else @place }
