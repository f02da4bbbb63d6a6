// The terms that claims use for follow-ups. In each, `began` lists the headlines that have begun
// since the queue was `before`, in order.

import ./headline { HeadlineId }
import ./queue { Queue }

// A headline's second trip doesn't count, since it stopped waiting when it first began.
pub spec fn begins_as_follow_up(before: Queue, began: [HeadlineId], i: Int) -> Bool {
  is_first_trip(began, i) and before.is_follow_up(began[i])
}

pub spec fn is_first_trip(began: [HeadlineId], i: Int) -> Bool {
  0 <= i < began.size and every j in 0..i { began[j] != began[i] }
}

// Whether the turn with this index comes straight after a follow-up's.
pub spec fn follows_follow_up(before: Queue, began: [HeadlineId], i: Int) -> Bool {
  if i == 0 { before.is_after_follow_up } else { begins_as_follow_up(before, began, i - 1) }
}

// Whether the queue has noted each trip, and is otherwise as it was.
pub spec fn remembers_trips(before: Queue, began: [HeadlineId], after: Queue, now: Moment) -> Bool {
  after.is_after_follow_up == follows_follow_up(before, began, began.size)
    and every id, entry in after.entries {
      if began.has(id) {
        entry.aired_at == now
          and entry.aired_urgent == (entry.headline.priority is :urgent)
          and not entry.waits_among_urgent()
      } else {
        before.entries.get(id) == entry
      }
    }
}

// Whether no two of them in a row began as follow-ups.
pub spec fn keeps_follow_ups_apart(before: Queue, began: [HeadlineId]) -> Bool {
  every i in 1..began.size {
    not (begins_as_follow_up(before, began, i - 1) and begins_as_follow_up(before, began, i))
  }
}

pub spec fn has_only_follow_ups(queue: Queue, now: Moment) -> Bool {
  every _, entry in queue.entries { entry.is_follow_up() or not entry.headline.is_live(now) }
}

// The follow-up that has just begun could repeat, so no other has to come next.
pub proof fn next_turn_is_apart(
  start: Queue,
  began: [HeadlineId],
  before: Queue,
  id: HeadlineId,
  after: Queue,
  now: Moment,
) {
  require remembers_trips(start, began, before, now), keeps_follow_ups_apart(start, began)
  require before.offers_same_as(start),
    before.is_first_unheld(id, now),
    after.gave_turn_to(id, before, now)
  require every other in began {
    start.has(other) and not start.entries[other].headline.is_held(now)
  }

  claim remembers_trips(start, began + [id], after, now)
  claim keeps_follow_ups_apart(start, began + [id])
}
