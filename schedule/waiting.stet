// What may begin while the urgent headline `id` waits. This file is only for claims. In each term,
// `began` lists the headlines that have begun since the queue was `before`, in order.

import ./follow_ups { is_first_trip }
import ./headline { HeadlineId }
import ./queue { Queue }

// Whether all that began before this headline was allowed to, and it has lost no ground if it
// didn't begin.
pub spec fn keeps_its_place(
  id: HeadlineId,
  began: [HeadlineId],
  before: Queue,
  after: Queue,
) -> Bool {
  if began.find(id) is some(turn) {
    may_go_before(id, began[..turn], before)
  } else {
    may_go_before(id, began, before) and only_moves_up(id, began, before, after)
  }
}

// The urgent headlines that were ahead of it may each go first once. If it's a follow-up, so may
// one other straight after each follow-up.
pub spec fn may_go_before(id: HeadlineId, began: [HeadlineId], before: Queue) -> Bool {
  every i in 0..began.size {
    is_turn_ahead(id, began, before, i)
      or (before.is_follow_up(id) and is_spare_turn(id, began, before, i))
  }
}

// The urgent headlines that have waited longer.
pub spec fn others_ahead(id: HeadlineId, queue: Queue) -> [HeadlineId] {
  queue.entries.keys().filter(other => other != id and queue.is_ahead(other, id))
}

// Whether this turn is the first trip of an urgent headline that was ahead of it.
spec fn is_turn_ahead(id: HeadlineId, began: [HeadlineId], before: Queue, i: Int) -> Bool {
  is_first_trip(began, i) and before.is_ahead(began[i], id)
}

// Whether this turn comes straight after a follow-up that had just begun, or was ahead of it.
spec fn is_spare_turn(id: HeadlineId, began: [HeadlineId], before: Queue, i: Int) -> Bool {
  if i == 0 { return before.is_after_follow_up }
  is_turn_ahead(id, began, before, i - 1) and before.is_follow_up(began[i - 1])
}

// Whether it's still waiting, and nothing has earned a turn before it that hadn't already.
spec fn only_moves_up(id: HeadlineId, began: [HeadlineId], before: Queue, after: Queue) -> Bool {
  after.waits_among_urgent(id)
    and (not after.is_after_follow_up or is_spare_turn(id, began, before, began.size))
    and every other: HeadlineId {
      if after.is_ahead(other, id) {
        before.is_ahead(other, id)
          and not began.has(other)
          and after.is_follow_up(other) == before.is_follow_up(other)
      }
    }
}

// A headline that keeps its place through two stretches of time has kept it through both.
pub proof fn place_is_kept_on(
  id: HeadlineId,
  earlier: [HeadlineId],
  later: [HeadlineId],
  start: Queue,
  middle: Queue,
  end: Queue,
) {
  require keeps_its_place(id, earlier, start, middle)
  require earlier.has(id) or keeps_its_place(id, later, middle, end)
  claim keeps_its_place(id, earlier + later, start, end)

  // Only the turns before its own matter.
  if not earlier.has(id) {
    turns_join(id, earlier, later[..later.find(id) else later.size], start, middle)
  }
}

proof fn turns_join(
  id: HeadlineId,
  earlier: [HeadlineId],
  later: [HeadlineId],
  start: Queue,
  middle: Queue,
) {
  require may_go_before(id, earlier, start), only_moves_up(id, earlier, start, middle)
  require may_go_before(id, later, middle)
  claim may_go_before(id, earlier + later, start)
  claim if is_spare_turn(id, later, middle, later.size) {
    is_spare_turn(id, earlier + later, start, earlier.size + later.size)
  }
}

// Every urgent headline that isn't held, and has kept its place so far, keeps it through another
// turn.
pub proof fn places_after_turn(
  start: Queue,
  began: [HeadlineId],
  before: Queue,
  chosen: HeadlineId,
  after: Queue,
  now: Moment,
) {
  require before.offers_same_as(start),
    before.is_first_unheld(chosen, now),
    after.gave_turn_to(chosen, before, now)
  require every id, entry in start.entries {
    if entry.waits_among_urgent() and not entry.headline.is_held(now) {
      keeps_its_place(id, began, start, before)
    }
  }

  claim every id, entry in start.entries {
    if entry.waits_among_urgent() and not entry.headline.is_held(now) {
      keeps_its_place(id, began + [chosen], start, after)
    }
  } by {
    prove if before.waits_among_urgent(id) { keeps_its_place(id, [chosen], before, after) }
    place_is_kept_on(id, began, [chosen], start, before, after)
  }
}

// One that keeps its place among the unexpired headlines has kept it in the whole queue.
pub proof fn place_among_unexpired(
  queue: Queue,
  unexpired: Queue,
  after: Queue,
  began: [HeadlineId],
  now: Moment,
) {
  require unexpired.is_same_but_for_expiry(queue, now)
  require every id, entry in unexpired.entries {
    if entry.waits_among_urgent() and not entry.headline.is_held(now) {
      keeps_its_place(id, began, unexpired, after)
    }
  }

  claim every id, entry in queue.entries {
    if entry.waits_among_urgent() and entry.headline.is_live(now) {
      keeps_its_place(id, began, queue, after)
    }
  } by {
    place_is_kept_on(id, [], began, queue, unexpired, after)
  }
}

// So at most two headlines go before it for each that was ahead of it, and one more.
pub proof fn wait_is_bounded(id: HeadlineId, began: [HeadlineId], before: Queue) {
  require may_go_before(id, began, before), not began.has(id)
  claim began.size <= 2 * others_ahead(id, before).size + 1

  two_turns_each(id, began, before, began.size, others_ahead(id, before))
}

// Counts back from `end`, crossing off each headline that was ahead as it meets that one's turn.
proof fn two_turns_each(
  id: HeadlineId,
  began: [HeadlineId],
  before: Queue,
  end: Int,
  ahead: [HeadlineId],
) {
  require may_go_before(id, began, before), 0 <= end <= began.size
  require every i in 0..end {
    if is_turn_ahead(id, began, before, i) { ahead.has(began[i]) }
  }

  claim end <= 2 * ahead.size + Int(not is_turn_ahead(id, began, before, end - 1))
  decreases end

  if end == 0 { return }
  if is_turn_ahead(id, began, before, end - 1) and ahead.find(began[end - 1]) is some(at) {
    two_turns_each(id, began, before, end - 1, ahead[..at] + ahead[at + 1..])
  } else {
    two_turns_each(id, began, before, end - 1, ahead)
  }
}
