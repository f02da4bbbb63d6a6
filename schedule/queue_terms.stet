// The terms that claims use for a queue, and for how one has changed.

part of queue

pub spec fn Queue.has(self, id: HeadlineId) -> Bool { @entries.has(id) }

pub spec fn Queue.offers(self, id: HeadlineId, headline: Headline) -> Bool {
  @entries.get(id) is some(entry) and entry.headline == headline
}

// Whether it offers the headline, which hasn't aired in any wording.
pub spec fn Queue.offers_unaired(self, id: HeadlineId, headline: Headline) -> Bool {
  @entries.get(id) is some(entry) and entry.headline == headline and entry.is_new()
}

// What a correction makes of a headline. It changes a start time or an expiration time only by
// giving a new one.
pub spec fn Queue.outcome_of(self, id: HeadlineId, correction: Headline) -> Headline {
  queued = @entries.get(id)?.headline
  Headline {
    ..correction,
    starts: if correction.starts is none { queued?.starts } else { correction.starts },
    expires: if correction.expires is none { queued?.expires } else { correction.expires },
  }
}

pub spec fn Queue.is_all_held(self, now: Moment) -> Bool {
  every _, entry in @entries { entry.headline.is_held(now) }
}

// Whether, of the headlines that aren't held, this is the first in line. Expired ones count, so
// it's for a queue that has dropped them.
pub spec fn Queue.is_first_unheld(self, id: HeadlineId, now: Moment) -> Bool {
  @entries.get(id) is some(next)
    and not next.headline.is_held(now)
    and every other, entry in @entries {
      entry.headline.is_held(now)
        or not standing(self, other, entry, now).goes_before(standing(self, id, next, now))
    }
}

// Whether, of the headlines that are live, this is the first in line.
pub spec fn Queue.is_first_live(self, id: HeadlineId, now: Moment) -> Bool {
  @entries.get(id) is some(next) and next.headline.is_live(now) and every other, entry in @entries {
    not entry.headline.is_live(now)
      or not standing(self, other, entry, now).goes_before(standing(self, id, next, now))
  }
}

// Whether it's `before`, once this headline has had a turn.
pub spec fn Queue.gave_turn_to(self, id: HeadlineId, before: Queue, now: Moment) -> Bool {
  @only_differs_at(id, before)
    and @is_after_follow_up == before.is_follow_up(id)
    and @cued == (if before.cued == id { none } else { before.cued })
    and @entries.get(id) is some(entry)
    and entry.aired_at == now
    and not entry.waits_among_urgent()
    and entry.aired_urgent == (entry.headline.priority is :urgent)
}

pub spec fn Queue.waits_among_urgent(self, id: HeadlineId) -> Bool {
  @entries.get(id) is some(entry) and entry.waits_among_urgent()
}

pub spec fn Queue.is_follow_up(self, id: HeadlineId) -> Bool {
  @entries.get(id) is some(entry) and entry.is_follow_up()
}

// Whether both are urgent headlines that are waiting, and `id` has waited at least as long.
pub spec fn Queue.is_ahead(self, id: HeadlineId, other: HeadlineId) -> Bool {
  @waits_among_urgent(id)
    and @waits_among_urgent(other)
    and @entries[id].place_in_rank() <= @entries[other].place_in_rank()
}

// Whether every urgent headline that's waiting is just as it was before.
pub spec fn Queue.has_no_news_since(self, before: Queue) -> Bool {
  every id, entry in @entries {
    if entry.waits_among_urgent() { before.entries.get(id) == entry }
  }
}

pub spec fn Queue.has_live(self, now: Moment) -> Bool {
  any _, entry in @entries { entry.headline.is_live(now) }
}

// Whether an urgent headline that's live is waiting to air. Straight after a follow-up, the
// other follow-ups don't count.
pub spec fn Queue.owes_boundary(self, now: Moment) -> Bool {
  any _, entry in @entries { @owes(entry, now) }
}

// Whether, of those, this is the one that has waited longest.
pub spec fn Queue.is_first_owed(self, id: HeadlineId, now: Moment) -> Bool {
  @entries.get(id) is some(first) and @owes(first, now) and every _, entry in @entries {
    if @owes(entry, now) { first.place_in_rank() <= entry.place_in_rank() }
  }
}

// Whether a live headline is cued, and no urgent one is owed the boundary. A follow-up doesn't
// count, since a cue doesn't move it.
pub spec fn Queue.owes_cue(self, now: Moment) -> Bool {
  @cued is some(id)
    and @entries.get(id) is some(entry)
    and entry.headline.is_live(now)
    and not entry.is_follow_up()
    and not @owes_boundary(now)
}

spec fn Queue.owes(self, entry: Entry, now: Moment) -> Bool {
  entry.waits_among_urgent()
    and entry.headline.is_live(now)
    and not (@is_after_follow_up and entry.is_follow_up())
}

// Whether it's `before` with this headline cued, and no other change.
pub spec fn Queue.is_cue_of(self, id: HeadlineId, before: Queue) -> Bool {
  @cued == id and identical(self, Queue { ..before, cued: @cued })
}

// Whether it has the cue that `before` had, or none if that headline has left the queue.
pub spec fn Queue.keeps_cue_of(self, before: Queue) -> Bool {
  @cued == if before.cued is some(id) and @has(id) { before.cued } else { none }
}

// Whether it has the same headlines as `before`, though some may have had turns.
pub spec fn Queue.offers_same_as(self, before: Queue) -> Bool {
  (every id, entry in @entries { before.offers(id, entry.headline) })
    and every id, _ in before.entries { @has(id) }
}

// The same, but without those that have expired.
pub spec fn Queue.offers_same_but_for_expiry(self, before: Queue, now: Moment) -> Bool {
  (every id, entry in @entries { before.offers(id, entry.headline) })
    and every id, entry in before.entries { @has(id) == not entry.headline.has_expired(now) }
}

// Whether it's `before` without the headlines that have expired, and none has had a turn.
pub spec fn Queue.is_same_but_for_expiry(self, before: Queue, now: Moment) -> Bool {
  @is_after_follow_up == before.is_after_follow_up
    and @is_after_due_turn == before.is_after_due_turn
    and @keeps_cue_of(before)
    and (every id, entry in @entries { before.entries.get(id) == entry })
    and every id, entry in before.entries { @has(id) == not entry.headline.has_expired(now) }
}

// Whether each headline last aired at the same time, as urgent or not, and has waited as long for
// its ordinary turn.
pub spec fn Queue.keeps_trips_and_places_of(self, before: Queue) -> Bool {
  every id, entry in @entries {
    before.entries.get(id) is some(was)
      and entry.aired_at == was.aired_at
      and entry.aired_urgent == was.aired_urgent
      and entry.place == was.place
  }
}

pub spec fn Queue.only_differs_at(self, id: HeadlineId, before: Queue) -> Bool {
  (every other, entry in @entries { other == id or before.entries.get(other) == entry })
    and every other, _ in before.entries { other == id or @has(other) }
}

// Choosing among the unexpired headlines is the same as passing over the expired ones.
pub proof fn first_of_unexpired(queue: Queue, unexpired: Queue, id: HeadlineId, now: Moment) {
  require unexpired.is_same_but_for_expiry(queue, now), unexpired.is_first_unheld(id, now)
  claim queue.is_first_live(id, now)
  claim if queue.owes_boundary(now) { queue.is_first_owed(id, now) }
  claim if queue.owes_cue(now) { queue.cued == id }
}
