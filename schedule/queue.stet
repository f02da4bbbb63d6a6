// The headlines that may air, and what edits and turns do to them. ranking.stet decides which goes
// next.

part queue_terms

import ./count { one_more }
import ./entry { Entry }
import ./headline { Headline, HeadlineId, ScheduleError, check_schedule }
import ./ranking { Standing, standing, turn_for }
import ./starts { StartTimes }
import ./turns { PastTurn, is_rightful, keeps_due_turns_apart, owes_ordinary_turn, records }

// No frame's time is before this.
const first_moment = Moment.epoch() - Duration.from_seconds(Int.max_value())

// A headline that has been chosen to air.
pub data Turn { id: HeadlineId, headline: Headline }

pub type Queue {
  pub readonly entries: Map<HeadlineId, Entry> = Map(),
  pub readonly last_id: Size = 0,
  last_place: Size = 0,
  // Whether the last headline to begin was a follow-up.
  pub readonly is_after_follow_up: Bool = false,
  // Whether there has been a due turn, and no ordinary turn since.
  pub readonly is_after_due_turn: Bool = false,
  // The headline that an editor has asked to go next, until it begins or leaves the queue.
  pub readonly cued: HeadlineId? = none,
  // Nothing expires before this, so most frames needn't look at the entries.
  next_expiry: Moment? = none,
  // Each entry's start time, so that an idle frame needn't look at the entries. If only the
  // earliest were saved, it would have to be searched for whenever its headline was put off or
  // withdrawn.
  start_times: StartTimes = StartTimes(),
  // Every turn so far. It's only for claims, and takes no memory.
  pub readonly history: ProofOnly<List<PastTurn>> = proof_only([]),
}
  claim every id, entry in @entries { Int(id) <= @last_id and entry.place <= @last_place }
  claim every _, entry in @entries {
    if entry.waits_among_urgent() {
      entry.headline.priority is :urgent and entry.place_in_rank() <= @last_place
    } else {
      not (entry.is_new() and entry.headline.priority is :urgent)
    }
  }
  claim every _, entry in @entries { not (entry.is_new() and entry.aired_urgent) }
  claim every _, entry in @entries { is_no_later(@next_expiry, entry.headline.expires) }
  claim are_start_times_of(@start_times, @entries)
  // Between any two due turns there's an ordinary turn.
  claim keeps_due_turns_apart(@history)
  claim @is_after_due_turn == owes_ordinary_turn(@history, @history.size)
  claim every pub method except [take_turn] { @history == old @history }
  claim if @cued is some(id) { @entries.has(id) }

pub data NotQueued { id: HeadlineId }

NotQueued is Shown {
  fn text(self) -> Text {
    "headline {Int(@id)} has expired or been withdrawn, or was never added"
  }
}

pub fn Queue.new() -> Queue { Queue {} }

pub fn Queue.add(edit self, take headline: Headline) -> ignorable HeadlineId {
  claim Int(result) == @last_id and @last_id == old @last_id + 1
  claim not (old self).has(result) and @offers_unaired(result, old headline)
  claim @only_differs_at(result, old self) and @cued == old @cued
  claim every _, entry in old @entries {
    entry.place < @entries[result].place
      and entry.place_in_rank() < @entries[result].place_in_rank()
  }

  @last_id = one_more(@last_id)
  @last_place = one_more(@last_place)
  @next_expiry = earlier(@next_expiry, headline.expires)
  @start_times.push(start_of(headline))
  id = HeadlineId(@last_id)
  urgent_place = if headline.priority is :urgent { some(@last_place) } else { none }
  @entries[id] = Entry { headline, place: @last_place, urgent_place }
  id
}

// Replaces a headline's text, priority and interval, and any time that's given. It checks the times
// itself, since one that's given can clash with one that's kept.
pub fn Queue.correct(edit self, id: HeadlineId, take correction: Headline)
    fails ScheduleError | NotQueued {
  spec wanted = (old self).outcome_of(id, old correction)
  claim succeeds == ((old self).has(id) and wanted.has_valid_times())
  claim if fails { identical(self, old self) } else { @offers(id, wanted) }
  claim @only_differs_at(id, old self)
    and @keeps_trips_and_places_of(old self)
    and @cued == old @cued

  // An urgent headline that's waiting keeps its place, and one that joins them goes to the back.
  claim if succeeds and wanted.priority is :urgent and (old self).waits_among_urgent(id) {
    @waits_among_urgent(id) and @entries[id].urgent_place == (old @entries)[id].urgent_place
  }

  claim if @waits_among_urgent(id) and not (old self).waits_among_urgent(id) {
    every _, entry in old @entries { entry.place_in_rank() < @entries[id].place_in_rank() }
  }

  // Bad times are refused first, even for a headline that's gone and so has none to keep.
  at = @entries.position(id) else {
    check_schedule(correction)
    fail NotQueued { id }
  }

  edit entry = @entries.value_at(at)
  headline = with_kept_times(correction, entry.headline)
  check_schedule(headline)
  if headline.priority is not :urgent {
    entry.urgent_place = none
  } else if is_urgent_change(entry.headline, headline) and not entry.waits_among_urgent() {
    @last_place = one_more(@last_place)
    entry.urgent_place = @last_place
  }

  @next_expiry = earlier(@next_expiry, headline.expires)
  @start_times.set(at, start_of(headline))
  entry.headline = headline
}

pub fn Queue.cue(edit self, id: HeadlineId) fails NotQueued {
  claim fails == not (old self).has(id)
  claim if fails { identical(self, old self) } else { @is_cue_of(id, old self) }

  if not @entries.has(id) { fail NotQueued { id } }
  @cued = id
}

pub fn Queue.withdraw(edit self, id: HeadlineId) -> Bool {
  claim result == (old self).has(id)
  claim not @has(id) and @only_differs_at(id, old self) and @keeps_cue_of(old self)

  @start_times.swap_remove(@entries.position(id) else return false)
  @entries.swap_remove(id)
  if @cued == id { @cued = none }
  true
}

pub fn Queue.drop_expired(edit self, now: Moment) {
  claim @is_same_but_for_expiry(old self, now)

  if not (@next_expiry is some(end) and now >= end) { return }

  // A removal moves the last entry into the gap, and going backward that one has been seen.
  var next_expiry: Moment? = none
  for at in reverse 0..@entries.size {
    invariant at <= @entries.size and are_start_times_of(@start_times, @entries)
    invariant every id, entry in @entries { (old @entries).get(id) == entry }
    invariant every id, entry in old @entries { @has(id) or entry.headline.has_expired(now) }
    invariant every seen in at..@entries.size {
      not @entries.value_at(seen).headline.has_expired(now)
        and is_no_later(next_expiry, @entries.value_at(seen).headline.expires)
    }

    if @entries.value_at(at).headline.has_expired(now) {
      @start_times.swap_remove(at)
      @entries.swap_remove(@entries.key_at(at))
    } else {
      next_expiry = earlier(next_expiry, @entries.value_at(at).headline.expires)
    }
  }

  @next_expiry = next_expiry
  if @cued is some(id) and not @entries.has(id) { @cued = none }
}

// Of the headlines that aren't held, returns the first of the highest rank, and sends it to the
// back of the line to repeat.
pub fn Queue.take_turn(edit self, now: Moment) -> Turn? {
  claim (result is none) == (old self).is_all_held(now)
  claim if result is some(turn) {
    (old self).offers(turn.id, turn.headline) and (old self).is_first_unheld(turn.id, now)
  }

  claim @offers_same_as(old self)
  claim if result is some(turn) {
    @gave_turn_to(turn.id, old self, now)
  } else {
    identical(self, old self)
  }

  claim if result is some(turn) {
    records(old @history, [turn.id], now, @history)
      and is_rightful(@history[@history.size - 1], old self)
  }

  // It goes to the back of the repeats.
  claim if result is some(turn) {
    every _, entry in old @entries { entry.place < @entries[turn.id].place }
  }

  if @start_times.are_all_after(now) { return none }

  var first = 0
  while @entries.value_at(first).headline.is_held(now) { first += 1 }
  var best = @standing_at(first, now)
  for at in first + 1..@entries.size {
    invariant 0 <= first < at and not @entries.value_at(first).headline.is_held(now)
    invariant best == @standing_at(first, now)
    invariant every seen in 0..at {
      @entries.value_at(seen).headline.is_held(now) or not @standing_at(seen, now).goes_before(best)
    }

    if @entries.value_at(at).headline.is_held(now) { continue }
    rival = @standing_at(at, now)
    if rival.goes_before(best) { (first, best) = (at, rival) }
  }

  id = @entries.key_at(first)
  kind = turn_for(self, id, @entries.value_at(first), now)
  if kind is :due | :ordinary { @is_after_due_turn = kind is :due }
  if @cued == id { @cued = none }
  @history = proof_only(@history + [PastTurn { id, time: now, kind }])
  @last_place = one_more(@last_place)
  edit chosen = @entries.value_at(first)
  @is_after_follow_up = chosen.is_follow_up()
  chosen.aired_at = now
  chosen.aired_urgent = chosen.headline.priority is :urgent
  chosen.place = @last_place
  chosen.urgent_place = none
  Turn { id, headline: chosen.headline }
}

fn Queue.standing_at(self, at: Size, now: Moment) -> Standing {
  proved require at < @entries.size

  standing(self, @entries.key_at(at), @entries.value_at(at), now)
}

fn start_of(headline: Headline) -> Moment { headline.starts else first_moment }

fn earlier(a: Moment?, b: Moment?) -> Moment? {
  if a is some(a_time) and b is some(b_time) { min(a_time, b_time) } else { a else b }
}

fn with_kept_times(take correction: Headline, queued: Headline) -> Headline {
  starts = correction.starts else queued.starts
  expires = correction.expires else queued.expires
  Headline { ..correction, starts, expires }
}

// Sending an urgent headline again with the same words, as to extend its time, isn't news.
fn is_urgent_change(before: Headline, after: Headline) -> Bool {
  after.priority is :urgent and (before.priority is not :urgent or after.text != before.text)
}

spec fn are_start_times_of(start_times: StartTimes, entries: Map<HeadlineId, Entry>) -> Bool {
  start_times.nodes.size == entries.size and every at, node in start_times.nodes {
    node.start == start_of(entries.value_at(at).headline)
  }
}

// Compares expiration times, where none is never.
spec fn is_no_later(a: Moment?, b: Moment?) -> Bool {
  if b is some(b_time) { a is some(a_time) and a_time <= b_time } else { true }
}
