// Rules that span several calls. This file is only here for its proofs.

import ./ticker { Headline, HeadlineId, LogEntry, Ticker }
import ./picture/pixels { Point }
import ./picture/strip { pixel_in }
import ./schedule/crawl { ids_of }
import ./schedule/follow_ups { has_only_follow_ups }
import ./schedule/queue { Queue }
import ./schedule/turns { uses_cue_once }
import ./schedule/waiting {
  keeps_its_place, may_go_before, others_ahead, place_is_kept_on, wait_is_bounded,
}

pub type Call =
  | add(Headline)
  | correct(HeadlineId, Headline)
  | cue(HeadlineId)
  | withdraw(HeadlineId)
  | next_frame(Moment)

// Makes a call, and returns its part of the log. An edit has none, and may be refused. This is the
// only place where a Call is made, so one that's added here is covered by every rule below.
fn make(edit ticker: Ticker, call: Call) -> List<LogEntry> {
  spec before = (old ticker).queue
  claim call is :next_frame(_) or ticker.only_queue_differs(old ticker)
  claim call is :next_frame(_) or ticker.queue.is_after_follow_up == before.is_after_follow_up
  claim ticker.queue.last_id >= before.last_id
  claim every id, _ in ticker.queue.entries { before.has(id) or Int(id) > before.last_id }
  claim every entry in result { entry.event is not :began or before.has(entry.id) }

  match call {
    :add(headline) => _ = ticker.add(headline) catch _ { return [] }
    :correct(id, headline) => ticker.correct(id, headline) catch _ {}
    :cue(id) => ticker.cue(id) catch _ {}
    :withdraw(id) => _ = ticker.withdraw(id)
    :next_frame(now) => return ticker.next_frame(now)
  }

  []
}

// Whatever the editors do between two frames, viewers see the first again, moved by the speed.
// Only the columns that have just come on screen are new.
pub fn moves_by_speed(edit ticker: Ticker, edits: [Call], now: Moment) -> ProofOnly<Bool> {
  require ticker.frame_count > 0
  claim result

  before = copy ticker
  for call in edits {
    invariant ticker.only_queue_differs(before)

    if call is not :next_frame(_) { _ = make(edit ticker, call) }
  }

  _ = ticker.next_frame(now)
  (first, second, speed) = (before.pictures(), ticker.pictures(), ticker.crawl.speed)
  proof_only(
    every p: Point {
      if 0 <= p.x < first.width - speed and 0 <= p.y < first.height {
        pixel_in(second, p) == pixel_in(first, p.right_by(speed))
      }
    }
  )
}

// Once a headline is withdrawn, no series of calls can make it begin.
pub fn log_after_withdrawing(edit ticker: Ticker, id: HeadlineId, calls: [Call]) -> List<LogEntry> {
  claim if Int(id) <= (old ticker).queue.last_id { never_begins(result, id) }

  ticker.withdraw(id)
  log_without(edit ticker, id, calls)
}

// The same goes for one that a frame has seen expire, even if the clock then goes back.
pub fn log_after_expiring(
  edit ticker: Ticker,
  id: HeadlineId,
  now: Moment,
  calls: [Call],
) -> List<LogEntry> {
  claim if (old ticker).queue.entries.get(id)?.headline.expires is some(end) and end <= now {
    never_begins(result, id)
  }

  var log = ticker.next_frame(now)
  log.append(log_without(edit ticker, id, calls))
  log
}

// Once a headline is added with a start time, no series of calls gets it on the air before then,
// short of a correction to it that gives an earlier start time.
pub fn keeps_embargo(edit ticker: Ticker, headline: Headline, calls: [Call]) -> ProofOnly<Bool> {
  claim if succeeds { result }

  embargo = headline.starts else return proof_only(true)
  id = ticker.add(headline)
  keeps_limit(edit ticker, id, :not_before(embargo), calls)
}

// Once a headline is added with an expiration time, no series of calls gets it on the air from then
// on, short of a correction to it that gives a later expiration time.
pub fn keeps_expiry(edit ticker: Ticker, headline: Headline, calls: [Call]) -> ProofOnly<Bool> {
  claim if succeeds { result }

  expiry = headline.expires else return proof_only(true)
  id = ticker.add(headline)
  keeps_limit(edit ticker, id, :only_before(expiry), calls)
}

// When a headline may begin.
type TimeLimit = not_before(Moment) | only_before(Moment)

fn TimeLimit.allows(self, now: Moment) -> Bool {
  match self {
    :not_before(embargo) => now >= embargo
    :only_before(expiry) => now < expiry
  }
}

// Whether the correction gives a time that's outside the limit.
fn TimeLimit.is_lifted_by(self, correction: Headline) -> Bool {
  match self {
    :not_before(embargo) => correction.starts is some(start) and start < embargo
    :only_before(expiry) => correction.expires is some(end) and end > expiry
  }
}

// Whether the headline is gone for good, or has a time that's at least as strict.
spec fn TimeLimit.binds(self, id: HeadlineId, queue: Queue) -> Bool {
  entry = queue.entries.get(id) else return Int(id) <= queue.last_id
  match self {
    :not_before(embargo) => entry.headline.starts is some(start) and start >= embargo
    :only_before(expiry) => entry.headline.expires is some(end) and end <= expiry
  }
}

// Whether the headline only begins when the limit allows, until a correction lifts it.
fn keeps_limit(
  edit ticker: Ticker,
  id: HeadlineId,
  limit: TimeLimit,
  calls: [Call],
) -> ProofOnly<Bool> {
  proved require limit.binds(id, ticker.queue)
  claim result

  for call in calls {
    invariant limit.binds(id, ticker.queue)

    if call is :correct(other, headline) and other == id and limit.is_lifted_by(headline) { break }
    log = make(edit ticker, call)
    if call is :next_frame(now) and not limit.allows(now) {
      if log.any(entry => entry.id == id and entry.event is :began) { return proof_only(false) }
    }
  }

  proof_only(true)
}

fn log_without(edit ticker: Ticker, _id: HeadlineId, calls: [Call]) -> List<LogEntry> {
  spec is_gone = Int(_id) <= (old ticker).queue.last_id and not (old ticker).queue.has(_id)
  claim if is_gone { never_begins(result, _id) }

  var log = List<LogEntry>()
  for call in calls {
    invariant if is_gone {
      Int(_id) <= ticker.queue.last_id and not ticker.queue.has(_id) and never_begins(log, _id)
    }

    log.append(make(edit ticker, call))
  }

  log
}

// However many frames it takes to reach a boundary after an urgent headline is added, the first
// headline to begin is an urgent one, unless the new one is held or has expired by then.
pub fn first_after_adding(edit ticker: Ticker, headline: Headline, times: [Moment]) -> LogEntry? {
  require headline.priority is :urgent,
    times.all(now => not headline.is_held(now) and not headline.has_expired(now))

  claim if succeeds and result is some(first) { first.headline.priority is :urgent }

  id = ticker.add(headline)
  for now in times {
    invariant ticker.queue.offers_unaired(id, headline)

    log = ticker.next_frame(now)
    if log.first_where(entry => entry.event is :began) is some(first) { return first }
  }

  none
}

// Returns the headlines that begin before an urgent one that's waiting. Whatever the editors do,
// short of withdrawing, demoting or holding it or letting it expire, they're urgent ones that were
// already ahead of it. If it's a follow-up, there can also be one other straight after each
// follow-up.
pub fn begun_before(edit ticker: Ticker, id: HeadlineId, calls: [Call]) -> List<HeadlineId> {
  proved require ticker.queue.waits_among_urgent(id)
  spec start = (old ticker).queue
  claim may_go_before(id, result, start)
  claim start.is_follow_up(id) or every other in result { start.is_ahead(other, id) }
  claim result.size <= 2 * others_ahead(id, start).size + 1 by {
    wait_is_bounded(id, result, start)
  }

  var begun = List<HeadlineId>()
  for call in calls {
    invariant not begun.has(id) and keeps_its_place(id, begun, start, ticker.queue)

    if calls_off(ticker.queue, id, call) { break }
    spec before = ticker.queue
    began = begun_by(edit ticker, call, id)
    proof place_is_kept_on(id, begun, began, start, before, ticker.queue)
    if began.find(id) is some(turn) { return begun + began[..turn] }

    begun.append(began)
  }

  begun
}

// Whatever the editors do after a follow-up has begun, the next headline to begin isn't one, unless
// the queue then has nothing else that's live.
pub fn separates_follow_ups(edit ticker: Ticker, calls: [Call]) -> ProofOnly<Bool> {
  proved require ticker.queue.is_after_follow_up
  claim result

  for call in calls {
    invariant ticker.queue.is_after_follow_up

    before = copy ticker.queue
    log = make(edit ticker, call)
    if call is :next_frame(now) and log.first_where(entry => entry.event is :began) is some(next) {
      return proof_only(not before.is_follow_up(next.id) or has_only_follow_ups(before, now))
    }
  }

  proof_only(true)
}

// Until the next cue, no series of calls gets more than one cued turn out of this one, or any if
// nothing is cued. Nor is the cue lost, unless its headline begins or leaves the queue.
pub fn until_next_cue(edit ticker: Ticker, calls: [Call]) {
  claim uses_cue_once(old ticker.queue, ticker.queue)

  for call in calls {
    invariant ticker.queue.history.size >= (old ticker).queue.history.size
    invariant ticker.queue.last_id >= (old ticker).queue.last_id
    invariant uses_cue_once(old ticker.queue, ticker.queue)

    if call is :cue(id) and ticker.queue.entries.has(id) { break }
    _ = make(edit ticker, call)
  }
}

// Once a headline of any priority is added, something begins as soon as the strip has moved as far
// as the next boundary, unless the new one is held or has expired by then.
pub fn begins_after_adding(edit ticker: Ticker, headline: Headline, times: [Moment]) -> Bool {
  require times.all(now => not headline.is_held(now) and not headline.has_expired(now))

  spec speed = (old ticker).crawl.speed
  spec distance = max((old ticker).crawl.boundary - (old ticker).crawl.width, 0)
  claim if succeeds { result == (times.size * speed > distance) }

  id = ticker.add(headline)
  for frames, now in times {
    invariant ticker.queue.offers(id, headline) and frames * speed <= distance
    invariant max(ticker.crawl.boundary - ticker.crawl.width, 0) == distance - frames * speed

    if ticker.next_frame(now).any(entry => entry.event is :began) { return true }
  }

  false
}

// Whether the call withdraws the headline, demotes it or finds that it's held or has expired.
fn calls_off(queue: Queue, id: HeadlineId, call: Call) -> Bool {
  match call {
    :add(_) | :cue(_) => false
    :correct(other, headline) => other == id and headline.priority is not :urgent
    :withdraw(other) => other == id
    :next_frame(now) => queue.entries.get(id) is some(entry)
      and (entry.headline.is_held(now) or entry.headline.has_expired(now))
  }
}

// Makes a call while an urgent headline is waiting, and returns the headlines that began.
fn begun_by(edit ticker: Ticker, call: Call, _waiting: HeadlineId) -> List<HeadlineId> {
  proved require ticker.queue.waits_among_urgent(_waiting)
    and not calls_off(ticker.queue, _waiting, call)
  claim keeps_its_place(_waiting, result, old ticker.queue, ticker.queue)

  log = make(edit ticker, call)
  if call is not :next_frame(_) { return [] }

  spec entering = ticker.crawl.entering()
  spec ended = log.size - entering.size
  prove log[..ended].filter(entry => entry.event is :began).is_empty()
  prove log[ended..].filter(entry => entry.event is :began) == log[ended..]
  began = log.filter(entry => entry.event is :began).map(entry => entry.id)
  prove began == ids_of(entering)
  began
}

spec fn never_begins(log: [LogEntry], id: HeadlineId) -> Bool {
  every entry in log { entry.id != id or entry.event is not :began }
}
