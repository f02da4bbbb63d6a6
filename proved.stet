// Rules that span several calls. This file is only here for its proofs.

import ./ticker { Headline, HeadlineId, LogEntry, Ticker }

pub type Call =
  | add(Headline)
  | correct(HeadlineId, Headline)
  | withdraw(HeadlineId)
  | next_frame(Moment)

// Once a headline is withdrawn, no series of calls can make it begin.
pub fn log_after_withdrawing(edit ticker: Ticker, id: HeadlineId, calls: [Call]) -> List<LogEntry> {
  claim if Int(id) <= (old ticker).queue.last_id { never_begins(result, id) }

  spec was_issued = Int(id) <= ticker.queue.last_id
  ticker.withdraw(id)
  var log = List<LogEntry>()
  for call in calls {
    invariant if was_issued {
      Int(id) <= ticker.queue.last_id and not ticker.queue.has(id) and never_begins(log, id)
    }

    match call {
      :add(headline) => _ = ticker.add(headline) catch _ { continue }
      :correct(other, headline) => ticker.correct(other, headline) catch _ { continue }
      :withdraw(other) => _ = ticker.withdraw(other)
      :next_frame(now) => log.append(ticker.next_frame(now))
    }
  }

  log
}

// However many frames it takes to reach a boundary after an urgent headline is added, the first
// headline to begin is an urgent one, unless the new one has expired by then.
pub fn first_after_adding(edit ticker: Ticker, headline: Headline, times: [Moment]) -> LogEntry? {
  require headline.priority is :urgent, times.all(now => not headline.has_expired(now))

  claim if succeeds and result is some(first) { first.headline.priority is :urgent }

  id = ticker.add(headline)
  for now in times {
    invariant ticker.queue.is_waiting(id, headline)

    log = ticker.next_frame(now)
    if log.first_where(entry => entry.event is :began) is some(first) { return first }
  }

  none
}

// Once a headline of any priority is added, something begins as soon as the strip has moved as far
// as the next boundary, unless the new one has expired by then.
pub fn begins_after_adding(edit ticker: Ticker, headline: Headline, times: [Moment]) -> Bool {
  require times.all(now => not headline.has_expired(now))

  spec speed = (old ticker).crawl.speed
  spec distance = max((old ticker).crawl.boundary - (old ticker).crawl.width, 0)
  claim if succeeds { result == (times.size * speed > distance) }

  id = ticker.add(headline)
  for frames, now in times {
    invariant ticker.queue.offers(id, headline) and frames * speed <= distance
    invariant max(ticker.crawl.boundary - ticker.crawl.width, 0) == distance - frames * speed

    if ticker.next_frame(now).any(entry => entry.event is :began) { return true }
  }

  false
}

spec fn never_begins(log: [LogEntry], id: HeadlineId) -> Bool {
  every entry in log { entry.id != id or entry.event is not :began }
}
