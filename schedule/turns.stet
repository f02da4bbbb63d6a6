// The kinds of turn, and who gets each. This file is only for claims, and doesn't go by the ranks
// that the queue chooses with.

import ./entry { Entry }
import ./headline { HeadlineId }
import ./queue { Queue }
import ./ranking { TurnKind }

pub data PastTurn { id: HeadlineId, time: Moment, kind: TurnKind }

// Whether a boundary at this time is for this kind of turn, and the turn is this headline's.
pub spec fn is_rightful(turn: PastTurn, queue: Queue) -> Bool {
  now = turn.time
  chosen = queue.entries.get(turn.id) else return false
  if chosen.headline.is_held(now) { return false }

  is_urgent_owed = any _, entry in queue.entries { is_owed(entry, queue, now) }
  is_cue_owed = queue.cued is some(id)
    and queue.entries.get(id) is some(cued)
    and takes_ordinary_turns(cued, now)
  is_due_owed = not queue.is_after_due_turn and any _, entry in queue.entries { is_due(entry, now) }
  match turn.kind {
    :urgent => chosen.waits_among_urgent()
      and (is_owed(chosen, queue, now)
        or every _, entry in queue.entries { entry.is_follow_up() or entry.headline.is_held(now) })
    :cued => is_cue_owed and not is_urgent_owed and queue.cued == turn.id
    :due => is_due_owed and not (is_urgent_owed or is_cue_owed) and is_most_due(chosen, queue, now)
    :ordinary =>
      not (is_urgent_owed or is_cue_owed or is_due_owed) and is_next_in_line(chosen, queue, now)
  }
}

pub spec fn keeps_due_turns_apart(turns: [PastTurn]) -> Bool {
  every j in 0..turns.size {
    if turns[j].kind is :due { not owes_ordinary_turn(turns, j) }
  }
}

// Whether the turns before `end` include a due one with no ordinary one after it.
pub spec fn owes_ordinary_turn(turns: [PastTurn], end: Int) -> Bool {
  any i in 0..min(end, turns.size) {
    turns[i].kind is :due
      and every k in i + 1..min(end, turns.size) { turns[k].kind is not :ordinary }
  }
}

// Whether `after` is `before` and then a turn at this time for each headline that began.
pub spec fn records(
  before: [PastTurn],
  began: [HeadlineId],
  now: Moment,
  after: [PastTurn],
) -> Bool {
  after.size == before.size + began.size
    and (every i, turn in before { after[i] == turn })
    and every i, id in began {
      after[before.size + i].id == id and after[before.size + i].time == now
    }
}

// Whether, in the turns since `before`, the only cued one is the first trip of the headline that
// was cued then, and that cue is still there just if its headline is, and hasn't begun.
pub spec fn uses_cue_once(before: Queue, after: Queue) -> Bool {
  (start, turns) = (before.history.size, after.history)
  id = before.cued
    else return after.cued is none and every i in start..turns.size { turns[i].kind is not :cued }

  is_kept = after.has(id) and every i in start..turns.size { turns[i].id != id }
  after.cued == (if is_kept { before.cued } else { none }) and every i in start..turns.size {
    if turns[i].kind is :cued {
      turns[i].id == id and every j in start..i { turns[j].id != id }
    }
  }
}

spec fn is_owed(entry: Entry, queue: Queue, now: Moment) -> Bool {
  entry.waits_among_urgent()
    and not entry.headline.is_held(now)
    and not (queue.is_after_follow_up and entry.is_follow_up())
}

spec fn is_due(entry: Entry, now: Moment) -> Bool {
  takes_ordinary_turns(entry, now)
    and entry.aired_at is some(began)
    and entry.headline.interval is some(interval)
    and now - began >= interval
}

spec fn takes_ordinary_turns(entry: Entry, now: Moment) -> Bool {
  not entry.waits_among_urgent() and not entry.headline.is_held(now)
}

// Due headlines go by priority, then by when they fell due, and then by whose trip began first.
spec fn is_most_due(chosen: Entry, queue: Queue, now: Moment) -> Bool {
  is_due(chosen, now) and every _, other in queue.entries {
    if is_due(other, now) {
      if other.headline.priority != chosen.headline.priority {
        Int(chosen.headline.priority) > Int(other.headline.priority)
      } else if fell_due(other) != fell_due(chosen) {
        fell_due(chosen) < fell_due(other)
      } else {
        chosen.place <= other.place
      }
    }
  }
}

// This only has a meaning for a headline that's due.
spec fn fell_due(entry: Entry) -> Int {
  (entry.aired_at else Moment.epoch()).micros() + (entry.headline.interval else 0s).micros()
}

// New headlines go by priority and then by age, and after them the repeat that has waited longest.
spec fn is_next_in_line(chosen: Entry, queue: Queue, now: Moment) -> Bool {
  takes_ordinary_turns(chosen, now) and every _, other in queue.entries {
    if takes_ordinary_turns(other, now) {
      if (other.aired_at is none) != (chosen.aired_at is none) {
        chosen.aired_at is none
      } else if chosen.aired_at is none and other.headline.priority != chosen.headline.priority {
        Int(chosen.headline.priority) > Int(other.headline.priority)
      } else {
        chosen.place <= other.place
      }
    }
  }
}
