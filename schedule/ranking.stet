// Which of two headlines has the better right to a boundary.

import ./entry { Entry }
import ./headline { HeadlineId, Priority }
import ./queue { Queue }

pub type TurnKind = urgent | cued | due | ordinary

// These are in rising order. Straight after one follow-up the others are passed over, and come last
// of all, so that rewording can't keep the rest off the air.
type Tier = passed_over | repeat | new | due | cued | urgent

// Where a headline stands at one boundary. The fields are compared in order. Only those that would
// have a due turn differ in fell_due.
pub data Standing { rank: Int, fell_due: Int, place: Size }

// The kind of turn that a headline would have, if it isn't held and were chosen.
pub fn turn_for(queue: Queue, id: HeadlineId, entry: Entry, now: Moment) -> TurnKind {
  // A cue doesn't move one that's waiting among the urgent headlines, since the others are promised
  // their places.
  if entry.waits_among_urgent() { return :urgent }
  if queue.cued == id { return :cued }
  is_due = entry.due_micros() is some(due) and due <= now.micros()
  if is_due and not queue.is_after_due_turn { :due } else { :ordinary }
}

pub fn standing(queue: Queue, id: HeadlineId, entry: Entry, now: Moment) -> Standing {
  (kind, priority) = (turn_for(queue, id, entry, now), entry.headline.priority)
  rank = match kind {
    :urgent => {
      is_passed_over = queue.is_after_follow_up and entry.is_follow_up()
      if is_passed_over { rank_of(:passed_over) } else { rank_of(:urgent) }
    }
    :cued => rank_of(:cued)
    :due => rank_of(:due, priority)
    :ordinary => if entry.is_new() { rank_of(:new, priority) } else { rank_of(:repeat) }
  }

  fell_due = if kind is :due and entry.due_micros() is some(due) { due } else { 0 }
  Standing { rank, fell_due, place: entry.place_in_rank() }
}

// Headlines rank by tier, and then by priority in the tiers that give one. Comparing the two
// separately makes a search of a long queue slower.
fn rank_of(tier: Tier, priority: Priority = :low) -> Int {
  Int(tier) * Priority.all.size + Int(priority)
}

pub fn Standing.goes_before(self, other: Standing) -> Bool {
  if @rank != other.rank { return @rank > other.rank }
  if @fell_due != other.fell_due { @fell_due < other.fell_due } else { @place < other.place }
}
