// The headlines that may air, and which of them goes next.

pub type HeadlineId = distinct Int

// These are in rising order.
pub type Priority = low | normal | high | urgent

pub data Headline {
  text: Text,
  priority: Priority = :normal,
  // The headline never begins at or after this time.
  expires: Moment? = none,
}

pub data Entry {
  id: HeadlineId,
  headline: Headline,
  // Whether it's waiting for its first airing, or for its first since an urgent correction.
  is_new: Bool,
}

// The entries are in the order that they joined the line. One that airs goes to the back.
pub type Queue { pub readonly entries: List<Entry> = [], pub readonly last_id: Size = 0 }
  tested claim every entry in @entries { Int(entry.id) <= @last_id }

pub data NotQueued { id: HeadlineId }

NotQueued is Shown {
  fn text(self) -> Text {
    "headline {Int(@id)} has expired or been withdrawn, or was never added"
  }
}

pub fn Headline.has_expired(self, now: Moment) -> Bool { @expires is some(end) and now >= end }

// Whether it's an urgent headline that's waiting to air.
pub fn Entry.is_breaking(self) -> Bool { @is_new and @headline.priority is :urgent }

// New headlines go by priority, and repeats come after all of them.
fn Entry.rank(self) -> Int {
  if @is_new { 1 + Int(@headline.priority) } else { 0 }
}

pub fn Queue.new() -> Queue { Queue {} }

pub fn Queue.add(edit self, take headline: Headline) -> ignorable HeadlineId {
  tested claim Int(result) == @last_id and @last_id == old @last_id + 1
  tested claim @entries.size == old @entries.size + 1
  tested claim identical(@entries[..@entries.size - 1], old @entries)
  tested claim @entries.last() is some(added)
    and added.id == result
    and added.is_new
    and added.headline == old headline

  @last_id += 1
  id = HeadlineId(@last_id)
  @entries.push(Entry { id, headline, is_new: true })
  id
}

pub fn Queue.correct(edit self, id: HeadlineId, take headline: Headline) fails NotQueued {
  tested claim fails == not (old self).has(id)
  tested claim if fails { identical(self, old self) }
  tested claim if succeeds { @offers(id, old headline) }
  tested claim every entry in @entries { (old self).has(entry.id) }

  at = @entries.find_where(entry => entry.id == id) else fail NotQueued { id }
  rejoins = is_urgent_change(@entries[at].headline, headline) and not @entries[at].is_breaking()
  is_new = rejoins or @entries[at].is_new
  corrected = Entry { id, headline, is_new }
  if rejoins {
    @entries.remove(at)
    @entries.push(corrected)
  } else {
    @entries[at] = corrected
  }
}

pub fn Queue.withdraw(edit self, id: HeadlineId) -> Bool {
  tested claim result == (old self).has(id)
  tested claim identical(@entries, (old @entries).filter(entry => entry.id != id))

  was_queued = @has(id)
  @entries.retain(entry => entry.id != id)
  was_queued
}

pub fn Queue.drop_expired(edit self, now: Moment) {
  tested claim identical(@entries, (old self).unexpired(now))

  @entries.retain(entry => not entry.headline.has_expired(now))
}

// Returns the first entry of the highest rank, and sends it to the back of the line to repeat.
pub fn Queue.take_turn(edit self) -> Entry? {
  tested claim (result is none) == (old @entries).is_empty()
  tested claim if result is some(chosen) { (old self).offers(chosen.id, chosen.headline) }
  tested claim if (old self).first_breaking() is some(first) { identical(result, some(first)) }
  tested claim every entry in @entries { (old self).offers(entry.id, entry.headline) }

  chosen = @entries.remove(try @entries.find_max_by(entry => entry.rank()))
  @entries.push(Entry { ..chosen, is_new: false })
  chosen
}

pub fn Queue.has(self, id: HeadlineId) -> Bool { @entries.any(entry => entry.id == id) }

pub spec fn Queue.offers(self, id: HeadlineId, headline: Headline) -> Bool {
  any entry in @entries { entry.id == id and entry.headline == headline }
}

pub spec fn Queue.is_waiting(self, id: HeadlineId, headline: Headline) -> Bool {
  any entry in @entries {
    entry.id == id and entry.headline == headline and entry.is_new
  }
}

// The urgent headline that has waited longest, if any is waiting.
pub spec fn Queue.first_breaking(self) -> Entry? {
  @entries.first_where(entry => entry.is_breaking())
}

pub spec fn Queue.first_breaking_at(self, now: Moment) -> Entry? {
  @unexpired(now).first_where(entry => entry.is_breaking())
}

pub spec fn Queue.unexpired(self, now: Moment) -> [Entry] {
  @entries.filter(entry => not entry.headline.has_expired(now))
}

// Sending an urgent headline again with the same words, as to extend its time, isn't news.
fn is_urgent_change(before: Headline, after: Headline) -> Bool {
  after.priority is :urgent and (before.priority is not :urgent or after.text != before.text)
}
