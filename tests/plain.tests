// A slow and obvious ticker, which shares only its data types with the real one. It draws each
// headline whole on an endless roll, a pixel at a time, and a frame is a window on that roll.

import ticker {
  Glyph, Headline, HeadlineId, LogEntry, Priority, ScheduleError, Settings, TextError,
}
import ../picture/samples { glyph_level }

data Item { id: HeadlineId, headline: Headline }
data Trip { item: Item, time: Moment }
data Column { levels: List<u8>, item: Item? = none, is_last: Bool = false }

pub type PlainTicker {
  height: Size,
  glyphs: List<Glyph>,
  settings: Settings,
  unaired: List<Item> = [],
  repeats: List<Item> = [],
  // The urgent headlines that are owed a boundary. Each is in one of those lists too.
  owed: List<HeadlineId> = [],
  // The latest cue, until its headline begins. No other headline can ever have that id.
  cued: HeadlineId? = none,
  // Everything that has begun, as it aired.
  trips: List<Trip> = [],
  last_was_follow_up: Bool = false,
  may_have_due_turn: Bool = true,
  roll: List<Column> = [],
  frames: Size = 0,
}

pub fn PlainTicker.new(height: Size, glyphs: [Glyph], settings: Settings) -> PlainTicker {
  PlainTicker { height, glyphs, settings }
}

// Says why a text can't be queued, if it can't.
pub fn PlainTicker.refusal_of(self, text: Str) -> TextError? {
  if text.char_list().size > @settings.longest_headline {
    return :too_long(@settings.longest_headline)
  }

  var has_ink = false
  for char in text.chars {
    glyph = @glyphs.first_where(each => each.char == char) else return :missing_glyph(char)
    if @has_ink(glyph) { has_ink = true }
  }

  if has_ink { none } else { :blank }
}

// Says why a headline's times can't be used, if they can't.
pub fn schedule_refusal_of(headline: Headline) -> ScheduleError? {
  if headline.starts is some(start) and headline.expires is some(end) and not start < end {
    return :start_not_before_expiry
  }

  if (headline.interval else 1s) > 0s { none } else { :interval_not_positive }
}

pub fn PlainTicker.add(edit self, id: HeadlineId, headline: Headline) {
  @unaired.push(Item { id, headline })
  if headline.priority == :urgent { @owed.push(id) }
}

pub fn PlainTicker.withdraw(edit self, id: HeadlineId) -> Bool {
  was_there = (@unaired + @repeats).any(item => item.id == id)
  @unaired.retain(item => item.id != id)
  @repeats.retain(item => item.id != id)
  @owed.retain(other => other != id)
  was_there
}

// What a headline would end up as, after a correction.
pub fn PlainTicker.outcome_of(self, id: HeadlineId, correction: Headline) -> Headline {
  var headline = correction
  for item in @unaired + @repeats {
    if item.id != id { continue }
    if correction.starts is none { headline.starts = item.headline.starts }
    if correction.expires is none { headline.expires = item.headline.expires }
  }

  headline
}

pub fn PlainTicker.correct(edit self, id: HeadlineId, correction: Headline) -> Bool {
  headline = @outcome_of(id, correction)
  items = @unaired + @repeats
  before = items.first_where(item => item.id == id) else return false
  if headline.priority != :urgent {
    @owed.retain(other => other != id)
  } else if before.headline.priority != :urgent or headline.text != before.headline.text {
    @owed.push_unique(id)
  }

  @unaired = @unaired.map(item => if item.id == id { Item { id, headline } } else { item })
  @repeats = @repeats.map(item => if item.id == id { Item { id, headline } } else { item })
  true
}

pub fn PlainTicker.cue(edit self, id: HeadlineId) -> Bool {
  is_there = (@unaired + @repeats).any(item => item.id == id)
  if is_there { @cued = id }
  is_there
}

pub fn PlainTicker.next_frame(edit self, time: Moment) -> List<LogEntry> {
  for item in @unaired + @repeats {
    if item.headline.expires is some(end) and not time < end { _ = @withdraw(item.id) }
  }

  (frame, left, speed) = (@frames, @frames * @settings.speed, @settings.speed)
  right = left + @settings.width
  @roll.grow_to(right, @blank_column())

  var log = List<LogEntry>()
  for column in @roll[left..left + speed] {
    if column.is_last and column.item is some(item) {
      log.push(LogEntry { frame, time, event: :ended, id: item.id, headline: item.headline })
    }
  }

  while @roll.size < right + speed {
    if @choose(time) is some(item) {
      log.push(LogEntry { frame, time, event: :began, id: item.id, headline: item.headline })
      @draw(item)
    } else {
      @roll.push(@blank_column())
    }
  }

  @frames += 1
  log
}

// The red, green, blue and alpha planes of the latest frame.
pub fn PlainTicker.planes(self) -> List<List<u8>> {
  left = @frames * @settings.speed
  var planes = List.filled(4, List<u8>())
  for y in 0..@height {
    for column in @roll[left..left + @settings.width] {
      is_urgent = column.item?.headline.priority == :urgent
      palette = if is_urgent { @settings.urgent_palette } else { @settings.palette }
      for i, values in [palette.red, palette.green, palette.blue, palette.alpha] {
        planes[i].push(values[column.levels[y]])
      }
    }
  }

  planes
}

fn PlainTicker.choose(edit self, time: Moment) -> Item? {
  var order = List<Item>()
  for id in @owed { order += (@unaired + @repeats).filter(item => item.id == id) }
  for priority in [Priority.high, :normal, :low] {
    order += @unaired.filter(item => item.headline.priority == priority)
  }

  order += @repeats
  order.retain(item => (item.headline.starts else time) <= time)
  others = order.filter(item => not @is_follow_up(item.id))
  if @last_was_follow_up and not others.is_empty() { order = others }

  var chosen = try order.first()
  if not @owed.has(chosen.id) {
    if order.first_where(item => item.id == @cued) is some(cued) {
      chosen = cued
    } else {
      due = if @may_have_due_turn { @most_due(order, time) } else { none }
      @may_have_due_turn = due is none
      if due is some(item) { chosen = item }
    }
  }

  if chosen.id == @cued { @cued = none }
  @last_was_follow_up = @is_follow_up(chosen.id)
  _ = @withdraw(chosen.id)
  @repeats.push(chosen)
  @trips.push(Trip { item: chosen, time })
  chosen
}

fn PlainTicker.most_due(self, items: [Item], time: Moment) -> Item? {
  var due = List<((Int, Moment, Int), Item)>()
  for item in items {
    latest = @trips.find_last_where(trip => trip.item.id == item.id) else continue
    interval = item.headline.interval else continue
    began = @trips[latest].time
    if time - began >= interval and not @owed.has(item.id) {
      due.push(((-Int(item.headline.priority), began + interval, latest), item))
    }
  }

  (try due.min_by(each => each.0)).1
}

fn PlainTicker.is_follow_up(self, id: HeadlineId) -> Bool {
  @owed.has(id) and @trips.last_where(trip => trip.item.id == id)?.item.headline.priority == :urgent
}

fn PlainTicker.draw(edit self, item: Item) {
  var columns = Map<Int, Column>(), pen = 0
  for char in item.headline.text.chars {
    glyph = @glyphs.first_where(each => each.char == char) else panic("the font has every letter")
    width = if @has_ink(glyph) { Int(glyph.width) } else { 0 }
    for x in 0..width {
      edit column = columns.get_or_insert(pen + glyph.bearing + x, @blank_column())
      for y in 0..@height {
        column.levels[y] = max(column.levels[y], glyph_level(glyph, x, y))
      }
    }

    pen += glyph.advance
  }

  places = columns.keys().sorted()
  last = places[places.size - 1]
  for x in places[0]..=last {
    @roll.push(Column { ..columns.get_or_insert(x, @blank_column()), item, is_last: x == last })
  }

  @roll.grow_by(@settings.gap, @blank_column())
}

fn PlainTicker.has_ink(self, glyph: Glyph) -> Bool {
  for y in 0..@height {
    for x in 0..Int(glyph.width) {
      if glyph_level(glyph, x, y) > 0 { return true }
    }
  }

  false
}

fn PlainTicker.blank_column(self) -> Column { Column { levels: List.filled(@height, u8(0)) } }
