// Renders a scrolling news ticker, as a color picture and a matching transparency picture.
//
// Make a Ticker from a Font, and call next_frame once for each frame of video. Between frames, add,
// correct, cue and withdraw headlines.

pub module

// A panic takes the ticker off the air, so every index and sum in the package has to be proved.
must only panic explicitly

import ./picture/font as fonts
import ./picture/lettering { can_show, check_length, check_text, panic_as_unmeasurable }
import ./picture/palette
import ./picture/pixels { Point }
import ./picture/strip { blank_strip, is_whole, pixel_in }
import ./schedule/count { one_more }
import ./schedule/crawl { Airing, Changes, Crawl, are_end_to_end, can_show_all, ids_of, moved }
import ./schedule/follow_ups { has_only_follow_ups, keeps_follow_ups_apart, remembers_trips }
import ./schedule/headline as headlines { check_schedule }
import ./schedule/queue { Queue }
import ./schedule/turns { records, uses_cue_once }
import ./schedule/waiting { keeps_its_place }
import ./screen/painter { Painter }
import ./screen/view { are_lettered, color_on, is_moved }

pub type Font = fonts.Font
pub type Glyph = fonts.Glyph
pub type Color = palette.Color
pub type Palette = palette.Palette
pub type Strip = strip.Strip
pub type ColorPicture = strip.ColorPicture
pub type Pictures = strip.Pictures
pub type ColorSlices = strip.ColorSlices
pub type Headline = headlines.Headline
pub type HeadlineId = headlines.HeadlineId
pub type Priority = headlines.Priority

pub type FontError = fonts.FontError
pub type TextError = lettering.TextError
pub type ScheduleError = headlines.ScheduleError
pub type NotQueued = queue.NotQueued

const clear = Color { red: 0, green: 0, blue: 0, alpha: 0 }
const white_letters = Palette.blend(clear, Color { red: 255, green: 255, blue: 255 })
const yellow_letters = Palette.blend(clear, Color { red: 255, green: 210, blue: 0 })

// The width, speed and gap are in pixels. The strip is as tall as the font.
pub data Settings {
  width: u16,
  // How far the strip moves in each frame.
  speed: u16,
  // The space between headlines.
  gap: u16 = 64,
  // This also colors the gaps, with its level 0.
  palette: Palette = white_letters,
  urgent_palette: Palette = yellow_letters,
  // The most code points that a headline may have. One that has begun always scrolls through, so
  // this limits how long it can hold up urgent news.
  longest_headline: Size = 500,
} where 1 <= speed <= width  // At a higher speed, some columns would never be on screen.

// A headline has begun in the first frame that shows any of it, and ended in the first that
// doesn't.
pub type Event = began | ended

// The headline is as viewers saw it, whatever has been done to it since.
pub data LogEntry { frame: Size, time: Moment, event: Event, id: HeadlineId, headline: Headline }

pub type Ticker {
  font: Font,
  settings: Settings,
  internal readonly queue: Queue,
  internal readonly crawl: Crawl,
  painter: Painter,
  // The latest frame's pictures, which the next frame replaces. It's empty in a sliding ticker.
  pub readonly strip: Strip,
  pub readonly frame_count: Size = 0,
}
  claim @crawl.width == @settings.width
    and @crawl.speed == @settings.speed
    and @crawl.gap == @settings.gap
  // Every text in the queue has been checked, and every one on screen has its own lettering.
  claim can_show_all(@font, @queue)
  claim are_lettered(@font, @crawl.airings)
  // No text in the queue is over the limit.
  claim every _, entry in @queue.entries {
    entry.headline.text.char_count() <= @settings.longest_headline
  }
  // From the first frame on, every pixel is what viewers should see.
  claim @painter.has_letters(@font, @crawl.airings, @settings)
  claim @painter.has_planes(@strip, @font, @settings)
  claim if @frame_count == 0 {
    @crawl.airings.is_empty()
  } else {
    @painter.shows(@strip, @font, @crawl.airings, @settings)
  }
  // It keeps its font and settings, and stays the same kind of ticker.
  claim every pub method {
    identical(@font, old @font)
      and @settings == old @settings
      and @painter.is_sliding() == (old @painter).is_sliding()
  }
  claim every pub method { @queue.last_id >= old @queue.last_id }
  // No edit makes it forget that a follow-up has just begun, or that an ordinary turn is owed.
  claim every pub method except [next_frame] {
    @queue.is_after_follow_up == old @queue.is_after_follow_up
      and @queue.is_after_due_turn == old @queue.is_after_due_turn
      and @queue.history == old @queue.history
  }
  // No other edit makes a cue, or drops one whose headline is still in the queue.
  claim every pub method except [cue, next_frame] { @queue.keeps_cue_of(old @queue) }

pub fn Ticker.new(take font: Font, settings: Settings) -> Ticker {
  claim never panics
  claim result.is_fresh(old font, settings) and not result.painter.is_sliding()

  Ticker.start(font, settings, is_sliding: false)
}

// Makes a ticker that's many times faster, since it doesn't copy a frame to move it. Read its
// frames with `pictures`, as its `strip` is empty.
pub fn Ticker.sliding(take font: Font, settings: Settings) -> Ticker {
  claim never panics
  claim result.is_fresh(old font, settings)

  Ticker.start(font, settings, is_sliding: true)
}

fn Ticker.start(take font: Font, settings: Settings, is_sliding: Bool) -> Ticker {
  Ticker {
    queue: Queue(),
    crawl: Crawl(settings.width, settings.speed, settings.gap),
    painter: Painter(font, settings, is_sliding),
    strip: if is_sliding { blank_strip(0, 0) } else { blank_strip(settings.width, font.height) },
    font,
    settings,
  }
}

// Borrows the latest frame's pictures, from either kind of ticker.
pub fn Ticker.pictures(self) -> Pictures {
  claim never panics
  claim result.width == @settings.width and result.height == @font.height and is_whole(result)
  claim every p: Point {
    if @frame_count > 0 and 0 <= p.x < result.width and 0 <= p.y < result.height {
      pixel_in(result, p) == color_on(@font, @crawl.airings, @settings, p)
    }
  }

  @painter.pictures(@strip)
}

// Queues a headline, which repeats until it expires or is withdrawn.
pub fn Ticker.add(edit self, headline: Headline) -> ignorable HeadlineId
    fails TextError | ScheduleError {
  claim never panics except [one_more, panic_as_unmeasurable]
  claim @only_queue_differs(old self)
  claim succeeds == (@accepts(headline.text) and headline.has_valid_times())
  claim if fails { identical(self, old self) } else { @queue.offers_unaired(result, headline) }
  claim if succeeds {
    not (old @queue).has(result) and @queue.only_differs_at(result, old @queue)
  }

  check_length(headline.text, @settings.longest_headline)
  check_text(@font, headline.text)
  check_schedule(headline)
  @queue.add(headline)
}

// Replaces a headline's text, priority and interval, and any time that's given, from the next time
// that it begins. To lift an embargo, give a start time that has passed.
pub fn Ticker.correct(edit self, id: HeadlineId, headline: Headline)
    fails TextError | ScheduleError | NotQueued {
  spec wanted = (old @queue).outcome_of(id, headline)

  claim never panics except [one_more, panic_as_unmeasurable]
  claim @only_queue_differs(old self)
  claim succeeds == (@accepts(headline.text) and wanted.has_valid_times() and (old @queue).has(id))
  claim if fails { identical(self, old self) } else { @queue.offers(id, wanted) }
  claim @queue.only_differs_at(id, old @queue)

  // No correction makes a headline that has aired count as new, or changes its age, when its
  // latest trip began or whether that was urgent.
  claim @queue.keeps_trips_and_places_of(old @queue)

  // One that's made urgent, or is urgent and reworded, is then waiting for a boundary. No other
  // correction jumps the queue.
  claim if succeeds {
    was = (old @queue).entries[id].headline
    is_news = was.priority is not :urgent or was.text != headline.text
    @queue.waits_among_urgent(id)
      == (headline.priority is :urgent and (is_news or (old @queue).waits_among_urgent(id)))
  }

  check_length(headline.text, @settings.longest_headline)
  check_text(@font, headline.text)
  @queue.correct(id, headline)
}

// Puts a headline on next, once, in place of any that was cued before. It still waits for its start
// time, and for the urgent headlines that are owed a boundary.
pub fn Ticker.cue(edit self, id: HeadlineId) fails NotQueued {
  claim never panics
  claim @only_queue_differs(old self)
  claim succeeds == (old @queue).has(id)
  claim if fails { identical(self, old self) } else { @queue.is_cue_of(id, old @queue) }

  @queue.cue(id)
}

// Stops a headline from ever beginning again. Returns false if it was already out of the queue.
pub fn Ticker.withdraw(edit self, id: HeadlineId) -> ignorable Bool {
  claim never panics
  claim @only_queue_differs(old self)
  claim result == (old @queue).has(id)
  claim not @queue.has(id) and @queue.only_differs_at(id, old @queue)

  @queue.withdraw(id)
}

// Paints the next frame, and returns that frame's part of the log. The time is when the frame will
// air. It decides which headlines have expired, are held or are due, and has no effect on the
// motion.
pub fn Ticker.next_frame(edit self, now: Moment) -> List<LogEntry> {
  spec scrolled = moved(old @crawl.airings, old @settings.speed)
  spec gone = (old @crawl).leaving()

  claim never panics except [one_more]
  claim terminates

  // A headline that's on screen moves by exactly the speed, and is otherwise the same until it's
  // gone.
  claim identical(moved(gone, @settings.speed) + @crawl.airings, scrolled + @crawl.entering())

  // So does the whole picture, which `pictures` is proved to give.
  claim is_moved(@font, old @crawl.airings, @crawl.airings, @settings)

  // The log has one entry for each headline that left the screen, one for each that entered it, and
  // no others.
  claim result.size == gone.size + @crawl.entering().size and @frame_count == old @frame_count + 1
  claim every entry in result { entry.frame == old @frame_count and entry.time == now }
  claim every i, airing in gone { result[i].reports(:ended, airing) }
  claim every i, airing in @crawl.entering() { result[gone.size + i].reports(:began, airing) }

  // Only a headline that's in the queue, and hasn't expired, can begin.
  claim every entry in result {
    if entry.event is :began {
      (old @queue).offers(entry.id, entry.headline)
        and not (entry.headline.expires is some(end) and end <= now)
    }
  }

  // Nothing begins before its start time.
  claim every entry in result {
    if entry.event is :began and entry.headline.starts is some(start) { start <= entry.time }
  }

  // Nothing begins that's longer than the limit.
  claim every entry in result {
    if entry.event is :began {
      entry.headline.text.char_count() <= @settings.longest_headline
    }
  }

  // A boundary goes to the live urgent headline that has waited longest, but not to one follow-up
  // straight after another.
  claim if (old @crawl).reaches_boundary() and (old @queue).owes_boundary(now) {
    result.first_where(entry => entry.event is :began) is some(first)
      and (old @queue).is_first_owed(first.id, now)
  }

  // If several begin in one frame, no live urgent headline is passed over for any of them, except
  // that a follow-up is once after each follow-up.
  claim @queue.has_no_news_since(old @queue)
  claim every id, entry in (old @queue).entries {
    if entry.waits_among_urgent() and entry.headline.is_live(now) {
      keeps_its_place(id, ids_of(@crawl.entering()), old @queue, @queue)
    }
  }

  // Each headline that begins has a turn in the queue's history. Only `take_turn` adds one, and
  // it's proved to give the right kind of turn to the right headline.
  claim records(old @queue.history, ids_of(@crawl.entering()), now, @queue.history)

  // A boundary that no urgent headline is owed goes to the cued one, and a cue gives just one turn.
  claim if (old @crawl).reaches_boundary() and (old @queue).owes_cue(now) {
    @crawl.entering().first() is some(first) and (old @queue).cued == first.id
  }

  claim uses_cue_once(old @queue, @queue)

  // Two follow-ups never begin in a row, unless they're in different frames and there's nothing
  // else to air.
  claim remembers_trips(old @queue, ids_of(@crawl.entering()), @queue, now)
  claim keeps_follow_ups_apart(old @queue, ids_of(@crawl.entering()))
  claim if (old @queue).is_after_follow_up and @crawl.entering().first() is some(first) {
    not (old @queue).is_follow_up(first.id) or has_only_follow_ups(old @queue, now)
  }

  // While any headline is live, the first in line begins at the boundary, and more follow it
  // until the screen is full. The next boundary is one gap after the last of them.
  claim if (old @crawl).reaches_boundary() and (old @queue).has_live(now) {
    @crawl.entering().first() is some(first) and (old @queue).is_first_live(first.id, now)
  }

  claim if (old @queue).has_live(now) { @crawl.boundary >= @settings.width }
  claim are_end_to_end(
    @crawl.entering(),
    (old @crawl).next_boundary(),
    @crawl.boundary,
    @settings.gap,
  )

  // The queue loses the headlines that have expired, and keeps the rest.
  claim @queue.offers_same_but_for_expiry(old @queue, now)

  spec before = @crawl.airings
  changes = @crawl.advance(edit @queue, @font, now)
  is_first = @frame_count == 0
  @painter.paint(edit @strip, @font, @settings, @crawl, changes, is_first, proof_only(before))
  log = log_of(changes, @frame_count, now)
  @frame_count = one_more(@frame_count)
  log
}

fn log_of(changes: Changes, frame: Size, time: Moment) -> List<LogEntry> {
  log_entries(changes.ended, :ended, frame, time) + log_entries(changes.began, :began, frame, time)
}

fn log_entries(airings: [Airing], event: Event, frame: Size, time: Moment) -> List<LogEntry> {
  airings.map(airing => LogEntry { frame, time, event, id: airing.id, headline: airing.headline })
}

spec fn Ticker.is_fresh(self, font: Font, settings: Settings) -> Bool {
  identical(@font, font)
    and @settings == settings
    and @frame_count == 0
    and @queue.entries.is_empty()
    and @crawl.boundary <= settings.width
}

spec fn Ticker.accepts(self, text: Str) -> Bool {
  can_show(@font, text) and text.char_count() <= @settings.longest_headline
}

internal spec fn Ticker.only_queue_differs(self, before: Ticker) -> Bool {
  identical(self, Ticker { ..before, queue: @queue })
}

spec fn LogEntry.reports(self, event: Event, airing: Airing) -> Bool {
  @event == event and @id == airing.id and @headline == airing.headline
}
