// Puts both kinds of ticker and the plain one through the same edits, and compares every pixel and
// log entry.

import random
import ticker { Font, Glyph, Headline, HeadlineId, Pictures, Priority, Settings, Ticker }
import ../picture/samples { noisy_glyph, padded, telltale_palette }
import ./plain { PlainTicker, schedule_refusal_of }

const height = 4

// These overlap, overhang on both sides, take from one vector to three, and ink different rows.
const odd_glyphs: List<Glyph> = [
  padded(noisy_glyph('i', 1, 1), above: 1, below: 2),
  Glyph { ..padded(noisy_glyph('a', 6, 1), above: 2, below: 1), bearing: 1, advance: 9 },
  Glyph { ..padded(noisy_glyph('f', 11, 2), above: 2, below: 0), bearing: -2, advance: 4 },
  Glyph { ..padded(noisy_glyph('~', 32, 1), above: 0, below: 3), bearing: -13, advance: 0 },
  noisy_glyph('W', 67, height),
  Glyph { ..padded(noisy_glyph('•', 2, 1), above: 1, below: 2), bearing: 70, advance: 1 },
  Glyph { char: ' ', width: 0, advance: 3, pixels: [] },
]

// The last four have to be refused.
const texts = [
  "i", "a", "fi", " a a ", "ffaif", "a~", "iWi", "~i f", "•", "i•a ", "", "  ", "i•z", " éz",
]

type Small = Int where 0 <= it < 8
type TextIndex = Int where 0 <= it < 14
type Width = u16 where 1 <= it <= 100

// The clock is in ticks, of which it usually makes one in each frame.
const tick = 20ms

// A draft's lifetime and embargo are in ticks, and they may be over already.
type Lifetime = Int where -8 <= it < 256
type Embargo = Int where -8 <= it < 32

// This is in ticks too, and has to be refused unless it's positive.
type Interval = Int where -1 <= it < 32

data Draft {
  text: TextIndex,
  priority: Priority,
  lifetime: Lifetime?,
  embargo: Embargo? = none,
  interval: Interval? = none,
}

type Step =
  | add(Draft)
  | correct(Small, Draft)
  | cue(Small)
  | withdraw(Small)
  | wait(Small)
  // Some frames air while the clock stands still.
  | stall(Small)
  // The clock goes forward or back by some ticks.
  | jump(i8)

type Newsroom {
  real: Ticker,
  sliding: Ticker,
  plain: PlainTicker,
  speed: Size,
  ids: List<HeadlineId> = [],
  now: Moment = Moment.epoch(),
}

// Which planes of an urgent headline's background differ from the usual one.
type Band = shared | separate | red | green | blue | alpha

fn Band.differs_in(self, plane: Band) -> Bool { self is :separate or self == plane }

fn Newsroom.new(
  width: u16,
  speed: u16,
  gap: u8,
  band: Band,
  glyphs: [Glyph] = odd_glyphs,
  font_height: u16 = height,
  longest_headline: Size = 500,
) -> Newsroom {
  palette = telltale_palette(0)
  var urgent_palette = telltale_palette(64)
  if not band.differs_in(:red) { urgent_palette.red[0] = palette.red[0] }
  if not band.differs_in(:green) { urgent_palette.green[0] = palette.green[0] }
  if not band.differs_in(:blue) { urgent_palette.blue[0] = palette.blue[0] }
  if not band.differs_in(:alpha) { urgent_palette.alpha[0] = palette.alpha[0] }

  settings = Settings { width, speed, gap, palette, urgent_palette, longest_headline }
  Newsroom {
    real: Ticker(Font(font_height, glyphs), settings),
    sliding: Ticker.sliding(Font(font_height, glyphs), settings),
    plain: PlainTicker(font_height, glyphs, settings),
    speed,
  }
}

fn Newsroom.headline(self, draft: Draft) -> Headline {
  expires = draft.lifetime.map(ticks => @now + tick * ticks)
  starts = draft.embargo.map(ticks => @now + tick * ticks)
  interval = draft.interval.map(ticks => tick * ticks)
  Headline { text: texts[draft.text], priority: draft.priority, expires, starts, interval }
}

// A step names a headline by how many have been added since.
fn Newsroom.apply(edit self, step: Step) {
  match step {
    :add(draft) => @add(@headline(draft))
    :correct(age, draft) => if @ids.get(age) is some(id) { @correct(id, @headline(draft)) }
    :cue(age) => if @ids.get(age) is some(id) { @cue(id) }
    :withdraw(age) => if @ids.get(age) is some(id) {
      was_queued = @plain.withdraw(id)
      expect @real.withdraw(id) == was_queued and @sliding.withdraw(id) == was_queued
    }
    :wait(frames) => for _ in 0..=frames {
      @check_frame()
      @now += tick
    }
    :stall(frames) => for _ in 0..=frames { @check_frame() }
    :jump(ticks) => @now += tick * ticks
  }
}

fn Newsroom.add(edit self, headline: Headline) {
  if @plain.refusal_of(headline.text) is some(refusal) {
    expect @real.add(headline) fails ticker.TextError(refusal)
    expect @sliding.add(headline) fails ticker.TextError(refusal)
    return
  }

  if schedule_refusal_of(headline) is some(refusal) {
    expect @real.add(headline) fails ticker.ScheduleError(refusal)
    expect @sliding.add(headline) fails ticker.ScheduleError(refusal)
    return
  }

  id = @real.add(headline)
  expect not @ids.has(id) and @sliding.add(headline) == id
  @ids.insert(0, id)
  @plain.add(id, headline)
}

fn Newsroom.correct(edit self, id: HeadlineId, headline: Headline) {
  if @plain.refusal_of(headline.text) is some(refusal) {
    expect @real.correct(id, headline) fails ticker.TextError(refusal)
    expect @sliding.correct(id, headline) fails ticker.TextError(refusal)
  } else if schedule_refusal_of(@plain.outcome_of(id, headline)) is some(refusal) {
    expect @real.correct(id, headline) fails ticker.ScheduleError(refusal)
    expect @sliding.correct(id, headline) fails ticker.ScheduleError(refusal)
  } else if @plain.correct(id, headline) {
    @real.correct(id, headline)
    @sliding.correct(id, headline)
  } else {
    expect @real.correct(id, headline) fails ticker.NotQueued { .. }
    expect @sliding.correct(id, headline) fails ticker.NotQueued { .. }
  }
}

fn Newsroom.cue(edit self, id: HeadlineId) {
  if @plain.cue(id) {
    @real.cue(id)
    @sliding.cue(id)
  } else {
    expect @real.cue(id) fails ticker.NotQueued { id }
    expect @sliding.cue(id) fails ticker.NotQueued { id }
  }
}

fn Newsroom.check_frame(edit self) {
  before = @planes()
  log = @plain.next_frame(@now)
  expect @real.next_frame(@now) == log and @sliding.next_frame(@now) == log
  after = @planes()
  expect after == @plain.planes()
  expect planes_of(@real.pictures()) == after and planes_of(@sliding.pictures()) == after

  // Whatever the plain ticker says, viewers must see the last frame again, moved by the speed.
  if @real.frame_count == 1 { return }
  width = @real.strip.width
  for i, plane in after {
    for row in 0..plane.size by width {
      expect plane[row..row + width - @speed] == before[i][row + @speed..row + width]
    }
  }
}

fn Newsroom.planes(self) -> List<List<u8>> {
  strip = @real.strip
  [strip.color.red, strip.color.green, strip.color.blue, strip.alpha]
}

fn planes_of(pictures: Pictures) -> List<List<u8>> {
  [pictures.color.red, pictures.color.green, pictures.color.blue, pictures.alpha]
}

test "the ticker matches the plain one" (
  width: Width,
  speed: Width,
  gap: u8,
  band: Band,
  steps: List<Step>,
) {
  var newsroom = Newsroom(max(width, speed), min(width, speed), gap, band)
  for step in steps + [Step.wait(7)] { newsroom.apply(step) }
}

// The texts have up to five characters, so a limit may refuse any number of them.
test "the ticker matches the plain one with any limit on length" (limit: Small, steps: List<Step>) {
  var newsroom = Newsroom(16, 5, 1, :shared, longest_headline: limit)
  for step in steps + [Step.wait(7)] { newsroom.apply(step) }
}

test "the ticker matches the plain one through a long, busy shift" {
  set_time_limit(120s)
  speed = each(1, 2, 3, 7, 8, 9, 32, 33, 75)
  band = each(Band.shared, :separate)
  var newsroom = Newsroom(75, u16(speed), each(0, 5), band), rng = random.new(speed)
  for _ in 0..300 {
    lifetime = if rng.below(2) == 0 { some(Lifetime(rng.between(-2, 60))) } else { none }
    draft = Draft { text: rng.below(texts.size), priority: Priority.all[rng.below(4)], lifetime }
    pick = rng.below(8)
    steps = [Step.add(draft), :correct(pick, draft), :withdraw(pick), :wait(pick), :wait(7)]
    newsroom.apply(steps[rng.below(steps.size)])
    if rng.below(16) == 0 { newsroom.apply(:jump(i8(rng.between(-40, 40)))) }
    if rng.below(16) == 0 { newsroom.apply(:stall(pick)) }
  }
}

// What happens in a random shift.
data Odds {
  // The weights of low, normal, high and urgent.
  priorities: [Size; 4],
  // The least and the most.
  lifetimes: (Int, Int),
  embargo_chance: F64 = 0.0,
  interval_chance: F64 = 0.0,
  shortest_interval: Int = 1,
  // The weight of each kind of step.
  add: Size,
  correct: Size,
  cue: Size = 0,
  withdraw: Size,
  wait: Size,
  stall: Size = 0,
  jump: Size = 0,
  // Corrections and cues go to this many of the newest headlines.
  targets: Size = 6,
  most_frames_a_wait: Size = 2,
}

fn pick_by(edit rng: random.Rng, weights: [Size]) -> Int {
  rng.weighted(weights.map(weight => F64(weight))) else panic("some weight is above 0")
}

fn Odds.draft(self, edit rng: random.Rng) -> Draft {
  var draft = Draft {
    text: rng.below(2),
    priority: Priority.all[pick_by(edit rng, @priorities)],
    lifetime: Lifetime(rng.between(@lifetimes.0, @lifetimes.1)),
  }

  if rng.chance(@embargo_chance) { draft.embargo = Embargo(rng.between(-2, 8)) }
  if rng.chance(@interval_chance) {
    draft.interval = Interval(rng.between(@shortest_interval, 5))
  }

  draft
}

fn Odds.step(self, edit rng: random.Rng) -> Step {
  match pick_by(edit rng, [@add, @correct, @cue, @withdraw, @wait, @stall, @jump]) {
    0 => :add(@draft(edit rng))
    1 => :correct(rng.below(@targets), @draft(edit rng))
    2 => :cue(rng.below(@targets))
    3 => :withdraw(rng.below(8))
    4 => :wait(rng.below(@most_frames_a_wait))
    5 => :stall(0)
    else => :jump(i8(rng.between(-6, 4)))
  }
}

// The headlines are few and short, so they often compete, and several may begin in one frame.
fn play_random_shifts(odds: Odds) {
  speed = each(2, 5, 16)
  var newsroom = Newsroom(16, u16(speed), 1, :shared), rng = random.new(100 * speed + each(0..6))
  for _ in 0..500 { newsroom.apply(odds.step(edit rng)) }
}

// Follow-ups often meet.
test "the ticker matches the plain one while urgent news keeps being corrected" {
  set_time_limit(120s)
  play_random_shifts(Odds {
    priorities: [1, 1, 1, 9],
    lifetimes: (1, 20),
    add: 1,
    correct: 10,
    withdraw: 1,
    wait: 4,
    targets: 4,
    most_frames_a_wait: 1,
  })
}

// The clock often goes back past their times.
test "the ticker matches the plain one while headlines are scheduled by the clock" {
  set_time_limit(120s)
  play_random_shifts(Odds {
    priorities: [1, 1, 1, 2],
    lifetimes: (4, 40),
    embargo_chance: 0.5,
    interval_chance: 2.0 / 3.0,
    shortest_interval: 0,
    add: 2,
    correct: 5,
    withdraw: 1,
    wait: 6,
    stall: 1,
    jump: 1,
  })
}

// Cues often land on headlines that are held, due, waiting among the urgent ones or about to go.
test "the ticker matches the plain one while headlines keep being cued" {
  set_time_limit(120s)
  play_random_shifts(Odds {
    priorities: [1, 1, 1, 3],
    lifetimes: (1, 30),
    embargo_chance: 0.25,
    interval_chance: 0.5,
    add: 2,
    correct: 5,
    cue: 4,
    withdraw: 1,
    wait: 7,
    jump: 1,
  })
}

test "the ticker matches the plain one when the tape is wound back in every frame" {
  set_time_limit(120s)
  var newsroom = Newsroom(700, each(511, 512, 513, 700), 5, :separate)
  for text in 0..texts.size {
    newsroom.apply(:add(Draft { text, priority: Priority.all[text % 4], lifetime: none }))
  }

  newsroom.apply(:wait(4))
}

test "an urgent background that differs in any one plane is as tall as the strip" {
  var newsroom = Newsroom(12, 3, 2, each(Band.all))
  newsroom.apply(:add(Draft { text: 1, priority: :urgent, lifetime: 1 }))
  newsroom.apply(:wait(7))
}

// Only in a tall strip can ink cross the whole screen between two rewinds of the reel.
test "ink that has left a tall strip doesn't come back once the reel is rewound" {
  glyphs = [
    padded(noisy_glyph('i', 3, 1), above: 0, below: 47),
    padded(noisy_glyph('a', 3, 1), above: 47, below: 0),
  ]

  var newsroom = Newsroom(8, each(1, 3), 1, :shared, glyphs, font_height: 48)
  newsroom.add(Headline { text: "i" })
  for _ in 0..each(0..7) { newsroom.apply(:wait(3)) }
  newsroom.add(Headline { text: "a", expires: newsroom.now + tick * 5 })
  for _ in 0..6 { newsroom.apply(:wait(7)) }
}

test "a letter that's stamped far ahead of the screen fits on the tape" {
  glyphs = [
    Glyph { ..noisy_glyph('i', 5, height), bearing: each(0, 300) },
    Glyph { ..noisy_glyph('a', 5, height), bearing: each(0, -300) },
  ]

  var newsroom = Newsroom(8, 8, 1, :shared, glyphs)
  newsroom.add(Headline { text: "i".repeat(200) + "a" })
  for _ in 0..20 { newsroom.apply(:wait(7)) }
}

// Makes a glyph of any width, bearing, advance and rows for each character of the texts.
fn any_glyphs(edit rng: random.Rng) -> List<Glyph> {
  odd_glyphs.map(odd => {
    width = u16(rng.between(1, 40))
    above = rng.below(height)
    inked = rng.between(1, height - above)
    var glyph = padded(noisy_glyph(odd.char, width, u16(inked)), above, height - above - inked)
    glyph.bearing = i16(rng.between(-40, 40))
    glyph.advance = u16(rng.below(30))
    if odd.char == ' ' { glyph.pixels.fill(0) }
    glyph
  })
}

test "the ticker matches the plain one in any font" (
  seed: u32,
  width: Width,
  speed: Width,
  band: Band,
) {
  var rng = random.new(seed)
  glyphs = any_glyphs(edit rng)
  var newsroom = Newsroom(max(width, speed), min(width, speed), u8(rng.below(4)), band, glyphs)
  for _ in 0..4 {
    priority = Priority.all[rng.below(4)]
    newsroom.apply(:add(Draft { text: rng.below(texts.size), priority, lifetime: rng.below(20) }))

    newsroom.apply(:wait(7))
  }
}
