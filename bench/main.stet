// Times whole frames, from ordinary sizes up to the widest strip.

import ticker { Font, Headline, Priority, Settings, Ticker }

const font_file: [u8] = embed "../fonts/sans-48.tkf"
const story = "• Council passes next year’s budget after a six-hour meeting "

data Case {
  name: Text,
  width: u16 = 1920,
  speed: u16 = 5,
  headlines: Size = 100,
  stories_each: Size = 1,
  frames: Size = 3600,
  embargo: Duration? = none,
}

const cases: List<Case> = [
  Case { name: "a tiny strip", width: 16, speed: 1, headlines: 1, frames: 216_000 },
  Case { name: "an hour of HD", frames: 216_000 },
  Case { name: "an hour of 4K", width: 3840, frames: 216_000 },
  Case { name: "an hour of HD at speed 20", speed: 20, frames: 216_000 },
  Case { name: "a new screen each frame", speed: 1920 },
  Case { name: "100,000 headlines", headlines: 100_000 },
  Case { name: "100,000 headlines, one a frame", speed: 1000, headlines: 100_000 },
  Case { name: "idle", headlines: 0, frames: 216_000 },
  Case { name: "idle, with 100,000 held", headlines: 100_000, frames: 216_000, embargo: 12h },
  Case { name: "a headline of 1 MB", headlines: 1, stories_each: 16_000 },
  Case { name: "the widest and fastest", width: 65_535, speed: 65_535, frames: 600 },
]

fn time_frames(font: Font, case: Case) {
  text = story.repeat(case.stories_each)
  settings = Settings { width: case.width, speed: case.speed, longest_headline: text.char_count() }
  var ticker = Ticker(font, settings)
  now = Clock.now()
  starts = case.embargo.map(embargo => now + embargo)
  for i in 0..case.headlines {
    ticker.add(Headline { text, priority: Priority.all[i % 4], expires: now + 24h, starts })
  }

  var total = 0s, slowest = 0s
  for frame in 0..case.frames {
    start = Clock.monotonic()
    _ = ticker.next_frame(now + 1s * frame / 60)
    elapsed = Clock.monotonic() - start
    total += elapsed
    slowest = max(slowest, elapsed)
  }

  // Reading the picture keeps the compiler from leaving out the work.
  ink = ticker.strip.alpha.count(alpha => alpha > 0)
  mean = (total.float_seconds() * 1e6 / F64(case.frames)).to_fixed(2)
  Console.print("{case.name}: {mean} µs a frame, slowest {slowest}, {ink} inked pixels")
}

fn main() {
  font = Font.decode(font_file)
  for case in cases { time_frames(font, case) }
}
