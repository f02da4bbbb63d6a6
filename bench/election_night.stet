// Plays four hours of election night in HD and then in 4K, and times each.
//
// The mixer takes both pictures after every frame, but reads only a pixel of each plane, so that
// the time is the ticker's. With the argument `check`, it reads them all. Either way, builds that
// give the same answers print the same checksums. The argument `sliding` plays a sliding ticker.

import crc
import ticker { Color, Font, LogEntry, Palette, Settings, Ticker }
import ./desk { Desk, frame_rate }
import ./enlarge { doubled_font }

const font_file: [u8] = embed "../fonts/sans-48.tkf"
const frames = 4 * 3600 * frame_rate
const polls_close = Moment.from_seconds(1_793_754_000)

const band = Color { red: 8, green: 24, blue: 72, alpha: 200 }
const palette = Palette.blend(band, Color { red: 255, green: 255, blue: 255 })
const urgent_palette = Palette.blend(band, Color { red: 255, green: 200, blue: 40 })

data Options { is_sliding: Bool, reads_everything: Bool }

type Mixer { reads_everything: Bool, checksum: u32 = 0, logged: Size = 0 }

fn Mixer.take_plane(edit self, plane: [u8], frame: Size) {
  @checksum = if @reads_everything {
    crc.crc32c(@checksum, plane)
  } else {
    @checksum *% 31 +% plane[plane.size / 2 + frame % 1024]
  }
}

fn Mixer.take_log(edit self, log: [LogEntry]) {
  for entry in log {
    line = "{entry.frame} {entry.event} {Int(entry.id)} {entry.headline.text}"
    @checksum = crc.crc32c(@checksum, line)
    @logged += 1
  }
}

fn play(take font: Font, width: u16, speed: u16, options: Options) {
  start = Clock.monotonic()
  settings = Settings { width, speed, palette, urgent_palette }
  var ticker = if options.is_sliding {
    Ticker.sliding(font, settings)
  } else {
    Ticker(font, settings)
  }

  var desk = Desk.open(edit ticker, polls_close)
  var mixer = Mixer { reads_everything: options.reads_everything }
  for frame in 0..frames {
    now = polls_close + 1s * frame / frame_rate
    desk.work(edit ticker, frame, now)
    mixer.take_log(ticker.next_frame(now))

    pictures = ticker.pictures()
    mixer.take_plane(pictures.color.red, frame)
    mixer.take_plane(pictures.color.green, frame)
    mixer.take_plane(pictures.color.blue, frame)
    mixer.take_plane(pictures.alpha, frame)
  }

  Log.line("{width} wide took {Clock.monotonic() - start}")
  queued = desk.queued(polls_close + 4h)
  Console.print("{width} wide: {mixer.logged} logged, {queued} queued, checksum {mixer.checksum}")
}

fn main() {
  args = Env.args()
  options = Options {
    is_sliding: args.any(arg => arg == "sliding"),
    reads_everything: args.any(arg => arg == "check"),
  }

  play(Font.decode(font_file), width: 1920, speed: 3, options)
  play(doubled_font(font_file), width: 3840, speed: 8, options)
}
