// Plays 20 seconds of a newsroom's evening, and prints the log. It also saves three pictures in the
// folder ticker-demo, each with a strip for every second: the color feed, the transparency feed,
// and the two mixed over a backdrop.

import io
import ticker { Color, Font, Headline, Palette, Settings, Strip, Ticker }
import ./bmp

const font_file: [u8] = embed "../fonts/sans-48.tkf"
const frame_rate = 60
const width = 960

const band = Color { red: 8, green: 24, blue: 72, alpha: 200 }

const settings = Settings {
  width,
  speed: 5,
  palette: Palette.blend(band, Color { red: 255, green: 255, blue: 255 }),
  urgent_palette: Palette.blend(band, Color { red: 255, green: 200, blue: 40 }),
}

// Returns the last frame of each second.
fn broadcast(seconds: Size) -> List<Strip> {
  start = Clock.now()
  var ticker = Ticker(Font.decode(font_file), settings)
  budget = ticker.add(Headline { text: "• Council passes budget, 5–4", priority: :high })
  ticker.add(Headline { text: "• Café Olé reopens on Main Street" })
  rumor = ticker.add(Headline { text: "• Mayor to resign" })
  ticker.add(Headline { text: "• Polls are still open", expires: start + 3s })
  ticker.add(Headline { text: "• Tonight: clear, low of 28°", priority: :low })

  // One story is embargoed, and the flood warning is to come round about every 5 seconds.
  winner = ticker.add(Headline { text: "• Okafor wins mayor’s race", starts: start + 9s })
  flood = Headline { text: "BREAKING: Flooding closes Route 9", priority: :urgent, interval: 5s }

  var snapshots = List<Strip>()
  for second in 0..seconds {
    match second {
      1 => ticker.correct(budget, Headline { text: "• Council passes budget, 6–3" })
      2 => _ = ticker.withdraw(rumor)
      3 => _ = ticker.add(flood)
      15 => {
        // The result has only just aired, so without the cue its new wording would wait a round.
        ticker.correct(winner, Headline { text: "• Okafor wins by 312 votes" })
        ticker.cue(winner)
      }
      else => {}
    }

    for _ in 0..frame_rate {
      for entry in ticker.next_frame(start + 1s * ticker.frame_count / frame_rate) {
        Console.print("frame {entry.frame}: {entry.event} {entry.headline.text}")
      }

      // A real program would send ticker.strip.color and ticker.strip.alpha to its mixer here.
    }

    snapshots.push(ticker.strip)
  }

  snapshots
}

fn color_at(strip: Strip, at: Int) -> Color {
  Color { red: strip.color.red[at], green: strip.color.green[at], blue: strip.color.blue[at] }
}

fn alpha_at(strip: Strip, at: Int) -> Color {
  gray = strip.alpha[at]
  Color { red: gray, green: gray, blue: gray }
}

// Does what a video mixer would, with a sunset for the program's picture.
fn on_air_at(strip: Strip, at: Int) -> Color {
  (color, alpha) = (color_at(strip, at), strip.alpha[at])
  dusk = u8(at % width * 255 / width)
  Color {
    red: mix(dusk, color.red, alpha),
    green: mix(180 - dusk / 2, color.green, alpha),
    blue: mix(255 - dusk / 2, color.blue, alpha),
  }
}

fn mix(behind: u8, front: u8, alpha: u8) -> u8 {
  u8((Int(front) * alpha + Int(behind) * (255 - alpha)) / 255)
}

fn save_sheet(path: Path, strips: [Strip], pixel: fn(Strip, Int) -> Color) {
  pixels = strips.flat_map(strip => List.filled_by(strip.alpha.size, at => pixel(strip, at)))
  io.save(path, bmp.encode(width, pixels))
}

fn main() {
  snapshots = broadcast(seconds: 20)
  io.make_folders("ticker-demo")
  save_sheet("ticker-demo/color.bmp", snapshots, color_at)
  save_sheet("ticker-demo/alpha.bmp", snapshots, alpha_at)
  save_sheet("ticker-demo/on-air.bmp", snapshots, on_air_at)
}
