#!/usr/bin/env python3
"""Releases programs that import this package, each from a new project.

A caller's release proves afresh the claims that its calls depend on, and can refuse one that's
proved here. So besides README.md's example, there's a program that makes every call.
"""

import re
import shutil
import subprocess
import tempfile
from pathlib import Path

PACKAGE = Path.cwd()

EXAMPLE_LOG = """\
frame 0: began Flooding closes Route 9
frame 105: began Polls close at 8
frame 177: began Flooding closes Route 9
frame 283: began Flooding closes Route 9
frame 388: began Okafor wins
frame 449: began Flooding closes Route 9
frame 555: began Okafor wins
frame 569: ended Flooding closes Route 9
"""

EVERY_CALL = """\
must only panic explicitly

import news/ticker { Color, Font, Glyph, Headline, LogEntry, Palette, Settings, Ticker }

const font_file: [u8] = embed "sans-48.tkf"

fn air(edit ticker: Ticker, now: Moment) -> List<LogEntry> {
  claim terminates
  claim every entry in result {
    if entry.event is :began and entry.headline.starts is some(start) { start <= now }
  }

  ticker.next_frame(now)
}

fn play(take fresh: Ticker) {
  var ticker = fresh
  (first, second) = (ticker.add(Headline { text: "I" }), ticker.add(Headline { text: "II" }))
  ticker.correct(second, Headline { text: "III" })
  ticker.cue(second)
  ticker.withdraw(first)
  for entry in air(edit ticker, Clock.now()) { Console.print(entry.headline.text) }
  Console.print("{ticker.pictures().alpha.size} pixels")
}

fn main() {
  black = Color { red: 0, green: 0, blue: 0 }
  settings = Settings { width: 64, speed: 4, palette: Palette.blend(black, black).premultiplied() }
  bar = Glyph { char: 'I', width: 2, advance: 2, pixels: [0xff] }
  play(Ticker.new(Font.new(1, [bar]), settings))
  play(Ticker.sliding(Font.decode(font_file), settings))
}
"""


def run(folder, *command):
    done = subprocess.run(command, cwd=folder, capture_output=True, text=True)
    assert done.returncode == 0, f"{command} failed:\n{done.stdout}{done.stderr}"
    return done.stdout


def check_release(source, expected):
    with tempfile.TemporaryDirectory() as folder:
        app = Path(folder, "app")
        run(folder, "stet", "new", "app", "tool", "empty")
        run(app, "stet", "add", PACKAGE, "news/ticker")
        (app / "src/main.stet").write_text(source)
        shutil.copy(PACKAGE / "fonts/sans-48.tkf", app / "src")
        for command, program in [("build", "tmp/main"), ("release", "out/main")]:
            run(app, "stet", command)
            printed = run(app, app / program)
            assert printed == expected, f"{program} printed:\n{printed}"


def main():
    example = re.search(r"```stet\n(.*?)```", (PACKAGE / "README.md").read_text(), re.DOTALL)
    check_release(example[1], EXAMPLE_LOG)

    interface = (PACKAGE / "ticker.stet").read_text()
    for name in re.findall(r"^pub fn Ticker\.(\w+)", interface, re.MULTILINE):
        assert f".{name}(" in EVERY_CALL, f"EVERY_CALL leaves out Ticker.{name}"
    check_release(EVERY_CALL, "III\n64 pixels\nIII\n3072 pixels\n")


main()
