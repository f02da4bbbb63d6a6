#!/usr/bin/env python3
"""Releases a program that makes every call. Run it from the project's top.

A caller's release proves just the claims that its own calls depend on, so this covers more than
test/release.py does.
"""

import re
import sys

sys.path.insert(0, "test")
from release import PACKAGE, check_release

EVERY_CALL = """\
must only panic explicitly

import news/ticker { Color, Font, Glyph, Headline, LogEntry, Palette, Settings, Ticker }

const font_file: [u8] = embed "sans-48.tkf"

fn air(edit ticker: Ticker, now: Moment) -> List<LogEntry> {
  claim terminates
  claim every entry in result {
    if entry.event is :began and entry.headline.starts is some(start) { start <= now }
  }

  ticker.next_frame(now)
}

fn play(take fresh: Ticker) {
  var ticker = fresh
  (first, second) = (ticker.add(Headline { text: "I" }), ticker.add(Headline { text: "II" }))
  ticker.correct(second, Headline { text: "III" })
  ticker.cue(second)
  ticker.withdraw(first)
  for entry in air(edit ticker, Clock.now()) { Console.print(entry.headline.text) }
  Console.print("{ticker.pictures().alpha.size} pixels")
}

fn main() {
  black = Color { red: 0, green: 0, blue: 0 }
  settings = Settings { width: 64, speed: 4, palette: Palette.blend(black, black).premultiplied() }
  bar = Glyph { char: 'I', width: 2, advance: 2, pixels: [0xff] }
  play(Ticker.new(Font.new(1, [bar]), settings))
  play(Ticker.sliding(Font.decode(font_file), settings))
}
"""


def main():
    interface = (PACKAGE / "ticker.stet").read_text()
    for name in re.findall(r"^pub fn Ticker\.(\w+)", interface, re.MULTILINE):
        assert f".{name}(" in EVERY_CALL, f"EVERY_CALL leaves out Ticker.{name}"
    check_release(EVERY_CALL, "III\n64 pixels\nIII\n3072 pixels\n")


main()
