#!/usr/bin/env python3
"""Packs bitmap fonts of every depth with fonts/pack_font.c, and checks each byte of the result."""

import os
import random
import shutil
import struct
import subprocess
import tempfile
from pathlib import Path

SIZE = 6
CODES = range(32, 127)


def make_glyphs(depth):
    """Returns each character's rows of noise, from 1 to 19 pixels wide."""
    rng = random.Random(depth)
    return {
        code: [[rng.randrange(1 << depth) for _ in range(1 + code % 19)] for _ in range(SIZE)]
        for code in CODES
    }


def packed(row, depth):
    bits = "".join(f"{pixel:0{depth}b}" for pixel in row)
    return bytes(int(bits[at : at + 8].ljust(8, "0"), 2) for at in range(0, len(bits), 8))


def bdf_font(glyphs, depth):
    lines = [
        "STARTFONT 2.3", "FONT noise", f"SIZE {SIZE} 72 72 {depth}",
        f"FONTBOUNDINGBOX 19 {SIZE} 0 0", "STARTPROPERTIES 5", f"PIXEL_SIZE {SIZE}",
        f"FONT_ASCENT {SIZE}", "FONT_DESCENT 0", 'CHARSET_REGISTRY "ISO10646"',
        'CHARSET_ENCODING "1"', "ENDPROPERTIES", f"CHARS {len(glyphs)}",
    ]
    for code, rows in glyphs.items():
        lines += [f"STARTCHAR c{code}", f"ENCODING {code}", "SWIDTH 1000 0", "DWIDTH 20 0"]
        lines += [f"BBX {len(rows[0])} {SIZE} -1 0", "BITMAP"]
        lines += [packed(row, depth).hex() for row in rows] + ["ENDCHAR"]
    return "\n".join(lines + ["ENDFONT", ""])


def ticker_font(glyphs, depth):
    file = b"TKF4" + struct.pack("<HI", SIZE, len(glyphs))
    for code, rows in glyphs.items():
        file += struct.pack("<IHhH", code, len(rows[0]), -1, 20)
        for row in rows:
            file += packed([round(15 * pixel / (2**depth - 1)) for pixel in row], 4)
    return file


def has_freetype():
    if not (shutil.which("cc") and shutil.which("pkg-config")):
        return False
    return subprocess.run(["pkg-config", "--exists", "freetype2"]).returncode == 0


def main():
    if not has_freetype():
        Path(os.environ["SKIP_FILE"]).write_text("it needs cc, pkg-config and FreeType")
        return

    flags = subprocess.check_output(["pkg-config", "--cflags", "--libs", "freetype2"]).split()
    with tempfile.TemporaryDirectory() as folder:
        packer, source = Path(folder, "pack_font"), Path(folder, "noise.bdf")
        subprocess.check_call(["cc", "fonts/pack_font.c", *flags, "-o", packer])
        for depth in [8, 4, 2, 1]:
            glyphs = make_glyphs(depth)
            source.write_text(bdf_font(glyphs, depth))
            file = subprocess.check_output([packer, source, str(SIZE), str(SIZE)])
            assert file == ticker_font(glyphs, depth), f"a font of {depth} bits a pixel is garbled"


main()
