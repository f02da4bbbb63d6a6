#!/usr/bin/env python3
"""Packs made-up fonts with fonts/pack_font.c, and checks the results."""

import os
import random
import shutil
import struct
import subprocess
import tempfile
from pathlib import Path

from opentype import opentype_font, packed

SIZE = 6
CODES = range(32, 127)

# Every packed font ends with these, in this order.
NARROW_SPACES = [0x2009, 0x202F]
INVISIBLES = [0x00AD, 0x200B, 0x2060, 0xFEFF]


def make_glyphs(depth, codes=CODES):
    """Returns each character's rows of noise, from 1 to 19 pixels wide."""
    rng = random.Random(depth)
    return {
        code: [[rng.randrange(1 << depth) for _ in range(1 + code % 19)] for _ in range(SIZE)]
        for code in codes
    }


def bdf_font(glyphs, depth, registry="ISO10646", encoding="1"):
    lines = [
        "STARTFONT 2.3", "FONT noise", f"SIZE {SIZE} 72 72 {depth}",
        f"FONTBOUNDINGBOX 19 {SIZE} 0 0", "STARTPROPERTIES 5", f"PIXEL_SIZE {SIZE}",
        f"FONT_ASCENT {SIZE}", "FONT_DESCENT 0", f'CHARSET_REGISTRY "{registry}"',
        f'CHARSET_ENCODING "{encoding}"', "ENDPROPERTIES", f"CHARS {len(glyphs)}",
    ]
    for code, rows in glyphs.items():
        lines += [f"STARTCHAR c{code}", f"ENCODING {code}", "SWIDTH 1000 0", "DWIDTH 20 0"]
        lines += [f"BBX {len(rows[0])} {SIZE} -1 0", "BITMAP"]
        lines += [packed(row, depth).hex() for row in rows] + ["ENDCHAR"]
    return "\n".join(lines + ["ENDFONT", ""]).encode()


def ticker_font(glyphs, depth):
    inked = glyphs | {code: glyphs[ord(" ")] for code in NARROW_SPACES}
    file = b"TKF4" + struct.pack("<HI", SIZE, len(inked) + len(INVISIBLES))
    for code, rows in inked.items():
        file += struct.pack("<IHhH", code, len(rows[0]), -1, 20)
        for row in rows:
            file += packed([round(15 * pixel / (2**depth - 1)) for pixel in row], 4)
    return file + b"".join(struct.pack("<IHhH", code, 0, 0, 0) for code in INVISIBLES)


def levels_of(file):
    """Reads a packed font, and returns each character's rows of levels."""
    height, count = struct.unpack_from("<HI", file, 4)
    glyphs, at = {}, 10
    for _ in range(count):
        code, width = struct.unpack_from("<IH", file, at)
        at, glyphs[code] = at + 10, []
        for _ in range(height):
            row = file[at : at + (width + 1) // 2]
            glyphs[code].append([int(digit, 16) for digit in row.hex()[:width]])
            at += len(row)
    return glyphs


def pack(packer, font, size=SIZE, extra=""):
    """Runs the packer on a font file's bytes, with a strip as tall as the letters."""
    source = packer.with_name("source")
    source.write_bytes(font)
    command = [packer, source, str(size), str(size), extra.encode()]
    return subprocess.run(command, capture_output=True, env=os.environ | {"LC_ALL": "C.UTF-8"})


def check_packs(done, expected, what):
    assert done.returncode == 0, f"{what} is refused: {done.stderr.decode()}"
    assert done.stdout == expected, f"{what} is garbled"


def check_depths(packer):
    for depth in [8, 4, 2, 1]:
        glyphs = make_glyphs(depth)
        done = pack(packer, bdf_font(glyphs, depth))
        check_packs(done, ticker_font(glyphs, depth), f"a font of {depth} bits a pixel")


def check_unseen_characters(packer):
    """The source font has ink for any of the six, and any of them are asked for as extras."""
    rng, unseen = random.Random(0), NARROW_SPACES + INVISIBLES
    for _ in range(50):
        present, asked = (rng.sample(unseen, rng.randint(0, 6)) for _ in range(2))
        glyphs = make_glyphs(1, [*CODES, ord("é")])
        source = bdf_font(glyphs | make_glyphs(1, present), 1)
        done = pack(packer, source, extra="".join(map(chr, asked)) + "é")
        check_packs(done, ticker_font(glyphs, 1), f"a font with {present}, given {asked},")


def check_bitmap_opentype(packer):
    """The font has bitmaps of one size, and either no outlines or empty ones."""
    bars = {code: [[0, 1, 1, 1, 1, 1, 1, 0]] * 8 for code in CODES}
    for space in [[], [[0] * 8] * 8]:
        for outlined in [None, []]:
            font = opentype_font(CODES, {8: bars | {32: space}}, outlined, bearing=0, advance=8)
            done = pack(packer, font, size=8)
            assert done.returncode == 0, f"a bitmap font is refused: {done.stderr.decode()}"
            glyphs = levels_of(done.stdout)
            assert glyphs[ord("H")] == [[0, 15, 15, 15, 15, 15, 15, 0]] * 8, glyphs[ord("H")]
            assert list(glyphs) == [*CODES, *NARROW_SPACES, *INVISIBLES]


def check_encodings(packer):
    for registry, encoding in [("ISO8859", "2"), ("KOI8", "R")]:
        done = pack(packer, bdf_font(make_glyphs(1), 1, registry, encoding))
        assert done.returncode == 1 and b"encoding" in done.stderr, done.stderr


def has_freetype():
    if not (shutil.which("cc") and shutil.which("pkg-config")):
        return False
    return subprocess.run(["pkg-config", "--exists", "freetype2"]).returncode == 0


def main():
    if not has_freetype():
        Path(os.environ["SKIP_FILE"]).write_text("it needs cc, pkg-config and FreeType")
        return

    flags = subprocess.check_output(["pkg-config", "--cflags", "--libs", "freetype2"]).split()
    with tempfile.TemporaryDirectory() as folder:
        packer = Path(folder, "pack_font")
        subprocess.check_call(["cc", "fonts/pack_font.c", *flags, "-o", packer])
        check_unseen_characters(packer)
        check_depths(packer)
        check_bitmap_opentype(packer)
        check_encodings(packer)


main()
