#!/usr/bin/env python3
"""Packs made-up fonts with fonts/pack_font.c, and checks the results."""

import os
import random
import shutil
import struct
import subprocess
import tempfile
from pathlib import Path

from opentype import opentype_font, packed

SIZE = 6
CODES = range(32, 127)

# Every packed font ends with these, in this order.
NARROW_SPACES = [0x2009, 0x202F]
INVISIBLES = [0x00AD, 0x200B, 0x2060, 0xFEFF]


def make_glyphs(depth, codes=CODES):
    """Returns each character's rows of noise, from 1 to 19 pixels wide."""
    rng = random.Random(depth)
    return {
        code: [[rng.randrange(1 << depth) for _ in range(1 + code % 19)] for _ in range(SIZE)]
        for code in codes
    }


def bdf_font(glyphs, depth, registry="ISO10646", encoding="1"):
    lines = [
        "STARTFONT 2.3", "FONT noise", f"SIZE {SIZE} 72 72 {depth}",
        f"FONTBOUNDINGBOX 19 {SIZE} 0 0", "STARTPROPERTIES 5", f"PIXEL_SIZE {SIZE}",
        f"FONT_ASCENT {SIZE}", "FONT_DESCENT 0", f'CHARSET_REGISTRY "{registry}"',
        f'CHARSET_ENCODING "{encoding}"', "ENDPROPERTIES", f"CHARS {len(glyphs)}",
    ]
    for code, rows in glyphs.items():
        lines += [f"STARTCHAR c{code}", f"ENCODING {code}", "SWIDTH 1000 0", "DWIDTH 20 0"]
        lines += [f"BBX {len(rows[0])} {SIZE} -1 0", "BITMAP"]
        lines += [packed(row, depth).hex() for row in rows] + ["ENDCHAR"]
    return "\n".join(lines + ["ENDFONT", ""]).encode()


def to_levels(rows, depth):
    return [[round(15 * pixel / (2**depth - 1)) for pixel in row] for row in rows]


def ticker_font(glyphs, depth):
    inked = glyphs | {code: glyphs[ord(" ")] for code in NARROW_SPACES}
    file = b"TKF4" + struct.pack("<HI", SIZE, len(inked) + len(INVISIBLES))
    for code, rows in inked.items():
        file += struct.pack("<IHhH", code, len(rows[0]), -1, 20)
        file += b"".join(packed(row, 4) for row in to_levels(rows, depth))
    return file + b"".join(struct.pack("<IHhH", code, 0, 0, 0) for code in INVISIBLES)


def levels_of(file):
    """Reads a packed font, and returns each character's rows of levels."""
    height, count = struct.unpack_from("<HI", file, 4)
    glyphs, at = {}, 10
    for _ in range(count):
        code, width = struct.unpack_from("<IH", file, at)
        at, glyphs[code] = at + 10, []
        for _ in range(height):
            row = file[at : at + (width + 1) // 2]
            glyphs[code].append([int(digit, 16) for digit in row.hex()[:width]])
            at += len(row)
    return glyphs


def pack(packer, font, size=SIZE, extra=""):
    """Runs the packer on a font file's bytes, with a strip as tall as the letters."""
    source = packer.with_name("source")
    source.write_bytes(font)
    command = [packer, source, str(size), str(size), extra.encode()]
    return subprocess.run(command, capture_output=True, env=os.environ | {"LC_ALL": "C.UTF-8"})


def check_packs(done, expected, what):
    assert done.returncode == 0, f"{what} is refused: {done.stderr.decode()}"
    assert done.stdout == expected, f"{what} is garbled"


def check_depths(packer):
    for depth in [8, 4, 2, 1]:
        glyphs = make_glyphs(depth)
        done = pack(packer, bdf_font(glyphs, depth))
        check_packs(done, ticker_font(glyphs, depth), f"a font of {depth} bits a pixel")


def check_unseen_characters(packer):
    """The source font has ink for any of the six, and any of them are asked for as extras."""
    rng, unseen = random.Random(0), NARROW_SPACES + INVISIBLES
    for _ in range(50):
        present, asked = (rng.sample(unseen, rng.randint(0, 6)) for _ in range(2))
        glyphs = make_glyphs(1, [*CODES, ord("é")])
        source = bdf_font(glyphs | make_glyphs(1, present), 1)
        done = pack(packer, source, extra="".join(map(chr, asked)) + "é")
        check_packs(done, ticker_font(glyphs, 1), f"a font with {present}, given {asked},")


def check_bitmap_opentype(packer):
    """The font has bitmaps of one size, and either no outlines or empty ones."""
    bars = {code: [[0, 1, 1, 1, 1, 1, 1, 0]] * 8 for code in CODES}
    for space in [[], [[0] * 8] * 8]:
        for outlined in [None, []]:
            font = opentype_font(CODES, {8: bars | {32: space}}, outlined, bearing=0, advance=8)
            done = pack(packer, font, size=8)
            assert done.returncode == 0, f"a bitmap font is refused: {done.stderr.decode()}"
            glyphs = levels_of(done.stdout)
            assert glyphs[ord("H")] == [[0, 15, 15, 15, 15, 15, 15, 0]] * 8, glyphs[ord("H")]
            assert list(glyphs) == [*CODES, *NARROW_SPACES, *INVISIBLES]


def has_ink(rows):
    return any(any(row) for row in rows)


def some_letters(rng):
    """Returns none of the letters, one, half, all but one or all. They don't include the space."""
    return rng.sample(CODES[1:], rng.choice([0, 1, 47, 93, 94, 94]))


def check_no_ink_is_lost(packer):
    """Any of a font's letters have outlines, and any have bitmaps, at this size or at another."""
    for seed in range(300):
        rng = random.Random(seed)
        depth, outlined = rng.choice([1, 2, 4, 8]), rng.choice([None, [], some_letters(rng)])
        sizes = rng.sample([SIZE, SIZE + 1], rng.randint(outlined is None, 2))
        blanks = rng.choice([{}, {code: [[0]] for code in CODES}])
        strikes = {size: blanks | make_glyphs(depth, some_letters(rng)) for size in sorted(sizes)}
        done = pack(packer, opentype_font(CODES, strikes, outlined, depth))

        # An outline goes before a bitmap.
        wanted = {code: to_levels(rows, depth) for code, rows in strikes.get(SIZE, {}).items()}
        wanted |= {code: [[15] * SIZE] * SIZE for code in outlined or []}
        wanted = {code: rows for code, rows in wanted.items() if has_ink(rows)}
        inked = {code for strike in strikes.values() for code in strike if has_ink(strike[code])}
        if not wanted or inked - wanted.keys():
            assert done.returncode == 1, f"font {seed} is packed with letters that are blank"
        else:
            assert done.returncode == 0, f"font {seed} is refused: {done.stderr.decode()}"
            got = {code: rows for code, rows in levels_of(done.stdout).items() if has_ink(rows)}
            assert got == wanted, f"font {seed} is garbled"


def check_encodings(packer):
    """The encodings that fonts/README.md lists work, and others are refused for their encoding."""
    glyphs = make_glyphs(1)
    for charset in ["ISO10646-1", "ISO8859-1", "ISO646.1991-IRV", "-"]:
        done = pack(packer, bdf_font(glyphs, 1, *charset.split("-")))
        check_packs(done, ticker_font(glyphs, 1), f"a font in {charset}")

    for charset in ["KOI8-R", "microsoft-cp1251", *(f"ISO8859-{part}" for part in range(2, 17))]:
        done = pack(packer, bdf_font(glyphs, 1, *charset.split("-")))
        assert done.returncode == 1 and b"encoding" in done.stderr, f"{charset}: {done.stderr}"


def check_missing_extra(packer):
    """An extra character that the font lacks is refused before anything is written."""
    done = pack(packer, bdf_font(make_glyphs(1), 1), extra="é")
    assert (done.returncode, done.stdout, done.stderr) == (1, b"", b"the font has no U+00E9\n"), done


def has_freetype():
    if not (shutil.which("cc") and shutil.which("pkg-config")):
        return False
    return subprocess.run(["pkg-config", "--exists", "freetype2"]).returncode == 0


def main():
    if not has_freetype():
        Path(os.environ["SKIP_FILE"]).write_text("it needs cc, pkg-config and FreeType")
        return

    flags = subprocess.check_output(["pkg-config", "--cflags", "--libs", "freetype2"]).split()
    with tempfile.TemporaryDirectory() as folder:
        packer = Path(folder, "pack_font")
        subprocess.check_call(["cc", "fonts/pack_font.c", *flags, "-o", packer])
        check_unseen_characters(packer)
        check_depths(packer)
        check_bitmap_opentype(packer)
        check_no_ink_is_lost(packer)
        check_encodings(packer)
        check_missing_extra(packer)


main()
