"""Writes small OpenType fonts that have bitmaps, outlines or both, for pack_font.py."""

from struct import pack

EM = 1024


def packed(row, depth):
    bits = "".join(f"{pixel:0{depth}b}" for pixel in row)
    return bytes(int(bits[at : at + 8].ljust(8, "0"), 2) for at in range(0, len(bits), 8))


def bitmap_tables(codes, strikes, depth, bearing, advance):
    records, indexes, images = b"", b"", pack(">I", 0x20000)
    for size, glyphs in strikes.items():
        start, offsets = len(images), [0]
        for code in codes:
            if code in glyphs:
                rows = glyphs[code]
                width = len(rows[0]) if rows else 0
                images += pack(">BBbbB", len(rows), width, bearing, size, advance)
                images += b"".join(packed(row, depth) for row in rows)
            offsets.append(len(images) - start)

        index = pack(f">HHIHHI{len(offsets)}I", 1, len(codes), 8, 1, 1, start, *offsets)
        line = pack(">bbB9x", size, 0, advance)
        records += pack(">4I", 8 + 48 * len(strikes) + len(indexes), len(index), 1, 0) + line * 2
        records += pack(">HH4B", 1, len(codes), size, size, depth, 1)
        indexes += index
    return {"EBLC": pack(">II", 0x20000, len(strikes)) + records + indexes, "EBDT": images}


def outline_tables(codes, outlined):
    square = pack(">5hHH4B8h", 1, 0, 0, EM, EM, 3, 0, 1, 1, 1, 1, 0, 0, EM, 0, 0, EM, 0, -EM)
    outlines, offsets = b"", [0]
    for code in [None, *codes]:
        outlines += square if code in outlined else bytes(12)
        offsets.append(len(outlines))
    return {"glyf": outlines, "loca": pack(f">{len(offsets)}I", *offsets)}


def opentype_font(codes, strikes, outlined=None, depth=1, bearing=-1, advance=20):
    """`strikes` gives each size's bitmaps, as each character's rows, and may leave some out.

    The characters in `outlined` have a solid square for an outline, and the others an empty one.
    If it's None, the font has no outlines at all.
    """
    count = len(codes) + 1
    groups = b"".join(pack(">3I", code, code, 1 + at) for at, code in enumerate(codes))
    tables = {
        "head": pack(">4I2H16x4h5h", 0x10000, 0, 0, 0x5F0F3CF5, 0, EM, 0, 0, EM, EM, 0, 1, 2, 1, 0),
        "hhea": pack(">I3hH22xH", 0x10000, EM, 0, 0, EM, count),
        "maxp": pack(">I3H22x", 0x10000, count, 4, 1),
        "hmtx": pack(">Hh", EM, 0) * count,
        "cmap": pack(">4HI2H3I", 0, 1, 3, 10, 12, 12, 0, 16 + len(groups), 0, len(codes)) + groups,
        "name": pack(">3H", 0, 0, 6),
        "post": pack(">I28x", 0x30000),
    }
    if strikes:
        tables |= bitmap_tables(codes, strikes, depth, bearing, advance)
    if outlined is not None:
        tables |= outline_tables(codes, outlined)

    directory, body = pack(">IH6x", 0x10000, len(tables)), b""
    for tag, table in sorted(tables.items()):
        directory += pack(">4s3I", tag.encode(), 0, 12 + 16 * len(tables) + len(body), len(table))
        body += table + bytes(-len(table) % 4)
    return directory + body
