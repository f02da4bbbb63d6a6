# Making a font

## Packing one
To pack a font of your own, with 30-pixel letters in a 48-pixel strip, you need FreeType. Run these from the package's top folder. The last argument lists the characters that you want besides ASCII.

    mkdir -p tmp && cc fonts/pack_font.c $(pkg-config --cflags --libs freetype2) -o tmp/pack_font
    tmp/pack_font YourFont.ttf 30 48 'é•°' > your-font.tkf

The packer takes outline fonts and bitmap fonts, such as BDF or OpenType with only bitmaps. It draws a letter from its outline, or from its bitmap if the outline is missing or empty. It refuses a font that lacks a character, has only bitmaps of other sizes for one, or draws nothing at all. The encoding has to be Unicode (ISO 10646), ISO 8859-1 or ASCII (ISO646.1991-IRV), so convert any other first. A BDF font that names none is read as Unicode.

The packer adds the six unseen characters that ../README.md lists, whatever the source has for them.

## The file format
You can also call `Font(height, glyphs)`, or write the file yourself, and the font then has just the glyphs that you give it. A glyph's *bearing* is how far to the right of the pen it starts, and its *advance* is how far the pen then moves. The file's numbers are little-endian.

| Part | Contents |
|-|-|
| Header | `TKF4`, the height (u16), and the number of glyphs (u32) |
| Each glyph | Its code point (u32), width (u16), bearing (i16) and advance (u16), and then its rows from the top |
| Each row | `(width + 1) / 2` bytes, with the left pixel in the high half of each |
