// Draws an outline or bitmap font at four bits a pixel, and writes a ticker font to standard
// output. It takes printable ASCII, and any extra characters that are given in the locale's encoding.
// It adds six characters that turn up unseen in pasted text.

#include <locale.h>
#include <stdbool.h>
#include <stdio.h>
#include <stdlib.h>
#include <string.h>
#include <wchar.h>

#include <ft2build.h>
#include FT_FREETYPE_H
#include FT_BITMAP_H

#define FAIL(...) (fprintf(stderr, __VA_ARGS__), fputc('\n', stderr), exit(1))

static const int prefer_bitmap = FT_LOAD_RENDER | FT_LOAD_TARGET_LIGHT;
static const int prefer_outline = FT_LOAD_RENDER | FT_LOAD_TARGET_LIGHT | FT_LOAD_NO_BITMAP;

// These are the same in every font, whatever the source has for them. The first two are copies of
// the ordinary space, and the others draw nothing and take no room.
static const wchar_t narrow_spaces[] = {0x2009, 0x202f, 0};
static const wchar_t invisibles[] = {0x00ad, 0x200b, 0x2060, 0xfeff, 0};

// A font, and where its letters go in the strip.
typedef struct {
  FT_Face face;
  bool needs_bitmaps;  // Whether any character has its ink only in a bitmap.
  int height, baseline;
} Source;

static void put_little_endian(unsigned long value, int size) {
  for (int i = 0; i < size; i++) putchar((value >> (8 * i)) & 0xff);
}

static int parse_pixels(const char *text) {
  char *end;
  long pixels = strtol(text, &end, 10);
  if (*end || pixels < 1 || pixels > 0xffff) FAIL("%s isn't a size from 1 to 65535", text);
  return pixels;
}

static wchar_t *ascii_and(const char *extra) {
  size_t room = 128 + strlen(extra), count = 0;
  wchar_t *chars = calloc(room, sizeof *chars), *wide = calloc(room, sizeof *wide);
  if (!chars || !wide) FAIL("out of memory");
  if (mbstowcs(wide, extra, room) == (size_t)-1) FAIL("the extra characters don't fit the locale");

  for (wchar_t c = ' '; c <= '~'; c++) chars[count++] = c;
  for (wchar_t *c = wide; *c; c++) {
    if (wcschr(narrow_spaces, *c) || wcschr(invisibles, *c)) continue;
    if (!wcschr(chars, *c)) chars[count++] = *c;
  }

  free(wide);
  return chars;
}

static int level_at(const FT_Bitmap *bitmap, int x, int y) {
  if (x >= (int)bitmap->width || y < 0 || y >= (int)bitmap->rows) return 0;
  int full_ink = bitmap->num_grays - 1;
  return (15 * bitmap->buffer[y * bitmap->pitch + x] + full_ink / 2) / full_ink;
}

// Loads a character into face->glyph, and returns false if it can't. A bitmap font may have several
// pixels in a byte, and `bitmap` gives each its own. The caller frees it either way.
static bool draw(FT_Face face, unsigned code, int flags, FT_Bitmap *bitmap) {
  FT_Bitmap_Init(bitmap);
  return !FT_Load_Char(face, code, flags)
      && !FT_Bitmap_Convert(face->glyph->library, &face->glyph->bitmap, bitmap, 1);
}

static bool has_ink(FT_Face face, unsigned code, int flags) {
  FT_Bitmap bitmap;
  bool found = false;
  if (draw(face, code, flags, &bitmap)) {
    for (size_t at = 0; at < (size_t)bitmap.rows * bitmap.pitch; at++) found |= bitmap.buffer[at];
  }

  FT_Bitmap_Done(face->glyph->library, &bitmap);
  return found;
}

static void set_size(FT_Face face, int size) {
  if (FT_Set_Pixel_Sizes(face, 0, size)) FAIL("the font can't be drawn at size %d", size);
}

// Whether the character has ink in bitmaps of any size. The font is left at `size`.
static bool has_any_bitmap(FT_Face face, unsigned code, int size) {
  bool found = false;
  for (int i = 0; i < face->num_fixed_sizes; i++) {
    found |= !FT_Select_Size(face, i) && has_ink(face, code, prefer_bitmap);
  }

  set_size(face, size);
  return found;
}

// Looks over the font before anything is written. Exits if a character is missing or would be
// packed without its ink, or if none has any.
static Source source_or_exit(FT_Face face, const wchar_t *chars, int size, int height) {
  // This centers the line in the strip. FreeType measures in 64ths of a pixel.
  int baseline = (height + (face->size->metrics.ascender + face->size->metrics.descender) / 64) / 2;

  bool has_outlines = false, has_bitmaps = false;
  for (const wchar_t *c = chars; *c; c++) {
    unsigned code = *c;
    if (!FT_Get_Char_Index(face, code)) FAIL("the font has no U+%04X", code);
    if (has_ink(face, code, prefer_outline)) {
      has_outlines = true;
    } else if (has_ink(face, code, prefer_bitmap)) {
      has_bitmaps = true;
    } else if (has_any_bitmap(face, code, size)) {
      FAIL("the font has only bitmaps for U+%04X, and none at size %d", code, size);
    }
  }

  if (!has_outlines && !has_bitmaps) FAIL("the font draws nothing at size %d", size);
  return (Source){face, has_bitmaps, height, baseline};
}

// Writes the font's picture of `code` as the glyph for `packed_code`. An outline goes before a
// bitmap, since its edges are smoother.
static void put_glyph(const Source *source, unsigned code, unsigned packed_code) {
  FT_Face face = source->face;
  bool is_bitmap = source->needs_bitmaps && !has_ink(face, code, prefer_outline);
  FT_Bitmap bitmap;
  if (!draw(face, code, is_bitmap ? prefer_bitmap : prefer_outline, &bitmap)) {
    FAIL("can't draw U+%04X", code);
  }

  FT_GlyphSlot glyph = face->glyph;
  int height = source->height, top = source->baseline - glyph->bitmap_top, width = glyph->bitmap.width;
  if (top < 0 || top + (int)glyph->bitmap.rows > height) FAIL("U+%04X needs a taller strip", code);

  put_little_endian(packed_code, 4);
  put_little_endian(width, 2);
  put_little_endian(glyph->bitmap_left, 2);
  put_little_endian((glyph->advance.x + 32) / 64, 2);
  for (int y = -top; y < height - top; y++) {
    for (int x = 0; x < width; x += 2) {
      putchar(level_at(&bitmap, x, y) << 4 | level_at(&bitmap, x + 1, y));
    }
  }

  FT_Bitmap_Done(glyph->library, &bitmap);
}

static void put_empty_glyph(unsigned code) {
  put_little_endian(code, 4);
  put_little_endian(0, 6);  // Its width, bearing and advance.
}

int main(int argc, char **argv) {
  setlocale(LC_CTYPE, "");
  if (argc < 4 || argc > 5) FAIL("usage: pack_font FONT LETTER_SIZE STRIP_HEIGHT [EXTRA_CHARACTERS]");
  int size = parse_pixels(argv[2]), height = parse_pixels(argv[3]);
  wchar_t *chars = ascii_and(argc == 5 ? argv[4] : "");

  FT_Library library;
  FT_Face face;
  if (FT_Init_FreeType(&library) || FT_New_Face(library, argv[1], 0, &face)) FAIL("can't read %s", argv[1]);
  if (!face->charmap) FAIL("the font's encoding isn't Unicode (ISO 10646), ISO 8859-1 or ASCII");
  set_size(face, size);
  Source source = source_or_exit(face, chars, size, height);

  fputs("TKF4", stdout);
  put_little_endian(height, 2);
  put_little_endian(wcslen(chars) + wcslen(narrow_spaces) + wcslen(invisibles), 4);
  for (const wchar_t *c = chars; *c; c++) put_glyph(&source, *c, *c);
  for (const wchar_t *c = narrow_spaces; *c; c++) put_glyph(&source, ' ', *c);
  for (const wchar_t *c = invisibles; *c; c++) put_empty_glyph(*c);
  if (fflush(stdout) || ferror(stdout)) FAIL("can't write the font");
  return 0;
}
