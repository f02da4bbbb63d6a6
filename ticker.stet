// Renders a scrolling news ticker, as a color picture and a matching transparency picture.

pub module

import ./picture/font

pub type Font = font.Font
pub type FontError = font.FontError
pub type Glyph = font.Glyph
