// Renders a scrolling news ticker, as a color picture and a matching transparency picture.

pub module

import ./picture/font
import ./picture/palette

pub type Font = font.Font
pub type FontError = font.FontError
pub type Glyph = font.Glyph
pub type Color = palette.Color
pub type Palette = palette.Palette
