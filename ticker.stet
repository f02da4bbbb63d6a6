// Renders a scrolling news ticker, as a color picture and a matching transparency picture.

pub module

import ./picture/font
import ./picture/palette
import ./picture/strip
import ./schedule/queue

pub type Font = font.Font
pub type FontError = font.FontError
pub type Glyph = font.Glyph
pub type Color = palette.Color
pub type Palette = palette.Palette
pub type Strip = strip.Strip
pub type ColorPicture = strip.ColorPicture
pub type Headline = queue.Headline
pub type HeadlineId = queue.HeadlineId
pub type Priority = queue.Priority
pub type NotQueued = queue.NotQueued
