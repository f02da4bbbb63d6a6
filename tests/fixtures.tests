// The font and the tickers that many tests start from.

import ticker { Font, Settings, Ticker }

pub const sample_font_file: [u8] = embed "../fonts/sans-48.tkf"

pub fn sample_font() -> Font { Font.decode(sample_font_file) }

// A test that calls this runs once with each kind of ticker.
pub fn either_ticker(take font: Font, settings: Settings) -> Ticker {
  if each(false, true) { Ticker.sliding(font, settings) } else { Ticker(font, settings) }
}
