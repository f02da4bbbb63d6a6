// A run of a picture's rows, such as those that a letter has ink in.

// It has the row `top`, and stops just above `bottom`.
pub data Rows { top: u16, bottom: u16 }

// This adds nothing to a span.
pub const no_rows = Rows { top: u16.max_value(), bottom: 0 }

pub fn Rows.is_empty(self) -> Bool { @top >= @bottom }

// Returns the shortest run that has both.
pub fn Rows.span(self, other: Rows) -> Rows {
  Rows { top: min(@top, other.top), bottom: max(@bottom, other.bottom) }
}

pub spec fn Rows.has(self, y: Int) -> Bool { @top <= y < @bottom }
