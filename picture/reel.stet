// Moves a frame to the left without copying it.
//
// A plane's rows lie end to end. So if the frame starts a few bytes further on, every row has moved
// to the left by that much, and only its right edge is wrong.

import ./palette { Color }
import ./rows { Rows }
import ./strip { Pictures, Strip, blank_strip, fill, move_bytes, pictures_at }

// The planes are longer than a frame by this fraction. More would make rewinding rarer.
const spare_fraction = 16

pub type Reel {
  // Every byte after the frame is background.
  pub planes: Strip,
  // Where the frame starts in each plane.
  pub readonly origin: Size = 0,
}

pub fn Reel.new(width: u16, height: u16, speed: u16) -> Reel {
  Reel { planes: blank_strip(width, height, Int(width) * height / spare_fraction + speed) }
}

pub fn Reel.pictures(self) -> Pictures { pictures_at(@planes, @origin) }

// Moves the frame to the left, given the rows that aren't all background. Returns the rows whose
// right edges then need painting.
pub fn Reel.slide(edit self, rows: Rows, distance: u16, background: Color) -> Rows {
  size = @planes.width * @planes.height
  if @origin + distance + size > @planes.alpha.size {
    move_bytes(edit @planes, @origin, 0, size)
    fill(edit @planes, size, background)
    @origin = 0
  }

  @origin += distance

  // The start of the top row has become the end of the one above it.
  Rows { ..rows, top: if rows.top == 0 { 0 } else { rows.top - 1 } }
}
