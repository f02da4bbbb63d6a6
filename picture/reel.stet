// Moves a frame to the left without copying it.
//
// A plane's rows lie end to end. So if the frame starts a few bytes further on, every row has moved
// to the left by that much, and only its right edge is wrong.

import ./palette { Color }
import ./pixels { Point }
import ./rows { Rows }
import ./strip {
  Strip, blank_strip, fill, has_frame, is_blank_outside, is_on, is_same_size, is_shifted,
  move_bytes, pixel_of,
}

// The planes are longer than a frame by this fraction. More would make rewinding rarer.
const spare_fraction = 16

pub type Reel {
  // Every byte after the frame is background.
  pub planes: Strip,
  // Where the frame starts in each plane.
  pub readonly origin: Size = 0,
}

pub fn Reel.new(width: u16, height: u16, speed: u16) -> Reel {
  claim result.planes.width == width and result.planes.height == height and result.has_room(speed)

  Reel { planes: blank_strip(width, height, Int(width) * height / spare_fraction + speed) }
}

// Moves the frame to the left, given the rows that aren't all background. Returns the rows whose
// right edges then need painting.
pub fn Reel.slide(edit self, rows: Rows, distance: u16, background: Color) -> Rows {
  proved require @has_room(distance)
    and distance <= @planes.width
    and rows.top < rows.bottom <= @planes.height
  proved require is_blank_outside(@planes, @origin, rows, background)
    and @is_clear_after_frame(background)
  claim is_same_size(old @planes, @planes)
    and @has_room(distance)
    and @is_clear_after_frame(background)
  claim result.top <= rows.top and result.bottom == rows.bottom
  claim is_shifted(old @planes, old @origin, @planes, @origin, result, distance, background)

  size = @planes.width * @planes.height
  if @origin + distance + size > @planes.alpha.size {
    move_bytes(edit @planes, @origin, 0, size)
    fill(edit @planes, size, background)
    @origin = 0
  }

  spec rewound = self
  @origin += distance
  proof slide_moves_rows(rewound, self, distance)

  // The start of the top row has become the end of the one above it.
  Rows { ..rows, top: if rows.top == 0 { 0 } else { rows.top - 1 } }
}

// Whether it has a whole frame, and can slide one that far from the start.
pub spec fn Reel.has_room(self, distance: Int) -> Bool {
  has_frame(@planes, @origin) and has_frame(@planes, distance)
}

pub spec fn Reel.is_clear_after_frame(self, background: Color) -> Bool {
  every p: Point {
    if 0 <= p.x < @planes.width and p.y >= @planes.height {
      (pixel_of(@planes, @origin, p) else background) == background
    }
  }
}

// Each row's last pixels come from the start of the next.
proof fn slide_moves_rows(before: Reel, after: Reel, distance: Int) {
  require identical(after.planes, before.planes),
    after.origin == before.origin + distance,
    has_frame(after.planes, after.origin)
  claim every p: Point {
    if is_on(after.planes, p) { pixel_of(after.planes, after.origin, p) is not none }
  }

  claim every p: Point {
    x = p.x + distance
    from = if x < before.planes.width {
      p.right_by(distance)
    } else {
      Point { x: x - before.planes.width, y: p.y + 1 }
    }

    pixel_of(after.planes, after.origin, p) == pixel_of(before.planes, before.origin, from)
  }
}
