// The pixels along a straight line.

import ./grid { Grid, max_pixels }

// A pixel's column and row, counted from 0 at the top left.
pub data Place { column: Int, row: Int }

pub fn Place.is_in(self, grid: Grid) -> Bool {
  0 <= @column < grid.width and 0 <= @row < grid.height
}

pub fn Place.distance_from(self, other: Place) -> F64 {
  (across, down) = (F64(@column) - F64(other.column), F64(@row) - F64(other.row))
  (across * across + down * down).sqrt()
}

// A line from one pixel of a picture to another.
pub data Line { grid: Grid, start: Place, end: Place } where start.is_in(grid) and end.is_in(grid)

// The line has one more point than this.
pub fn Line.steps(self) -> Int {
  max((@end.column - @start.column).abs(), (@end.row - @start.row).abs())
}

// Returns the pixel that's nearest to this many steps from the start.
pub fn Line.place(self, step: Int) -> Place {
  require 0 <= step <= @steps()

  Place {
    column: @start.column + share(@end.column - @start.column, step, @steps()),
    row: @start.row + share(@end.row - @start.row, step, @steps()),
  }
}

// Returns step / steps of a span, to the nearest whole number. A half goes to the larger whatever
// the span's sign, which is why a line has the same pixels from either end.
fn share(span: Int, step: Int, steps: Int) -> Int {
  require 0 <= step <= steps <= max_pixels, span.abs() <= steps
  require span.abs() == steps or span.abs() * steps <= max_pixels

  // The longer span moves a whole pixel a step, and is the only one whose product could overflow.
  if span.abs() == steps { return span.sign() * step }
  (2 * span * step + steps).floor_div(2 * steps)
}
