// The pixels along a straight line.

import ./grid { Grid, max_pixels }

// A pixel's column and row, counted from 0 at the top left.
pub data Place { column: Int, row: Int }

pub fn Place.is_in(self, grid: Grid) -> Bool {
  0 <= @column < grid.width and 0 <= @row < grid.height
}

pub fn Place.distance_from(self, other: Place) -> F64 {
  (across, down) = (F64(@column) - F64(other.column), F64(@row) - F64(other.row))
  (across * across + down * down).sqrt()
}

// A line from one pixel of a picture to another.
pub data Line { grid: Grid, start: Place, end: Place } where start.is_in(grid) and end.is_in(grid)

// The line has one more point than this.
pub fn Line.steps(self) -> Int {
  max((@end.column - @start.column).abs(), (@end.row - @start.row).abs())
}

// Returns the pixel that's nearest to this many steps from the start.
pub fn Line.place(self, step: Int) -> Place {
  require 0 <= step <= @steps()
  claim result.is_in(@grid)
  claim is_nearest(result.column, @start.column, @end.column, step, @steps())
  claim is_nearest(result.row, @start.row, @end.row, step, @steps())

  Place {
    column: @start.column + share(@end.column - @start.column, step, @steps()),
    row: @start.row + share(@end.row - @start.row, step, @steps()),
  }
}

// Returns step / steps of a span, to the nearest whole number. A half goes to the larger whatever
// the span's sign, which is why a line has the same pixels from either end.
fn share(span: Int, step: Int, steps: Int) -> Int {
  require 0 <= step <= steps <= max_pixels, span.abs() <= steps
  require span.abs() == steps or span.abs() * steps <= max_pixels
  claim is_nearest(result, 0, span, step, steps)
  claim min(0, span) <= result <= max(0, span)

  // The longer span moves a whole pixel a step, and is the only one whose product could overflow.
  if span.abs() == steps { return span.sign() * step }
  (2 * span * step + steps).floor_div(2 * steps)
}

// Whether a whole number is the nearest to i / n of the way between two others, where a half goes
// to the larger.
pub spec fn is_nearest(whole: Int, from: Int, to: Int, i: Int, n: Int) -> Bool {
  if n == 0 { whole == from } else { -n < 2 * ((whole - from) * n - (to - from) * i) <= n }
}
