// Finds the pixels that lie in no whole square of measured ones, as in a thin bridge or a speck.

import ./grid { Grid }
import ./reading { Mark }

// Whether there's a pixel at x and y, and it's measured.
spec fn is_clear(grid: Grid, marks: [Mark], x: Int, y: Int) -> Bool {
  0 <= x < grid.width and 0 <= y < grid.height and marks.get(y * grid.width + x) == some(:measured)
}

spec fn is_clear_square(grid: Grid, marks: [Mark], side: Int, left: Int, top: Int) -> Bool {
  every y in top..top + side {
    every x in left..left + side { is_clear(grid, marks, x, y) }
  }
}

// Whether a measured pixel lies in no square of `side` by `side` measured pixels.
pub spec fn is_narrow(grid: Grid, marks: [Mark], side: Int, pixel: Int) -> Bool {
  (x, y) = (pixel % grid.width, pixel / grid.width)
  marks.get(pixel) == some(:measured) and not any top in y - side + 1..=y {
    any left in x - side + 1..=x { is_clear_square(grid, marks, side, left, top) }
  }
}
