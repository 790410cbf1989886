// Marks the pixels that lie in no whole square of measured ones, as in a thin bridge or a speck.

part proofs/narrows

import ./grid { Grid }
import ./reading { Mark }

// Whether there's a pixel at x and y, and it's measured.
spec fn is_clear(grid: Grid, marks: [Mark], x: Int, y: Int) -> Bool {
  0 <= x < grid.width and 0 <= y < grid.height and marks.get(y * grid.width + x) == some(:measured)
}

spec fn is_clear_square(grid: Grid, marks: [Mark], side: Int, left: Int, top: Int) -> Bool {
  every y in top..top + side {
    every x in left..left + side { is_clear(grid, marks, x, y) }
  }
}

spec fn is_in_square(grid: Grid, marks: [Mark], side: Int, x: Int, y: Int) -> Bool {
  any top in y - side + 1..=y {
    any left in x - side + 1..=x { is_clear_square(grid, marks, side, left, top) }
  }
}

// Whether a measured pixel lies in no square of `side` by `side` measured pixels.
pub spec fn is_narrow(grid: Grid, marks: [Mark], side: Int, pixel: Int) -> Bool {
  marks.get(pixel) == some(:measured)
    and not is_in_square(grid, marks, side, pixel % grid.width, pixel / grid.width)
}

pub spec fn with_narrows(grid: Grid, marks: [Mark], side: Int) -> [Mark] {
  range_list(0, marks.size).map(pixel => {
    if is_narrow(grid, marks, side, pixel) { :too_narrow } else { marks[pixel] }
  })
}

// Marks each measured pixel that lies in no square of `side` by `side` measured ones.
pub fn mark_narrows(grid: Grid, marks: [Mark], side: Int) -> List<Mark> {
  require marks.size == grid.size(), side >= 1
  claim result == with_narrows(grid, marks, side)

  if side == 1 { return copy marks }  // This only saves time, for the default.

  corners = find_squares(grid, marks, side)
  proof corners_reach_their_squares(grid, marks, side, corners)
  in_square = spread(grid, corners, side)
  List.filled_by(marks.size, pixel => {
    if marks[pixel] is :measured and not in_square[pixel] { :too_narrow } else { marks[pixel] }
  })
}

// Returns whether each pixel is the top left corner of a square of measured ones.
fn find_squares(grid: Grid, marks: [Mark], side: Int) -> List<Bool> {
  require marks.size == grid.size(), side >= 1
  claim result.size == marks.size
  claim every pixel, is_corner in result {
    is_corner == is_clear_square(grid, marks, side, pixel % grid.width, pixel / grid.width)
  }

  // Any marked pixel in a square spreads as far as its bottom right corner.
  spoiled = spread(grid, marks.map(mark => mark is not :measured), side)
  List.filled_by(marks.size, pixel => {
    (left, top) = (pixel % grid.width, pixel / grid.width)
    if side > grid.width - left or side > grid.height - top { return false }
    not spoiled[(top + side - 1) * grid.width + left + side - 1]
  })
}

// Grows each flag into a square that has it as its top left corner, cut off at the picture's edge.
// It only keeps track of the nearest flags, so the time doesn't depend on `side`.
fn spread(grid: Grid, flags: [Bool], side: Int) -> List<Bool> {
  require flags.size == grid.size(), side >= 1
  claim result.size == flags.size and is_spread(grid, flags, side, result)

  // For each column, the last row in which a flag reached it. At first that's too far up to count.
  var grown = List<Bool>(), tops = List.filled(grid.width, -side)
  for y in 0..grid.height {
    invariant grown.size == y * grid.width and is_spread(grid, flags, side, grown)
    invariant every x, top in tops { is_last_row(grid, flags, side, x, top, y) }

    var left = -side  // The last flag in this row.
    for x in 0..grid.width {
      invariant grown.size == y * grid.width + x and is_spread(grid, flags, side, grown)
      invariant left < x and (left == -side or is_flagged(grid, flags, left, y))
      invariant every other in left + 1..x { not is_flagged(grid, flags, other, y) }

      // The columns before x have seen this row, and the others haven't.
      invariant every column, top in tops {
        is_last_row(grid, flags, side, column, top, if column < x { y + 1 } else { y })
      }

      if flags[y * grid.width + x] { left = x }
      if left > x - side { tops[x] = y }
      grown.push(tops[x] > y - side)
    }
  }

  grown
}
