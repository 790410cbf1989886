// The terms and lemmas that the proof of `mark_narrows` uses.

part of narrows

spec fn is_flagged(grid: Grid, flags: [Bool], x: Int, y: Int) -> Bool {
  0 <= x < grid.width and 0 <= y < grid.height and flags.get(y * grid.width + x) == some(true)
}

// Whether this row has a flag at x, or less than `side` to the left of it.
spec fn is_reached_across(grid: Grid, flags: [Bool], side: Int, x: Int, y: Int) -> Bool {
  any left in x - side + 1..=x { is_flagged(grid, flags, left, y) }
}

spec fn is_reached(grid: Grid, flags: [Bool], side: Int, x: Int, y: Int) -> Bool {
  any top in y - side + 1..=y { is_reached_across(grid, flags, side, x, top) }
}

// Whether `grown` is right as far as it goes.
spec fn is_spread(grid: Grid, flags: [Bool], side: Int, grown: [Bool]) -> Bool {
  every pixel, flag in grown {
    flag == is_reached(grid, flags, side, pixel % grid.width, pixel / grid.width)
  }
}

// Whether `top` is the last row before `end` in which a flag reaches column x.
spec fn is_last_row(grid: Grid, flags: [Bool], side: Int, x: Int, top: Int, end: Int) -> Bool {
  top < end
    and (top == -side or is_reached_across(grid, flags, side, x, top))
    and every y in top + 1..end { not is_reached_across(grid, flags, side, x, y) }
}

proof fn corners_reach_their_squares(grid: Grid, marks: [Mark], side: Int, corners: [Bool]) {
  require corners.size == grid.width * grid.height, side >= 1
  require every pixel, is_corner in corners {
    is_corner == is_clear_square(grid, marks, side, pixel % grid.width, pixel / grid.width)
  }

  claim every pixel in 0..corners.size {
    (x, y) = (pixel % grid.width, pixel / grid.width)
    is_reached(grid, corners, side, x, y) == is_in_square(grid, marks, side, x, y)
  }
}

// No pixel of a clear square is narrow, so marking the narrow ones leaves no more.
pub proof fn one_pass_is_enough(grid: Grid, marks: [Mark], side: Int) {
  spec after = with_narrows(grid, marks, side)
  claim every pixel in 0..marks.size { not is_narrow(grid, after, side, pixel) }

  prove every top in -side..=marks.size {
    every left in -side..=grid.width {
      if is_clear_square(grid, marks, side, left, top) {
        is_clear_square(grid, after, side, left, top)
      }
    }
  }
}

// Each measured pixel is a square of its own.
pub proof fn nothing_is_narrower_than_one(grid: Grid, marks: [Mark]) {
  require marks.size == grid.width * grid.height
  claim with_narrows(grid, marks, 1) == marks
}
