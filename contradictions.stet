// Marks the places where measured pixels contradict each other. Nothing shows which of them is at
// fault, so all of those involved are marked.

import ./grid { Grid }
import ./phase { Wrapped, cycle, half_cycle, step }
import ./reading { Mark }

// Whether the only change is that some measured pixels have been given the mark.
pub spec fn only_adds(mark: Mark, before: [Mark], after: [Mark]) -> Bool {
  after.size == before.size and every pixel in 0..before.size {
    after[pixel] == before[pixel] or (before[pixel] is :measured and after[pixel] == mark)
  }
}

// Marks each square of four pixels whose far corner gets a different phase by its two routes.
pub fn mark_residues(grid: Grid, marks: [Mark], wrapped: [Wrapped]) -> List<Mark> {
  require marks.size == grid.size(), wrapped.size == marks.size
  claim only_adds(:residue, marks, result)

  var marked = copy marks
  for a in 0..marks.size {
    [_, below, _, right] = grid.neighbors(a)
    b = right else continue
    c = below else continue
    d = c + 1
    by_top = step(wrapped[a], wrapped[b]) + step(wrapped[b], wrapped[d])
    by_bottom = step(wrapped[a], wrapped[c]) + step(wrapped[c], wrapped[d])
    if by_top != by_bottom and [a, b, c, d].all(corner => marks[corner] is :measured) {
      for corner in [a, b, c, d] { marked[corner] = :residue }
    }
  }

  marked
}

// Marks neighbors that are so near half a cycle apart that the step could be up or down. A slope
// that keeps steepening leaves no residue, and past this point it would seem to turn around.
pub fn mark_steep(grid: Grid, marks: [Mark], wrapped: [Wrapped], max_step: F64) -> List<Mark> {
  require marks.size == grid.size(), wrapped.size == marks.size
  claim only_adds(:too_steep, marks, result)

  limit = max_step * F64(cycle)
  mark_pairs(grid, marks, :too_steep, (a, b) => F64(step(wrapped[a], wrapped[b]).abs()) >= limit)
}

// Marks the seams where unwrapping came from two sides and got different numbers of cycles, as it
// does around a residue, or around a hole that hides one.
pub fn mark_tears(grid: Grid, marks: [Mark], unwrapped: [Int]) -> List<Mark> {
  require marks.size == grid.size(), unwrapped.size == marks.size
  claim only_adds(:torn, marks, result)
  claim every a in 0..marks.size {
    every b in 0..marks.size {
      if grid.are_neighbors(a, b) and result[a] is :measured and result[b] is :measured {
        (unwrapped[a] - unwrapped[b]).abs() < half_cycle
      }
    }
  }

  mark_pairs(grid, marks, :torn, (a, b) => (unwrapped[a] - unwrapped[b]).abs() >= half_cycle)
}

// Gives the mark to each measured pixel that conflicts with a measured neighbor.
fn mark_pairs(
  grid: Grid,
  marks: [Mark],
  mark: Mark,
  conflict: pure fn(Size, Size) -> Bool,
) -> List<Mark> {
  List.filled_by(marks.size, pixel => {
    if marks[pixel] is not :measured { return marks[pixel] }

    for neighbor in grid.neighbors(pixel) {
      if neighbor is some(other) and marks[other] is :measured and conflict(pixel, other) {
        return mark
      }
    }

    :measured
  })
}
