// Marks the places where measured pixels contradict each other. Nothing shows which of them is at
// fault, so all of those involved are marked.

import ./grid { Grid }
import ./narrows { mark_narrows, with_narrows }
import ./phase { Wrapped, cycle, half_cycle, step }
import ./reading { Mark, Reading }
import ./settings { Settings }

// Whether four measured pixels form a square with this top left corner, and the far corner gets a
// different phase by its two routes.
spec fn is_residue(grid: Grid, marks: [Mark], wrapped: [Wrapped], a: Int) -> Bool {
  opaque

  (b, c, d) = (a + 1, a + grid.width, a + grid.width + 1)
  grid.are_neighbors(a, c)
    and b % grid.width != 0
    and d < min(marks.size, wrapped.size)
    and marks[a] is :measured
    and marks[b] is :measured
    and marks[c] is :measured
    and marks[d] is :measured
    and step(wrapped[a], wrapped[b]) + step(wrapped[b], wrapped[d])
      != step(wrapped[a], wrapped[c]) + step(wrapped[c], wrapped[d])
}

// Whether the pixel is a corner of a residue whose top left corner comes before `end`.
spec fn is_in_residue(grid: Grid, marks: [Mark], wrapped: [Wrapped], pixel: Int, end: Int) -> Bool {
  (left, above) = (pixel - 1, pixel - grid.width)
  (pixel < end and is_residue(grid, marks, wrapped, pixel))
    or (left < end and is_residue(grid, marks, wrapped, left))
    or (above < end and is_residue(grid, marks, wrapped, above))
    or (above - 1 < end and is_residue(grid, marks, wrapped, above - 1))
}

// The marks once each of a residue's four corners has been given its own.
spec fn with_residues(grid: Grid, marks: [Mark], wrapped: [Wrapped]) -> [Mark] {
  range_list(0, marks.size).map(pixel => {
    if is_in_residue(grid, marks, wrapped, pixel, marks.size) { :residue } else { marks[pixel] }
  })
}

// Whether a measured pixel is at least `max_step` cycles from a measured neighbor.
spec fn is_steep(grid: Grid, marks: [Mark], wrapped: [Wrapped], max_step: F64, a: Int) -> Bool {
  size = min(marks.size, wrapped.size)
  0 <= a < size and marks[a] is :measured and any b in 0..size {
    grid.are_neighbors(a, b)
      and marks[b] is :measured
      and F64(step(wrapped[a], wrapped[b]).abs()) >= max_step * 65_536.0
  }
}

// Whether a measured pixel was unwrapped to half a cycle or more from a measured neighbor.
pub spec fn is_torn(grid: Grid, marks: [Mark], unwrapped: [Int], a: Int) -> Bool {
  size = min(marks.size, unwrapped.size)
  0 <= a < size and marks[a] is :measured and any b in 0..size {
    grid.are_neighbors(a, b)
      and marks[b] is :measured
      and (unwrapped[a] - unwrapped[b]).abs() >= 32_768
  }
}

// The marks once the residues have theirs, and then the steep steps.
pub spec fn with_contradictions(grid: Grid, readings: [Reading], max_step: F64) -> [Mark] {
  wrapped = readings.map(reading => reading.phase)
  marks = with_residues(grid, readings.map(reading => reading.mark), wrapped)
  range_list(0, marks.size).map(pixel => {
    if is_steep(grid, marks, wrapped, max_step, pixel) { :too_steep } else { marks[pixel] }
  })
}

// The mark that a pixel has when unwrapping begins.
pub spec fn screened_mark(grid: Grid, readings: [Reading], settings: Settings, pixel: Int) -> Mark {
  require 0 <= pixel < readings.size
  claim result == readings[pixel].mark
    or (readings[pixel].mark is :measured and result is :residue | :too_steep | :too_narrow)

  with_narrows(
    grid,
    with_contradictions(grid, readings, settings.max_step),
    settings.min_width,
  )[pixel]
}

// Marks the residues, then the steep steps among the other pixels, and then what's left too narrow.
// A pixel that gets a mark loses its phase and amplitude, so no later stage can be guided by them.
pub fn screen(grid: Grid, take readings: List<Reading>, settings: Settings) -> List<Reading> {
  require readings.size == grid.size(), settings.min_width >= 1
  claim result.size == readings.size
  claim every pixel, reading in result {
    mark = screened_mark(grid, readings, settings, pixel)
    identical(reading, if mark is :measured { readings[pixel] } else { Reading { mark } })
  }

  wrapped = readings.map(reading => reading.phase)
  without_residues = mark_residues(grid, readings.map(reading => reading.mark), wrapped)
  without_steps = mark_steep(grid, without_residues, wrapped, settings.max_step)
  prove without_steps == with_contradictions(grid, readings, settings.max_step)
  for pixel, mark in mark_narrows(grid, without_steps, settings.min_width) {
    if mark is not :measured { readings[pixel] = Reading { mark } }
  }

  readings
}

// Marks each square of four pixels whose far corner gets a different phase by its two routes.
fn mark_residues(grid: Grid, marks: [Mark], wrapped: [Wrapped]) -> List<Mark> {
  require marks.size == grid.size(), wrapped.size == marks.size
  claim result == with_residues(grid, marks, wrapped)

  var marked = copy marks
  for a in 0..marks.size {
    invariant every pixel, mark in marked {
      mark == if is_in_residue(grid, marks, wrapped, pixel, a) { :residue } else { marks[pixel] }
    }

    [_, below, _, right] = grid.neighbors(a)
    prove if right is none or below is none { not is_residue(grid, marks, wrapped, a) }
    b = right else continue
    c = below else continue
    d = c + 1
    by_top = step(wrapped[a], wrapped[b]) + step(wrapped[b], wrapped[d])
    by_bottom = step(wrapped[a], wrapped[c]) + step(wrapped[c], wrapped[d])
    is_found = by_top != by_bottom and [a, b, c, d].all(corner => marks[corner] is :measured)
    prove is_found == is_residue(grid, marks, wrapped, a)
    if is_found {
      (marked[a], marked[b], marked[c], marked[d]) = (:residue, :residue, :residue, :residue)
    }
  }

  marked
}

// Marks neighbors that are so near half a cycle apart that the step could be up or down. A slope
// that keeps steepening leaves no residue, and past this point it would seem to turn around.
fn mark_steep(grid: Grid, marks: [Mark], wrapped: [Wrapped], max_step: F64) -> List<Mark> {
  require marks.size == grid.size(), wrapped.size == marks.size
  claim result.size == marks.size
  claim every pixel, mark in result {
    mark == if is_steep(grid, marks, wrapped, max_step, pixel) { :too_steep } else { marks[pixel] }
  }

  limit = max_step * F64(cycle)
  mark_pairs(grid, marks, :too_steep, (a, b) => F64(step(wrapped[a], wrapped[b]).abs()) >= limit)
}

// Marks the seams where unwrapping came from two sides and got different numbers of cycles, as it
// does around a residue, or around a hole that hides one.
pub fn mark_tears(grid: Grid, marks: [Mark], unwrapped: [Int]) -> List<Mark> {
  require marks.size == grid.size(), unwrapped.size == marks.size
  proved require every value in unwrapped { value.abs() < 1 << 62 }
  claim result.size == marks.size
  claim every pixel, mark in result {
    mark == if is_torn(grid, marks, unwrapped, pixel) { :torn } else { marks[pixel] }
  }

  claim every a in 0..marks.size {
    every b in 0..marks.size {
      if grid.are_neighbors(a, b) and result[a] is :measured and result[b] is :measured {
        (unwrapped[a] - unwrapped[b]).abs() < half_cycle
      }
    }
  }

  mark_pairs(grid, marks, :torn, (a, b) => (unwrapped[a] - unwrapped[b]).abs() >= half_cycle)
}

// Gives the mark to each measured pixel that conflicts with a measured neighbor.
inline fn mark_pairs(
  grid: Grid,
  marks: [Mark],
  mark: Mark,
  conflict: pure fn(Size, Size) -> Bool,
) -> List<Mark> {
  List.filled_by(marks.size, pixel => {
    if marks[pixel] is not :measured { return marks[pixel] }

    for neighbor in grid.neighbors(pixel) {
      if neighbor is some(other) and marks[other] is :measured and conflict(pixel, other) {
        return mark
      }
    }

    :measured
  })
}

// If each step between measured neighbors is some surface's own, there are no residues.
pub proof fn slopes_leave_no_residue(
  grid: Grid,
  marks: [Mark],
  wrapped: [Wrapped],
  surface: [Int],
) {
  require marks.size == grid.width * grid.height,
    wrapped.size == marks.size,
    surface.size == marks.size
  require every a in 0..marks.size {
    every b in 0..marks.size {
      if marks[a] is :measured and marks[b] is :measured and grid.are_neighbors(a, b) {
        step(wrapped[a], wrapped[b]) == surface[b] - surface[a]
      }
    }
  }

  claim with_residues(grid, marks, wrapped) == marks

  prove every a in 0..marks.size { not is_residue(grid, marks, wrapped, a) } by {
    prove (a + grid.width + 1) % grid.width == (a + 1) % grid.width
  }
}
