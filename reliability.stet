// Ranks pixels by how far their phases can be trusted.

import ./grid { Grid }
import ./phase { cycle }
import ./reading { Reading }

// Higher is more reliable.
pub type Level = u8

// A bend that can't be seen, at the edge of the picture or beside an unusable pixel, counts as a
// sharp one. So unwrapping keeps to an island's interior for as long as it can.
const unseen_bend = cycle / 8

// Two pixels whose doubts are more than 6% apart get different levels.
const levels_per_doubling = 12.0

// A pixel is reliable if its fringes are strong, and its phase runs smoothly through it both ways.
// The pixels that aren't measured get level 0.
pub fn rank(grid: Grid, readings: [Reading]) -> List<Level> {
  require readings.size == grid.size()
  claim result.size == readings.size

  List.filled_by(readings.size, pixel => {
    if readings[pixel].mark is not :measured { return 0 }

    [above, below, left, right] = grid.neighbors(pixel)
    bends = bend(readings, left, pixel, right) + bend(readings, above, pixel, below)
    level_of(F64(bends) + F64(cycle) / F64(readings[pixel].amplitude))
  })
}

// Returns the size of the phase's second difference across three pixels in a line.
fn bend(readings: [Reading], before: Size?, pixel: Size, after: Size?) -> Int {
  proved require pixel < readings.size,
    (before else 0) < readings.size,
    (after else 0) < readings.size

  a = before else return unseen_bend
  b = after else return unseen_bend
  if readings[a].mark is not :measured or readings[b].mark is not :measured { return unseen_bend }

  here = readings[pixel].phase
  (phase.step(readings[a].phase, here) - phase.step(here, readings[b].phase)).abs()
}

// The doubt is in the units of a phase. All doubts of some 40 cycles or more share the last level.
fn level_of(doubt: F64) -> Level {
  u8(255 - (levels_per_doubling * (1.0 + doubt).log2()).to_int_clamped(0, 255))
}
