// Fits one slope to the whole mirror, by least squares. Each island is measured from its own
// center, so the unknown heights between islands play no part.

import ./grid { Grid }
import ./islands { Islands }
import ./leveling { Moments, Relief, Spot, relief_of }

// Parallel planes, one through each island's center. Heights are in the units of a phase.
pub type Planes { pub readonly slope_x: F64, pub readonly slope_y: F64, centers: List<Position> }

pub spec fn Planes.are_fitted_to(self, relief: Relief, count: Int) -> Bool {
  identical((@slope_x, @slope_y), relief.slopes())
    and @centers.size == count
    and every i, center in @centers { identical(center.spot(), relief.mean(i + 1)) }
}

// Whether each pixel has a height, and no difference of two can overflow.
pub spec fn are_heights_of(found: Islands, heights: [Int]) -> Bool {
  heights.size == found.labels.size and every height in heights { height.abs() < 1 << 62 }
}

// A pixel's column, row and height, or a sum or a difference of those.
type Position { x: F64 = 0.0, y: F64 = 0.0, z: F64 = 0.0 }

spec fn Position.spot(self) -> Spot { Spot { x: @x, y: @y, z: @z } }

// The height is taken from the island's first pixel while it's still a whole number, so that not
// even the rounding depends on how high the island is.
fn Position.new(grid: Grid, found: Islands, heights: [Int], pixel: Size) -> Position {
  proved require are_heights_of(found, heights), pixel < heights.size and found.labels[pixel] > 0
  claim identical(result.spot(), relief_of(grid.width, found.labels, heights).spot(pixel))

  first = found.firsts[found.labels[pixel] - 1]
  Position {
    x: F64(pixel % grid.width),
    y: F64(pixel / grid.width),
    z: F64(heights[pixel] - heights[first]),
  }
}

fn Position.minus(self, other: Position) -> Position {
  Position { x: @x - other.x, y: @y - other.y, z: @z - other.z }
}

// Returns each island's mean position. Its rounding is proved to be that of `Relief.mean`, so it
// can't share code with the fit's `means_of` or `island_means`, which round in other ways.
fn centers_of(grid: Grid, found: Islands, heights: [Int]) -> List<Position> {
  proved require are_heights_of(found, heights)
  spec relief = relief_of(grid.width, found.labels, heights)
  claim result.size == found.count()
  claim every i, center in result { identical(center.spot(), relief.mean(i + 1)) }

  var sums = List.filled(found.count(), Position {}), sizes = List.filled(found.count(), 0)
  for pixel, label in found.labels {
    invariant every i, sum in sums { identical(sum.spot(), relief.total(i + 1, pixel)) }
    invariant every i, size in sizes {
      size == found.labels[..pixel].count(other => other == i + 1)
    }

    if label == 0 { continue }
    position = Position(grid, found, heights, pixel)
    edit sum = sums[label - 1]
    sum = Position { x: sum.x + position.x, y: sum.y + position.y, z: sum.z + position.z }
    sizes[label - 1] += 1
  }

  List.filled_by(found.count(), i => {
    size = F64(sizes[i])
    Position { x: sums[i].x / size, y: sums[i].y / size, z: sums[i].z / size }
  })
}

pub fn fit(grid: Grid, found: Islands, heights: [Int]) -> Planes {
  proved require are_heights_of(found, heights)
  spec relief = relief_of(grid.width, found.labels, heights)
  claim result.are_fitted_to(relief, found.count())

  centers = centers_of(grid, found, heights)
  var xx = 0.0, xy = 0.0, yy = 0.0, xz = 0.0, yz = 0.0
  for pixel, label in found.labels {
    invariant identical(Moments { xx, xy, yy, xz, yz }, relief.moments(pixel))

    if label == 0 { continue }
    Position { x, y, z } = Position(grid, found, heights, pixel).minus(centers[label - 1])
    (xx, xy, yy) = (xx + x * x, xy + x * y, yy + y * y)
    (xz, yz) = (xz + x * z, yz + y * z)
  }

  // If no island is wider than a pixel, there's no slope to see across, and likewise down. Islands
  // are joined by rows and columns, so that's the only way for the determinant to be 0.
  if xx == 0.0 or yy == 0.0 {
    return Planes { slope_x: slope(xz, xx), slope_y: slope(yz, yy), centers }
  }

  determinant = xx * yy - xy * xy
  Planes {
    slope_x: (xz * yy - yz * xy) / determinant,
    slope_y: (yz * xx - xz * xy) / determinant,
    centers,
  }
}

fn slope(rise: F64, spread: F64) -> F64 {
  if spread == 0.0 { 0.0 } else { rise / spread }
}

// Returns how far a measured pixel is above its island's plane.
pub fn Planes.height_above(self, grid: Grid, found: Islands, heights: [Int], pixel: Size) -> F64 {
  proved require are_heights_of(found, heights), pixel < heights.size and found.labels[pixel] > 0
  spec relief = relief_of(grid.width, found.labels, heights)
  proved require @are_fitted_to(relief, found.count())
  claim identical(result, relief.height(pixel))

  offset = Position(grid, found, heights, pixel).minus(@centers[found.labels[pixel] - 1])
  offset.z - @slope_x * offset.x - @slope_y * offset.y
}
