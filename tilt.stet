// Fits one slope to the whole mirror, by least squares. Each island is measured from its own
// center, so the unknown heights between islands play no part.

import ./grid { Grid }
import ./islands { Islands }

// Parallel planes, one through each island's center. Heights are in the units of a phase.
pub type Planes { pub readonly slope_x: F64, pub readonly slope_y: F64, centers: List<Point> }

pub spec fn Planes.count(self) -> Int { @centers.size }

type Point { x: F64 = 0.0, y: F64 = 0.0, z: F64 = 0.0 }

fn Point.new(grid: Grid, pixel: Size, height: Int) -> Point {
  Point { x: F64(pixel % grid.width), y: F64(pixel / grid.width), z: F64(height) }
}

fn Point.minus(self, other: Point) -> Point {
  Point { x: @x - other.x, y: @y - other.y, z: @z - other.z }
}

fn centers_of(grid: Grid, found: Islands, heights: [Int]) -> List<Point> {
  require heights.size == found.labels.size
  claim result.size == found.count()

  var sums = List.filled(found.count(), Point {}), sizes = List.filled(found.count(), 0.0)
  for pixel, label in found.labels {
    if label == 0 { continue }
    point = Point(grid, pixel, heights[pixel])
    edit sum = sums[label - 1]
    sum = Point { x: sum.x + point.x, y: sum.y + point.y, z: sum.z + point.z }
    sizes[label - 1] += 1.0
  }

  List.filled_by(found.count(), i => {
    Point { x: sums[i].x / sizes[i], y: sums[i].y / sizes[i], z: sums[i].z / sizes[i] }
  })
}

pub fn fit(grid: Grid, found: Islands, heights: [Int]) -> Planes {
  require heights.size == found.labels.size
  claim result.count() == found.count()

  centers = centers_of(grid, found, heights)
  var xx = 0.0, xy = 0.0, yy = 0.0, xz = 0.0, yz = 0.0
  for pixel, label in found.labels {
    if label == 0 { continue }
    Point { x, y, z } = Point(grid, pixel, heights[pixel]).minus(centers[label - 1])
    (xx, xy, yy) = (xx + x * x, xy + x * y, yy + y * y)
    (xz, yz) = (xz + x * z, yz + y * z)
  }

  // If no island is wider than a pixel, there's no slope to see across, and likewise down. Islands
  // are joined by rows and columns, so that's the only way for the determinant to be 0.
  if xx == 0.0 or yy == 0.0 {
    return Planes { slope_x: slope(xz, xx), slope_y: slope(yz, yy), centers }
  }

  determinant = xx * yy - xy * xy
  Planes {
    slope_x: (xz * yy - yz * xy) / determinant,
    slope_y: (yz * xx - xz * xy) / determinant,
    centers,
  }
}

fn slope(rise: F64, spread: F64) -> F64 {
  if spread == 0.0 { 0.0 } else { rise / spread }
}

// Returns how far a pixel is above its island's plane.
pub fn Planes.height_above(self, grid: Grid, pixel: Size, label: Size, height: Int) -> F64 {
  proved require 1 <= label <= @count()

  offset = Point(grid, pixel, height).minus(@centers[label - 1])
  offset.z - @slope_x * offset.x - @slope_y * offset.y
}
