// The tilt and the heights that a map should have, as terms for claims. None of this is built.
// The sums go pixel by pixel, so the code has to match these formulas to the last bit.

// All that the tilt and the heights may depend on. A pixel's rise is from the first pixel of its
// own island, so there's nothing here of how high one island is above another.
pub spec data Relief { width: Size, labels: List<Size>, rises: List<F64> }

pub spec fn relief_of(width: Size, labels: [Size], phases: [Int]) -> Relief {
  require phases.size == labels.size

  rises = range_list(0, labels.size).map(at => {
    first = labels.find(labels[at]) else at
    if labels[at] == 0 { 0.0 } else { as_float(phases[at] - phases[first]) }
  })

  Relief { width, labels, rises }
}

pub spec data Spot { x: F64, y: F64, z: F64 }

pub spec fn Relief.spot(self, at: Int) -> Spot {
  width = max(@width, 1)
  Spot { x: as_float(at % width), y: as_float(at / width), z: @rises.get(at) else 0.0 }
}

// Adds up an island's spots, of those that come before `end`.
pub spec fn Relief.total(self, label: Int, end: Int) -> Spot {
  if end <= 0 { return Spot { x: 0.0, y: 0.0, z: 0.0 } }
  (sum, spot) = (@total(label, end - 1), @spot(end - 1))
  if @labels.get(end - 1) != label { return sum }
  Spot { x: sum.x + spot.x, y: sum.y + spot.y, z: sum.z + spot.z }
}

pub spec fn Relief.mean(self, label: Int) -> Spot {
  (sum, count) = (@total(label, @labels.size), as_float(@labels.count(other => other == label)))
  Spot { x: sum.x / count, y: sum.y / count, z: sum.z / count }
}

// Where a pixel is from the mean of its island.
pub spec fn Relief.offset(self, at: Int) -> Spot {
  (spot, mean) = (@spot(at), @mean(@labels.get(at) else 0))
  Spot { x: spot.x - mean.x, y: spot.y - mean.y, z: spot.z - mean.z }
}

pub spec data Moments { xx: F64, xy: F64, yy: F64, xz: F64, yz: F64 }

// Adds up the products of the offsets, over the measured pixels before `end`.
pub spec fn Relief.moments(self, end: Int) -> Moments {
  if end <= 0 {
    return Moments { xx: 0.0, xy: 0.0, yy: 0.0, xz: 0.0, yz: 0.0 }
  }

  (sum, at) = (@moments(end - 1), @offset(end - 1))
  if @labels.get(end - 1) == 0 { return sum }
  Moments {
    xx: sum.xx + at.x * at.x,
    xy: sum.xy + at.x * at.y,
    yy: sum.yy + at.y * at.y,
    xz: sum.xz + at.x * at.z,
    yz: sum.yz + at.y * at.z,
  }
}

// Solves the normal equations of least squares. A slope that no island shows is 0.
pub spec fn Relief.slopes(self) -> (F64, F64) {
  Moments { xx, xy, yy, xz, yz } = @moments(@labels.size)
  if xx == 0.0 or yy == 0.0 {
    return (if xx == 0.0 { 0.0 } else { xz / xx }, if yy == 0.0 { 0.0 } else { yz / yy })
  }

  ((xz * yy - yz * xy) / (xx * yy - xy * xy), (yz * xx - xz * xy) / (xx * yy - xy * xy))
}

// How far a pixel is above the plane with those slopes through its island's mean.
pub spec fn Relief.height(self, at: Int) -> F64 {
  ((across, down), offset) = (@slopes(), @offset(at))
  offset.z - across * offset.x - down * offset.y
}

// A claim's whole numbers have no limit, and only those that code can hold convert.
pub spec fn as_float(number: Int) -> F64 {
  if number.abs() < 1 << 63 { F64(number) } else { F64.nan() }
}
