import ./bench { Bench }
import ./mirrors { bowl }
import ./reading { Mark }
import ./settings { Settings }

const small_grid = Grid { width: 5, height: 4 }

fn islands_of(is_open: [Bool]) -> Islands {
  islands.find(small_grid, is_open.map(open => if open { Mark.measured } else { :masked }))
}

fn leveled(found: Islands, heights: [Int]) -> List<F64> {
  planes = fit(small_grid, found, heights)
  List.filled_by(20, pixel => {
    label = found.labels[pixel]
    if label == 0 { 0.0 } else { planes.height_above(small_grid, found, heights, pixel) }
  })
}

fn slopes_of(is_open: fn(Int) -> Bool) -> (F64, F64) {
  heights = List.filled_by(20, pixel => 7 * (pixel % 5) - 3 * (pixel / 5))
  planes = fit(small_grid, islands_of(List.filled_by(20, pixel => is_open(pixel))), heights)
  (planes.slope_x, planes.slope_y)
}

test "only the slopes that some island shows are found" {
  expect slopes_of(_ => true) == (7.0, -3.0)
  expect slopes_of(pixel => pixel < 5) == (7.0, 0.0)
  expect slopes_of(pixel => pixel % 5 == 3) == (0.0, -3.0)
  expect slopes_of(pixel => pixel == 8) == (0.0, 0.0)
  expect slopes_of(_ => false) == (0.0, 0.0)
}

test "what's left has no mean in any island, and no overall slope" (
  is_open: [Bool; 20],
  heights: [i16; 20],
) {
  found = islands_of(is_open)
  var totals = List.filled(found.count() + 1, 0.0), across = 0.0, down = 0.0
  for pixel, height in leveled(found, heights.map(height => Int(height))) {
    totals[found.labels[pixel]] += height
    across += height * F64(pixel % 5)
    down += height * F64(pixel / 5)
  }

  for total in totals + [across, down] { expect total.is_near(0.0, 1e-6) }
}

test "tilting the mirror or raising single islands changes nothing" (
  is_open: [Bool; 20],
  heights: [i16; 20],
  lifts: [i16; 11],
  across: i16,
  down: i16,
) {
  found = islands_of(is_open)
  before = leveled(found, heights.map(height => Int(height)))
  moved = List.filled_by(20, pixel => {
    lift = 65_536 * Int(lifts[found.labels[pixel]])
    Int(heights[pixel]) + lift + across * (pixel % 5) + down * (pixel / 5)
  })

  for pixel, after in leveled(found, moved) { expect after.is_near(before[pixel], 1e-4) }
}

test "raising single islands doesn't even change the rounding" (
  is_open: [Bool; 20],
  heights: [i16; 20],
  lifts: [i32; 11],
) {
  found = islands_of(is_open)
  raised =
    List.filled_by(20, pixel => Int(heights[pixel]) + 1_000_003 * Int(lifts[found.labels[pixel]]))
  expect leveled(found, raised) == leveled(found, heights.map(height => Int(height)))
}

test "a tilted dome comes back level, in nanometers" {
  // The dome is 0.01 r * r cycles, and r * r has a mean of 20 over these 11 by 11 pixels.
  bench = Bench(11, 11, (x, y) => {
    0.2 * x - 0.1 * y - 0.01 * ((x - 5.0).powi(2) + (y - 5.0).powi(2))
  })

  map = bench.measure(Settings { nm_per_cycle: 250.0 })
  expect map.tilt_x_nm.is_near(50.0, 0.01) and map.tilt_y_nm.is_near(-25.0, 0.01)
  for at, pixel in map.pixels {
    r_squared = (at % 11 - 5).pow(2) + (at / 11 - 5).pow(2)
    expect pixel.height_nm.is_near(2.5 * F64(20 - r_squared), 0.01)
  }
}

test "a step between two islands isn't mistaken for tilt" {
  var bench = Bench(9, 4, (x, _) => 0.1 * x + if x > 4.0 { 7.3 } else { 0.0 })
  bench.cover((x, _) => x == 4)

  map = bench.measure()
  expect map.island_count == 2 and map.tilt_x_nm.is_near(31.64, 0.01)
  for pixel in map.pixels {
    expect pixel.mark is :masked or pixel.height_nm.is_near(0.0, 0.01)
  }
}

test "a picture with nothing to measure has no islands and no tilt" {
  var bench = Bench(3, 3, bowl)
  bench.cover((_, _) => true)
  map = bench.measure()
  expect map.island_count == 0 and map.tilt_x_nm == 0.0 and map.tilt_y_nm == 0.0
}
