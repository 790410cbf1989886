import ./reading { Mark }

const small_grid = Grid { width: 5, height: 4 }

fn islands_of(is_open: [Bool]) -> Islands {
  islands.find(small_grid, is_open.map(open => if open { Mark.measured } else { :masked }))
}

fn leveled(found: Islands, heights: [Int]) -> List<F64> {
  planes = fit(small_grid, found, heights)
  List.filled_by(20, pixel => {
    label = found.labels[pixel]
    if label == 0 { 0.0 } else { planes.height_above(small_grid, found, heights, pixel) }
  })
}

fn slopes_of(is_open: fn(Int) -> Bool) -> (F64, F64) {
  heights = List.filled_by(20, pixel => 7 * (pixel % 5) - 3 * (pixel / 5))
  planes = fit(small_grid, islands_of(List.filled_by(20, pixel => is_open(pixel))), heights)
  (planes.slope_x, planes.slope_y)
}

test "only the slopes that some island shows are found" {
  expect slopes_of(_ => true) == (7.0, -3.0)
  expect slopes_of(pixel => pixel < 5) == (7.0, 0.0)
  expect slopes_of(pixel => pixel % 5 == 3) == (0.0, -3.0)
  expect slopes_of(pixel => pixel == 8) == (0.0, 0.0)
  expect slopes_of(_ => false) == (0.0, 0.0)
}

test "what's left has no mean in any island, and no overall slope" (
  is_open: [Bool; 20],
  heights: [i16; 20],
) {
  found = islands_of(is_open)
  var totals = List.filled(found.count() + 1, 0.0), across = 0.0, down = 0.0
  for pixel, height in leveled(found, heights.map(height => Int(height))) {
    totals[found.labels[pixel]] += height
    across += height * F64(pixel % 5)
    down += height * F64(pixel / 5)
  }

  for total in totals + [across, down] { expect total.is_near(0.0, 1e-6) }
}

test "tilting the mirror or raising single islands changes nothing" (
  is_open: [Bool; 20],
  heights: [i16; 20],
  lifts: [i16; 11],
  across: i16,
  down: i16,
) {
  found = islands_of(is_open)
  before = leveled(found, heights.map(height => Int(height)))
  moved = List.filled_by(20, pixel => {
    lift = 65_536 * Int(lifts[found.labels[pixel]])
    Int(heights[pixel]) + lift + across * (pixel % 5) + down * (pixel / 5)
  })

  for pixel, after in leveled(found, moved) { expect after.is_near(before[pixel], 1e-4) }
}

test "raising single islands doesn't even change the rounding" (
  is_open: [Bool; 20],
  heights: [i16; 20],
  lifts: [i32; 11],
) {
  found = islands_of(is_open)
  raised =
    List.filled_by(20, pixel => Int(heights[pixel]) + 1_000_003 * Int(lifts[found.labels[pixel]]))
  expect leveled(found, raised) == leveled(found, heights.map(height => Int(height)))
}
