// Where a measured map is marked when the fringes contradict each other: tears, residues and steep
// steps.

import math { tau }
import ./bench { Bench, expect_no_jumps, sketch }
import ./settings { Settings }

// A spiral stair around the middle of a 20 by 20 picture, which no real surface could match.
fn spiral(x: F64, y: F64) -> F64 { (y - 9.5).atan2(x - 9.5) / tau }

test "a spiral is marked at its center, and along one seam" {
  map = Bench(20, 20, spiral).measure()
  for at in [189, 190, 209, 210] { expect map.pixels[at].mark == :residue }
  expect map.pixels.count(pixel => pixel.mark is :residue) == 4
  expect 18 <= map.pixels.count(pixel => pixel.mark is :torn) <= 40
  expect_no_jumps(map)
}

test "a spiral whose center is masked is still caught" {
  var bench = Bench(20, 20, spiral)
  bench.cover((x, y) => 6 <= x < 14 and 6 <= y < 14)

  map = bench.measure()
  expect map.pixels.any(pixel => pixel.mark is :torn)
  expect_no_jumps(map)
}

test "a seam is left where the fringes are weakest" {
  // Each of these is a band from the spiral's center to one side of the picture.
  (left, right, top, bottom) = each((0, 9, 8, 11), (10, 19, 8, 11), (8, 11, 0, 9), (8, 11, 10, 19))
  var bench = Bench(20, 20, spiral)
  for y in top..=bottom {
    for x in left..=right { bench.expose(x, y, spiral(F64(x), F64(y)), amplitude: 20.0) }
  }

  map = bench.measure(Settings { min_contrast: 0.0 })
  expect map.pixels.any(pixel => pixel.mark is :torn)
  for at, pixel in map.pixels {
    if pixel.mark is :torn {
      expect left - 1 <= at % 20 <= right + 1 and top - 1 <= at / 20 <= bottom + 1
    }
  }
}

test "a steep step to a residue's corner marks nothing more" {
  expect sketch(Bench.of_picture("013 / 320").measure()) == "rr1 / rr1"
}

test "fringes that grow too close to count cut off what's beyond them" {
  // The step from x to x + 1 is 0.03 x + 0.015, which is from 0.4 to 0.6 for x from 13 to 19.
  map = Bench(30, 1, (x, _) => 0.015 * x * x).measure()
  for x, pixel in map.pixels {
    expect (pixel.mark, pixel.island)
      == if x < 13 { (:measured, 1) } else if x <= 20 { (:too_steep, 0) } else { (:measured, 2) }
  }
}
