// Whole mirrors, clean and noisy, from their frames to their heights.

import random
import ./bench { Bench, expect_no_jumps }
import ./mirrors { bowl }

test "negating the shifts turns a hill into a valley" {
  hill = Bench(3, 1, (x, _) => if x == 1.0 { 0.25 } else { 0.0 })
  negated = Settings { shifts_degrees: [0.0, -90.0, -180.0, -270.0] }
  (seen, flipped) = (hill.measure().pixels, hill.measure(negated).pixels)
  expect seen[1].difference_nm(seen[0]) is some(up) and up.is_near(79.1, 1e-9)
  expect flipped[1].difference_nm(flipped[0]) is some(down) and down.is_near(-79.1, 1e-9)
}

test "the mask and low contrast both cut a mirror into islands" {
  var bench = Bench(5, 2, (_, _) => 0.0)
  bench.cover((x, _) => x == 1)
  for y in 0..2 { bench.expose(3, y, 0.0, amplitude: 0.0) }

  map = bench.measure()
  expect map.island_count == 3
  expect map.pixels.map(pixel => pixel.island) == [1, 0, 2, 0, 3, 1, 0, 2, 0, 3]
}

test "a bowl many cycles deep is unwrapped around a hole" {
  var bench = Bench(40, 30, bowl)
  bench.cover((x, y) => 10 <= x < 25 and 5 <= y < 20)

  pixels = bench.measure().pixels
  for at, pixel in pixels {
    if bench.mask[at] == 0 { continue }
    cycles = F64(pixel.unwrapped_phase - pixels[0].unwrapped_phase) / 65_536.0
    expect pixel.mark == :measured and cycles.is_near(bowl(F64(at % 40), F64(at / 40)), 1e-4)
  }
}

// A bowl with up to a whole cycle of noise, and with masked and washed-out pixels all over it.
fn noisy_bench(seed: u32) -> Bench {
  var rng = random.new(seed)
  (width, height, noise) = (rng.between(1, 12), rng.between(1, 12), rng.float())
  var bench = Bench(width, height, (x, y) => bowl(x, y) + noise * rng.float())
  bench.cover((_, _) => rng.chance(0.1))
  for _ in 0..width {
    bench.expose(rng.below(width), rng.below(height), rng.float(), 1000.0)
  }

  bench
}

test "noise never leaves a jump, or changes a phase by part of a cycle" (seed: u32) {
  map = noisy_bench(seed).measure(Settings { max_step: each(0.4, 0.5) })
  expect_no_jumps(map)
  for pixel in map.pixels {
    expect (pixel.unwrapped_phase - pixel.wrapped_phase) % 65_536 == 0
    expect (pixel.island > 0) == (pixel.mark is :measured)
    expect if pixel.mark is :measured {
      pixel.height_nm.is_finite()
    } else {
      pixel.height_nm.is_nan()
    }
  }
}

// The cycles run from the smallest float to the largest, and many are near the largest.
test "any nm_per_cycle that's accepted gives finite tilts, heights and differences" (seed: u32) {
  bench = each(noisy_bench(seed), Bench(40, 30, bowl))
  nm_per_cycle = (2.0).pow(1023.9 - 2097.0 * random.new(seed).float().powi(each(1, 8)))
  map = bench.measure(Settings { nm_per_cycle }) catch :bad_setting { return }
  expect map.tilt_x_nm.is_finite() and map.tilt_y_nm.is_finite()

  measured = map.pixels.filter(pixel => pixel.mark is :measured)
  lowest = measured.min_by(pixel => pixel.height_nm) else return
  for pixel in measured {
    expect pixel.height_nm.is_finite()
    if pixel.difference_nm(lowest) is some(nm) { expect nm.is_finite() }
  }
}

test "a patch of noise doesn't spoil the bowl around it" (seed: u32) {
  var rng = random.new(seed), bench = Bench(20, 20, bowl)
  for y in 7..13 {
    for x in 7..13 { bench.expose(x, y, rng.float()) }
  }

  // The noise and the pixels that touch it may be marked, but nothing else.
  pixels = bench.measure().pixels
  for at, pixel in pixels {
    (x, y) = (at % 20, at / 20)
    if 6 <= x <= 13 and 6 <= y <= 13 { continue }
    cycles = F64(pixel.unwrapped_phase - pixels[0].unwrapped_phase) / 65_536.0
    expect pixel.mark == :measured and pixel.island == 1
    expect cycles.is_near(bowl(F64(x), F64(y)), 1e-4)
  }
}

test "what was seen at masked and washed-out pixels changes nothing" (seed: u32, junk: [u16; 4]) {
  var bench = noisy_bench(seed), rng = random.new(seed)
  before = bench.measure()
  for at, pixel in before.pixels {
    if pixel.mark is :masked {
      for k in 0..4 { bench.frames[k][at] = junk[(at + k) % 4] }
    } else if pixel.mark is :low_contrast {
      bench.expose(at % bench.width, at / bench.width, rng.float(), 3000.0)
    }
  }

  // The maps are compared as text, since NaN doesn't equal itself.
  expect "{bench.measure()}" == "{before}"
}

test "any smooth mirror under any mask has its true shape, with nothing doubted" (seed: u32) {
  var rng = random.new(seed)
  (width, height, covered) = (rng.between(1, 16), rng.between(1, 16), 0.5 * rng.float())
  [a, b, c, d, e] = List.filled_by(5, _ => 2.0 * rng.float() - 1.0) else panic("there are five")

  // No step is over 0.35 of a cycle.
  truth = List.filled_by(width * height, at => {
    (x, y) = (F64(at % width), F64(at / width))
    0.2 * (a * x + b * y) + 0.003 * (c * x * x + d * x * y + e * y * y)
  })

  var bench = Bench(width, height, (_, _) => 0.0)
  for at, cycles in truth { bench.expose(at % width, at / width, cycles) }
  bench.cover((_, _) => rng.chance(covered))

  map = bench.measure()
  for at, pixel in map.pixels {
    expect pixel.mark == if bench.mask[at] == 0 { :masked } else { :measured }
    if pixel.mark is :masked { continue }

    first = map.pixels.find_where(other => other.island == pixel.island) else panic("it's in one")
    rise = pixel.difference_nm(map.pixels[first]) else panic("they share an island")
    removed = map.tilt_x_nm * F64(at % width - first % width)
      + map.tilt_y_nm * F64(at / width - first / width)
    expect (rise + removed).is_near(316.4 * (truth[at] - truth[first]), 0.02)
  }
}
