// A slow, plain version of `measure`, written from README.md and NOTES.md. It shares only the fit
// of one pixel's cosine with the real one, so it shows whether the stages are joined up rightly.

import math { tau }
import random
import ./bench { Bench }
import ./reading { Fitter, Mark }
import ./settings { Settings }

data Spot {
  x: Int,
  y: Int,
  mark: Mark,
  amplitude: F64,
  wrapped: Int,
  unwrapped: Int = 0,
  island: Int = 0,
}

fn read_spots(bench: Bench, settings: Settings) -> List<Spot> {
  fitter = Fitter.new(settings.shifts_degrees) else panic("the shifts are usable")
  List.filled_by(bench.mask.size, at => {
    [a, b, c, d] = bench.frames
    cosine = fitter.fit([a[at], b[at], c[at], d[at]])
    amplitude = (cosine.x * cosine.x + cosine.y * cosine.y).sqrt()
    mark: Mark = if bench.mask[at] == 0 {
      :masked
    } else if max(max(a[at], b[at]), max(c[at], d[at])) >= settings.top_count {
      :overexposed
    } else if amplitude < max(settings.min_amplitude, settings.min_contrast * cosine.background) {
      :low_contrast
    } else if cosine.misfit > settings.max_misfit * amplitude {
      :frames_disagree
    } else {
      :measured
    }

    wrapped = (cosine.y.atan2(cosine.x) / tau * 65_536.0).round().to_int_clamped().floor_mod(65_536)
    Spot { x: at % bench.width, y: at / bench.width, mark, amplitude, wrapped }
  })
}

// Returns the measured pixel that's this far from another, if there is one.
fn beside(spots: [Spot], from: Int, right: Int, down: Int) -> Int? {
  (x, y) = (spots[from].x + right, spots[from].y + down)
  spots.find_where(spot => spot.x == x and spot.y == y and spot.mark is :measured)
}

fn neighbors(spots: [Spot], from: Int) -> List<Int> {
  [(0, -1), (0, 1), (-1, 0), (1, 0)].filter_map(((right, down)) => beside(spots, from, right, down))
}

fn measured(spots: [Spot]) -> List<Int> {
  List.filled_by(spots.size, at => at).filter(at => spots[at].mark is :measured)
}

fn rise(spots: [Spot], from: Int, to: Int) -> Int {
  change = spots[to].wrapped - spots[from].wrapped
  [change - 65_536, change, change + 65_536].min_by(choice => choice.abs()) else panic("it has 3")
}

fn residues(spots: [Spot]) -> List<Int> {
  var corners = List<Int>()
  for a in measured(spots) {
    b = beside(spots, a, 1, 0) else continue
    c = beside(spots, a, 1, 1) else continue
    d = beside(spots, a, 0, 1) else continue
    if rise(spots, a, b) + rise(spots, b, c) != rise(spots, a, d) + rise(spots, d, c) {
      corners.extend([a, b, c, d])
    }
  }

  corners
}

// Returns the pixels of each square that's inside the picture, and has no mark.
fn in_squares(spots: [Spot], side: Int) -> List<Int> {
  measured(spots).flat_map(corner => {
    square = List.filled_by(side * side, k => beside(spots, corner, k % side, k / side))
    if square.has(none) { [] } else { square.filter_map(at => at) }
  })
}

fn reliability(spots: [Spot], at: Int) -> Int {
  bends = [(1, 0), (0, 1)].sum(((right, down)) => {
    before = beside(spots, at, -right, -down) else return 8192
    after = beside(spots, at, right, down) else return 8192
    (rise(spots, before, at) - rise(spots, at, after)).abs()
  })

  doubt = F64(bends) + 65_536.0 / F64(F32(spots[at].amplitude))
  -(12.0 * (1.0 + doubt).log2()).to_int_clamped(0, 255)
}

// Unwraps one island at a time. Every tie goes to the pixel that comes first in its list.
fn unwrap_spots(edit spots: List<Spot>) {
  var left = measured(spots), done = List<Int>()
  while left.max_by(at => reliability(spots, at)) is some(start) {
    var reached: List<Int> = [start]
    while reached.find_max_by(at => reliability(spots, at)) is some(place) {
      next = reached.remove(place)
      guides = neighbors(spots, next).filter(at => done.has(at))
      spots[next].unwrapped = match guides.max_by(at => reliability(spots, at)) {
        some(guide) => spots[guide].unwrapped + rise(spots, guide, next)
        none => spots[next].wrapped
      }

      done.push(next)
      left.retain(at => at != next)
      for at in neighbors(spots, next) {
        if left.has(at) { reached.push_unique(at) }
      }
    }
  }
}

fn label_from(edit spots: List<Spot>, at: Int, island: Int) {
  spots[at].island = island
  for next in neighbors(spots, at) {
    if spots[next].island == 0 { label_from(edit spots, next, island) }
  }
}

fn plain_measure(bench: Bench, settings: Settings) -> List<Spot> {
  var spots = read_spots(bench, settings)
  for at in residues(spots) { spots[at].mark = :residue }

  steep = measured(spots).filter(a => {
    neighbors(spots, a).any(b => F64(rise(spots, a, b).abs()) / 65_536.0 >= settings.max_step)
  })

  for at in steep { spots[at].mark = :too_steep }

  wide = in_squares(spots, settings.min_width)
  for at in measured(spots) {
    if not wide.has(at) { spots[at].mark = :too_narrow }
  }

  unwrap_spots(edit spots)
  torn = measured(spots).filter(a => {
    neighbors(spots, a).any(b => (spots[a].unwrapped - spots[b].unwrapped).abs() >= 32_768)
  })

  for at in torn { spots[at].mark = :torn }

  var count = 0
  for at in measured(spots) {
    if spots[at].island == 0 {
      count += 1
      label_from(edit spots, at, count)
    }
  }

  spots
}

// A rough slope with a spiral in it, and with masked, faint and glinting pixels.
fn troubled_bench(edit rng: random.Rng) -> Bench {
  (width, height) = (rng.between(1, 12), rng.between(1, 12))
  (middle_x, middle_y) = (F64(width) * rng.float(), F64(height) * rng.float())
  (slope, noise) = (0.2 * rng.float(), 0.6 * rng.float().powi(3))
  var bench = Bench(width, height, (_, _) => 0.0)
  for at in 0..width * height {
    (x, y) = (at % width, at / width)
    spiral = (F64(y) - middle_y).atan2(F64(x) - middle_x) / tau
    amplitude = if rng.chance(0.1) { 8000.0 * rng.float() } else { 20_000.0 }
    bench.expose(x, y, spiral + slope * F64(x) + noise * rng.float(), amplitude)
    if rng.chance(0.05) { bench.frames[rng.below(4)][at] += u16(rng.below(13_000)) }
    if rng.chance(0.05) { bench.mask[at] = 0 }
  }

  bench
}

fn any_settings(edit rng: random.Rng, min_width: Int) -> Settings {
  Settings {
    nm_per_cycle: 200.0 + 200.0 * rng.float(),
    min_contrast: 0.1 * rng.float(),
    min_amplitude: 1.0 + 3000.0 * rng.float(),
    max_misfit: 0.01 + 0.3 * rng.float(),
    max_step: 0.5 - 0.2 * rng.float(),
    top_count: if rng.chance(0.5) { 65_535 } else { rng.between(51_000, 56_000) },
    min_width,
  }
}

// Returns the marks that the map had.
fn compare_with_plain(seed: u32, min_width: Int) -> List<Mark> {
  var rng = random.new(seed)
  (bench, settings) = (troubled_bench(edit rng), any_settings(edit rng, min_width))
  (map, spots) = (bench.measure(settings), plain_measure(bench, settings))
  expect map.island_count == (spots.map(spot => spot.island).max() else 0)
  for at, pixel in map.pixels {
    spot = spots[at]
    expect (at, pixel.mark, pixel.island) == (at, spot.mark, spot.island)
    expect (Int(pixel.wrapped_phase), pixel.unwrapped_phase)
      == if spot.mark is :measured { (spot.wrapped, spot.unwrapped) } else { (0, 0) }
  }

  map.pixels.map(pixel => pixel.mark)
}

test "any capture and settings give the plain version's marks, islands and phases" (seed: u32) {
  _ = compare_with_plain(seed, min_width: each(1..=4))
}

test "so do 200 fixed ones, in which every mark that measuring gives is common" {
  marks = List.filled_by(200, seed => {
    compare_with_plain(u32(seed), min_width: 1) + compare_with_plain(u32(seed), min_width: 2)
  })

  for mark in Mark.all {
    count = marks.count(seen => seen.has(mark))
    expect if mark is :left_out { count == 0 } else { count >= 20 }
  }
}

// Torn pixels are left in, since they're only found by unwrapping through them.
test "masking the pixels that were doubted before unwrapping changes no other pixel" (seed: u32) {
  var rng = random.new(seed), bench = troubled_bench(edit rng)
  settings = any_settings(edit rng, min_width: each(1..=3))
  var expected = bench.measure(settings)
  for at, edit pixel in expected.pixels {
    if pixel.mark is :measured | :torn { continue }
    (bench.mask[at], pixel.mark) = (0, :masked)
  }

  // The maps are compared as text, since NaN doesn't equal itself.
  expect "{bench.measure(settings)}" == "{expected}"
}
