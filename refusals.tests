// The caller's mistakes that `measure` refuses, and how each problem is explained.

import ./bench { Bench }
import ./capture { Capture }
import ./fringes { explain, measure }
import ./mirrors { bowl }
import ./settings { Settings }

test "a size that doesn't match the pictures is refused" {
  frame = [u16(0); 6]
  frames = [frame[..], frame[..], frame[..], frame[..]]
  (width, height) = each((2, 2), (7, 1), (0, 6), (-2, -3), (Int.max_value(), Int.max_value()))
  capture = Capture { width, height, frames, mask: [1, 1, 1, 1, 1, 1] }
  expect measure(capture, Settings {}) fails :wrong_size
}

test "a short or empty picture is refused" {
  var bench = Bench(3, 2, (_, _) => 0.0)
  short = each(0..5)
  if short < 4 { bench.frames[short].truncate(5) } else { bench.mask.truncate(5) }
  expect bench.measure() fails :wrong_size
  expect Bench(0, 0, (_, _) => 0.0).measure() fails :wrong_size
}

fn one_pixel() -> Bench { Bench(1, 1, (_, _) => 0.0) }

test "shifts that are all alike, or aren't finite, are refused" {
  shifts_degrees = [each(-0.5, F64.nan(), F64.infinity()); 4]
  expect one_pixel().measure(Settings { shifts_degrees }) fails :bad_shifts
}

test "a setting that's outside its range, or isn't finite, is refused" {
  bad = each(-0.5, F64.nan(), F64.infinity())
  settings = each(
    Settings { nm_per_cycle: each(bad, 0.0) },
    Settings { min_contrast: each(bad, -1e-300, (1.0).nextafter(2.0), 1.01) },
    Settings { min_amplitude: each(bad, 0.0) },
    Settings { max_misfit: each(bad, 0.0) },
    Settings { max_step: each(bad, 0.0, (0.5).nextafter(1.0), 0.51) },
    Settings { top_count: each(-1, 0, 65_536) },
    Settings { min_width: each(-1, 0) },
  )

  expect one_pixel().measure(settings) fails :bad_setting
}

test "each setting is accepted at the ends of its range" {
  size = each(1e-300, 1e300)
  settings = Settings {
    nm_per_cycle: each(1e-300, 1e9),
    min_contrast: each(0.0, 1.0),
    min_amplitude: size,
    max_misfit: size,
    max_step: each(1e-300, 0.5),
    top_count: each(1, 65_535),
    min_width: each(1, Int.max_value()),
  }

  expect one_pixel().measure(settings) succeeds
}

test "a cycle of more than a meter is refused" {
  nm_per_cycle = each(1e308, 1_000_000_001.0, (1e9).nextafter(2e9))
  expect Bench(40, 30, bowl).measure(Settings { nm_per_cycle }) fails :bad_setting
}

test "a wrong size is refused first, then bad shifts, and then a bad setting" {
  bench = Bench(2, 2, (_, _) => 0.0)
  settings = Settings { shifts_degrees: [0.0; 4], min_width: 0 }
  expect Bench { ..bench, width: 3 }.measure(settings) fails :wrong_size
  expect bench.measure(settings) fails :bad_shifts
  expect bench.measure(Settings { min_width: 0 }) fails :bad_setting
}

test explain {
  :wrong_size  => "each frame and the mask must have width * height pixels, and at least one"
  :bad_shifts  => "the shifts must be finite, in degrees, and have three clearly different angles"
  :bad_setting => "a setting is outside its range"
  :bad_island  => "the map has no island with that label"
  :cannot_fit  =>
    "the listed islands have too few pixels in the circle to tell the tilt and the shapes apart"
  :bad_pixel   => "the start, the end or the zero is outside the map, or the zero isn't measured"
}
