import ./bench { Bench }

test "masked and washed-out pixels are marked, and the rest are read" {
  var bench = Bench(4, 1, (_, _) => 0.25)
  bench.mask = [0, 1, 1, 255]
  bench.expose(1, 0, 0.25, amplitude: 100.0)

  pixels = bench.measure().pixels
  expect pixels.map(pixel => pixel.mark) == [:masked, :low_contrast, :measured, :measured]
  expect pixels.map(pixel => pixel.wrapped_phase) == [0, 0, 16_384, 16_384]
}

test "a size that doesn't match the pictures is refused" {
  frame = [u16(0); 6]
  frames = [frame[..], frame[..], frame[..], frame[..]]
  (width, height) = each((2, 2), (7, 1), (0, 6), (-2, -3), (Int.max_value(), Int.max_value()))
  capture = Capture { width, height, frames, mask: [1, 1, 1, 1, 1, 1] }
  expect measure(capture, Settings {}) fails :wrong_size
}

test "a short or empty picture is refused" {
  var bench = Bench(3, 2, (_, _) => 0.0)
  short = each(0..5)
  if short < 4 { bench.frames[short].truncate(5) } else { bench.mask.truncate(5) }
  expect bench.measure() fails :wrong_size
  expect Bench(0, 0, (_, _) => 0.0).measure() fails :wrong_size
}

test "bad settings are refused" {
  bench = Bench(1, 1, (_, _) => 0.0)
  bad = each(-0.5, F64.nan(), F64.infinity())
  expect bench.measure(Settings { shifts_degrees: [bad; 4] }) fails :bad_shifts
  expect bench.measure(Settings { min_contrast: bad }) fails :bad_setting
  expect bench.measure(Settings { min_contrast: 1.01 }) fails :bad_setting
  expect bench.measure(Settings { min_amplitude: bad }) fails :bad_setting
  expect bench.measure(Settings { min_amplitude: 0.0 }) fails :bad_setting
  expect bench.measure(Settings { max_misfit: bad }) fails :bad_setting
}

test "the mask and low contrast both cut a mirror into islands" {
  var bench = Bench(5, 2, (_, _) => 0.0)
  bench.cover((x, _) => x == 1)
  for y in 0..2 { bench.expose(3, y, 0.0, amplitude: 0.0) }

  map = bench.measure()
  expect map.island_count == 3
  expect map.pixels.map(pixel => pixel.island) == [1, 0, 2, 0, 3, 1, 0, 2, 0, 3]
}

fn bowl(x: F64, y: F64) -> F64 { 0.004 * (x * x + y * y) - 0.2 * x + 0.05 * y }

test "a bowl many cycles deep is unwrapped around a hole" {
  var bench = Bench(40, 30, bowl)
  bench.cover((x, y) => 10 <= x < 25 and 5 <= y < 20)

  pixels = bench.measure().pixels
  for at, pixel in pixels {
    if bench.mask[at] == 0 { continue }
    cycles = F64(pixel.unwrapped_phase - pixels[0].unwrapped_phase) / 65_536.0
    expect pixel.mark == :measured and cycles.is_near(bowl(F64(at % 40), F64(at / 40)), 1e-4)
  }
}
