// The marks that a pixel earns under the caller's settings, and the faults that earn none.

import ./bench { Bench, Camera, eight_bits, twelve_bit_camera }
import ./figures
import ./picture
import ./reading { Mark }
import ./settings { Settings }

test "masked and washed-out pixels are marked, and the rest are read" {
  var bench = Bench(4, 1, (_, _) => 0.25)
  bench.mask = [0, 1, 1, 255]
  bench.expose(1, 0, 0.25, amplitude: 100.0)

  pixels = bench.measure().pixels
  expect pixels.map(pixel => pixel.mark) == [:masked, :low_contrast, :measured, :measured]
  expect pixels.map(pixel => pixel.wrapped_phase) == [0, 0, 16_384, 16_384]
}

fn marks_of(row: [[u16; 4]], settings: Settings) -> List<Mark> {
  Bench.of_samples(row).measure(settings).pixels.map(pixel => pixel.mark)
}

// In each of these, the first setting is stricter than the default and the second is looser.
test "the caller's min_amplitude decides what's too faint" {
  expect marks_of([[48, 40, 32, 40]], Settings { min_amplitude: 9.0 }) == [:low_contrast]
  expect marks_of([[13, 10, 7, 10]], Settings { min_amplitude: 2.0 }) == [:measured]
}

test "the caller's min_contrast decides what's washed out" {
  expect marks_of([[1300, 1000, 700, 1000]], Settings { min_contrast: 0.4 }) == [:low_contrast]
  expect marks_of([[1050, 1000, 950, 1000]], Settings { min_contrast: 0.04 }) == [:measured]
}

test "the caller's max_misfit decides which frames disagree" {
  expect marks_of([[300, 220, 100, 220]], Settings { max_misfit: 0.05 }) == [:frames_disagree]
  expect marks_of([[300, 280, 100, 280]], Settings { max_misfit: 0.45 }) == [:measured]
}

test "the caller's max_step decides what's too steep" {
  (slope, max_step, mark) = each((0.3, 0.2, Mark.too_steep), (0.45, 0.48, Mark.measured))
  map = Bench(2, 1, (x, _) => slope * x).measure(Settings { max_step })
  expect map.pixels.all(pixel => pixel.mark == mark)
}

test "a pixel whose bright fringe is clipped at 65,535 is overexposed" {
  // The second is 43,000 + 38,000 cos(phase + shift) at 20 degrees, which reads as 24.
  samples: [u16; 4] =
    each([65_535, 40_000, 14_465, 40_000], [65_535, 30_003, 7292, 55_997], [65_535; 4])
  expect marks_of([samples], Settings {}) == [:overexposed]
}

test "a pixel with top_count or more in any frame is overexposed, whatever else is wrong" {
  samples: [u16; 4] = each(
    [255, 170, 85, 170],
    [170, 255, 170, 85],
    [85, 170, 255, 170],
    [170, 85, 170, 255],
    [300, 200, 100, 200],
    [255, 255, 255, 255],
    [255, 20, 100, 20],
  )

  var bench = Bench.of_samples([samples])
  map = bench.measure(eight_bits)
  expect map.to_csv().lines()[1] == "0,0,overexposed,,"
  expect picture.to_ppm(map).ends_with([255, 0, 255])

  bench.mask = [0]
  expect bench.measure(eight_bits).pixels[0].mark == :masked
}

test "a count of 0, or one below top_count, earns no mark" {
  expect marks_of([[254, 170, 86, 170], [200, 100, 0, 100]], eight_bits) == [:measured, :measured]
  expect marks_of([[255, 170, 85, 170]], Settings {}) == [:measured]
}

test "an overexposed pixel joins no islands" {
  expect Bench.of_picture("0*0").measure(eight_bits).island_count == 2
  expect Bench.of_picture("0*0").measure(Settings { top_count: 256 }).island_count == 1
}

test "an 8-bit camera with too much light leaves no wrong height" {
  // A background of 170 and an amplitude of 150 pass 255 in some frame, at any phase.
  (amplitude, mark) = each((150.0, Mark.overexposed), (80.0, Mark.measured))
  camera = Camera { background: 170.0, amplitude }
  var row = List.filled_by(100, x => camera.samples(0.01 * F64(x)))
  for edit samples in row {
    for edit count in samples { count = min(count, 255) }
  }

  expect marks_of(row, eight_bits).all(found => found == mark)
}

test "a glint in one frame marks just its own pixel" {
  // A glint that fills in a dark fringe leaves no contrast, and that's the reason which is given.
  (amplitude, glint, mark) = each(
    (5000.0, 65_534, Mark.frames_disagree),
    (30_000.0, 65_534, Mark.low_contrast),
    (5000.0, 65_535, Mark.overexposed),
    (30_000.0, 65_535, Mark.overexposed),
  )

  var bench = Bench(3, 3, (_, _) => 0.5)
  bench.expose(1, 1, 0.5, amplitude)
  bench.frames[0][4] = u16(glint)
  for at, pixel in bench.measure().pixels {
    expect pixel.mark == if at == 4 { mark } else { :measured }
  }
}

test "a glint is measured until it has moved the phase by a twelfth of a cycle" {
  (glint, max_misfit, mark) = each(
    (1154, 0.25, Mark.measured),
    (1155, 0.25, Mark.frames_disagree),
    (1000, 0.15, Mark.frames_disagree),
  )

  var bench = Bench(21, 21, (_, _) => 0.0, twelve_bit_camera)
  at = 10 * 21 + 10
  bench.frames[1][at] += u16(glint)
  pixels = bench.measure(Settings { max_misfit }).pixels
  expect pixels[at].mark == mark
  if mark is :measured {
    expect pixels[at].difference_nm(pixels[0]) is some(nm) and nm.is_near(-26.4, 0.1)
  }
}

// Photographs a flat that has a fringe in every 50 columns.
fn flat_with_shifts(shifts_degrees: [F64; 4]) -> Bench {
  Bench(300, 3, (x, _) => x / 50.0, Camera { ..twelve_bit_camera, shifts_degrees })
}

test "a late frame earns no mark, and leaves a ripple that follows the fringes" {
  map = flat_with_shifts([0.0, 135.0, 180.0, 270.0]).measure()
  expect map.pixels.all(pixel => pixel.mark is :measured)
  expect figures.list_islands(map).islands[0].figures.peak_to_valley_nm.is_near(21.0, 1.0)
  for x in 50..300 {
    expect map.pixels[x].height_nm.is_near(map.pixels[x - 50].height_nm, 0.5)
  }
}

test "a lower max_misfit cuts up a flat whose shifts are 12% too large" {
  bench = flat_with_shifts([0.0, 100.8, 201.6, 302.4])
  expect bench.measure().pixels.all(pixel => pixel.mark is :measured)
  expect bench.measure(Settings { max_misfit: 0.15 }).island_count == 13
}
