// A simulated interferometer, for the tests of the whole library.

import math { tau }
import ./capture { Capture }
import ./fringes
import ./height_map { HeightMap }
import ./settings { Settings }

// How bright the fringes are, in counts, and the shifts that were really made.
pub data Camera {
  background: F64 = 32_000.0,
  amplitude: F64 = 30_000.0,
  shifts_degrees: [F64; 4] = [0.0, 90.0, 180.0, 270.0],
}

pub const twelve_bit_camera = Camera { background: 1800.0, amplitude: 1000.0 }

// Returns the four brightnesses of a pixel whose height is this many cycles.
pub fn Camera.samples(self, cycles: F64) -> [u16; 4] {
  var samples = [u16(0); 4]
  for k, shift in @shifts_degrees {
    brightness = @background + @amplitude * (tau * (cycles + shift / 360.0)).cos()
    samples[k] = u16(brightness.round().to_int() else panic("it's finite"))
  }

  samples
}

pub data Bench { width: Size, height: Size, camera: Camera, frames: [List<u16>; 4], mask: List<u8> }

// Photographs a mirror whose height at each x and y is given in cycles.
pub fn Bench.new(
  width: Size,
  height: Size,
  surface: fn(F64, F64) -> F64,
  camera: Camera = Camera {},
) -> Bench {
  dark = List.filled(width * height, u16(0))
  var bench = Bench {
    width,
    height,
    camera,
    frames: [dark, dark, dark, dark],
    mask: List.filled(width * height, u8(1)),
  }

  for y in 0..height {
    for x in 0..width { bench.expose(x, y, surface(F64(x), F64(y))) }
  }

  bench
}

// Photographs one pixel again. Its fringes have the camera's amplitude, unless another is given.
pub fn Bench.expose(edit self, x: Int, y: Int, cycles: F64, amplitude: F64? = none) {
  camera = Camera { ..@camera, amplitude: amplitude else @camera.amplitude }
  for k, count in camera.samples(cycles) { @frames[k][y * @width + x] = count }
}

// A picture of one row, from each pixel's four brightnesses.
pub fn Bench.of_samples(row: [[u16; 4]]) -> Bench {
  var bench = Bench(row.size, 1, (_, _) => 0.0)
  for pixel, samples in row {
    for k in 0..4 { bench.frames[k][pixel] = samples[k] }
  }

  bench
}

pub const eight_bits = Settings { top_count: 255 }

// A picture from a character for each pixel, with " / " between its rows. A digit is a phase in
// quarters of a cycle, `.` has no fringes, `*` reaches a count of 255, and `#` is masked.
pub fn Bench.of_picture(picture: Str) -> Bench {
  (cells, height) = (picture.replace(" / ", "").into_bytes(), picture.count("/") + 1)
  row = Bench.of_samples(cells.map(cell => samples_of(cell)))
  mask = cells.map(cell => u8(Int(cell != '#')))
  Bench { ..row, width: cells.size / height, height, mask }
}

fn samples_of(cell: u8) -> [u16; 4] {
  match cell {
    '0' | '#' => [150, 100, 50, 100]
    '1' => [100, 50, 100, 150]
    '2' => [50, 100, 150, 100]
    '3' => [100, 150, 100, 50]
    '.' => [100, 100, 100, 100]
    '*' => [255, 170, 85, 170]
    else => panic("no pixel is drawn that way")
  }
}

pub fn Bench.cover(edit self, is_covered: fn(Int, Int) -> Bool) {
  for pixel in 0..@mask.size {
    if is_covered(pixel % @width, pixel / @width) { @mask[pixel] = 0 }
  }
}

pub fn Bench.capture(self) -> Capture {
  frames = [@frames[0][..], @frames[1][..], @frames[2][..], @frames[3][..]]
  Capture { width: @width, height: @height, frames, mask: @mask }
}

pub fn Bench.measure(self, settings: Settings = Settings {}) -> HeightMap {
  fringes.measure(@capture(), settings)
}

// With a cycle of this height, whole nanometers are read exactly.
const exact_cycle_nm = 1024.0

// Photographs a mirror whose heights are in nanometers, with `exact_cycle_nm` to a cycle. It has to
// be measured by `measure_exact_nm`.
pub fn Bench.of_exact_nm(width: Size, height: Size, surface: fn(F64, F64) -> F64) -> Bench {
  Bench(width, height, (x, y) => surface(x, y) / exact_cycle_nm)
}

pub fn Bench.measure_exact_nm(self) -> HeightMap {
  @measure(Settings { nm_per_cycle: exact_cycle_nm })
}

// Measures a mirror from its heights in nanometers, with a slash between its rows. `#` is masked,
// and `.` has no fringes.
pub fn mirror(heights: Str) -> HeightMap {
  (cells, height) = (heights.words().filter(word => word != "/"), heights.count("/") + 1)
  var bench = Bench(cells.size / height, height, (_, _) => 0.0)
  for at, cell in cells {
    (x, y) = (at % bench.width, at / bench.width)
    match cell {
      "#" => bench.mask[at] = 0
      "." => bench.expose(x, y, 0.0, amplitude: 0.0)
      else => bench.expose(x, y, (cell.to_float() else panic("it's a height")) / exact_cycle_nm)
    }
  }

  bench.measure_exact_nm()
}

// Draws each measured pixel as its island's number, and each other one as its mark.
pub fn sketch(map: HeightMap) -> Text {
  cells = map.pixels.map(pixel => match pixel.mark {
    :measured => "{pixel.island}"
    :masked => "#"
    :overexposed => "*"
    :low_contrast => "."
    :frames_disagree => "f"
    :residue => "r"
    :too_steep => "s"
    :too_narrow => "n"
    :torn => "t"
    :left_out => "-"
  })

  cells.chunks(map.width).map(row => row.join("")).join(" / ")
}

// Expects measured neighbors to be on one island, and less than half a cycle apart.
pub fn expect_no_jumps(map: HeightMap) {
  for a, here in map.pixels {
    for b in [a + 1, a + map.width] {
      there = map.pixels.get(b) else continue
      is_beside = b == a + map.width or b % map.width != 0
      if is_beside and here.mark is :measured and there.mark is :measured {
        expect (here.unwrapped_phase - there.unwrapped_phase).abs() < 32_768
        expect here.island == there.island
      }
    }
  }
}
