import math { tau }
import random
import ./bench { Camera }

fn read_with(samples: [u16; 4], settings: Settings = Settings {}) -> Reading {
  fitter = Fitter.new(settings.shifts_degrees) else panic("the shifts are usable")
  Reading(samples, fitter, settings)
}

fn mark_of(samples: [u16; 4]) -> Mark { read_with(samples).mark }

test "each quarter of a cycle is read exactly" {
  expect read_with([150, 100, 50, 100]) == Reading { mark: :measured, phase: 0, amplitude: 50.0 }
  expect read_with([100, 50, 100, 150]).phase == 16_384
  expect read_with([50, 100, 150, 100]).phase == 32_768
  expect read_with([100, 150, 100, 50]).phase == 49_152
}

test "any phase is read back, whatever the shifts are" (truth: u16) {
  shifts_degrees = each(
    [0.0, 90.0, 180.0, 270.0],
    [0.0, -90.0, -180.0, -270.0],
    [10.0, 75.0, 200.0, 655.0],
    [0.0, 120.0, 240.0, 360.0],
    [0.0, 45.0, 90.0, 135.0],
  )

  samples = Camera { amplitude: 30_000.0, shifts_degrees }.samples(F64(truth) / 65_536.0)
  reading = read_with(samples, Settings { shifts_degrees })
  expect reading.mark == :measured
  expect phase.step(truth, reading.phase).abs() <= 1
  expect F64(reading.amplitude).is_near(30_000.0, 2.0)
}

test "quarter-cycle shifts give the textbook's formulas" (samples: [u16; 4]) {
  (a, b, c, d) = (F64(samples[0]), F64(samples[1]), F64(samples[2]), F64(samples[3]))
  fitter = Fitter.new([0.0, 90.0, 180.0, 270.0]) else panic("the shifts are usable")
  cosine = fitter.fit(samples)
  expect cosine.background.is_near((a + b + c + d) / 4.0, 1e-9)
  expect cosine.x.is_near((a - c) / 2.0, 1e-9) and cosine.y.is_near((d - b) / 2.0, 1e-9)
  expect cosine.misfit.is_near((a - b + c - d).abs() / 4.0, 1e-9)
}

test "contrast is judged against the background, whatever the shifts are" {
  settings = Settings { shifts_degrees: [0.0, 60.0, 90.0, 0.0] }
  expect read_with([1102, 1051, 1000, 1102], settings).mark == :measured
  expect read_with([1098, 1049, 1000, 1098], settings).mark == :low_contrast
}

test mark_of {
  [0, 0, 0, 0]                     => :low_contrast
  [65_535, 65_535, 65_535, 65_535] => :low_contrast
  [1099, 1000, 901, 1000]          => :low_contrast
  [1101, 1000, 899, 1000]          => :measured
  [8, 4, 0, 4]                     => :low_contrast
  [12, 6, 0, 6]                    => :measured
  [300, 249, 100, 249]             => :measured
  [300, 251, 100, 251]             => :frames_disagree
}

// Fringes of 5 * scale counts, at a phase that whole brightnesses show exactly, which miss their
// cosine by `misfit` counts.
fn exact_samples(background: Int, scale: Int, misfit: Int = 0) -> [u16; 4] {
  (x, y) = each((5, 0), (3, 4), (0, 5), (-3, 4), (-5, 0), (-4, -3), (0, -5), (4, -3))
  (even, odd) = (background + misfit, background - misfit)
  [u16(even + scale * x), u16(odd - scale * y), u16(even - scale * x), u16(odd + scale * y)]
}

test "an amplitude of exactly min_amplitude is enough" {
  samples = exact_samples(each(5, 17, 50), 1)
  expect read_with(samples, Settings { min_amplitude: 5.0 }).mark == :measured
  expect read_with(samples, Settings { min_amplitude: 5.000_000_000_1 }).mark == :low_contrast
}

test "a contrast of exactly min_contrast is enough" {
  samples = exact_samples(160, 8)
  expect read_with(samples, Settings { min_contrast: 0.25 }).mark == :measured
  expect read_with(samples, Settings { min_contrast: 0.250_000_000_001 }).mark == :low_contrast
}

test "a misfit of exactly max_misfit is allowed, at any phase" {
  samples = exact_samples(240, 32, misfit: each(-40, 40))
  shifts_degrees = each([0.0, 90.0, 180.0, 270.0], [360.0, -90.0, 540.0, -270.0])
  expect read_with(samples, Settings { shifts_degrees, max_misfit: 0.25 }).mark == :measured

  stricter = Settings { shifts_degrees, max_misfit: 0.249_999_999_99 }
  expect read_with(samples, stricter).mark == :frames_disagree
}

// As floats, 0.07 * 100 is just over 7, and 0.29 * 100 is just under 29.
test "a pixel is allowed at a limit that a float can't hold" {
  expect read_with([107, 100, 93, 100], Settings { min_contrast: 0.07 }).mark == :measured
  expect read_with([429, 271, 229, 271], Settings { max_misfit: 0.29 }).mark == :measured
}

test "a pixel is allowed at the default contrast when the shifts are thirds of a cycle" {
  settings = Settings { shifts_degrees: [0.0, 120.0, 240.0, 360.0] }
  expect read_with([132, 114, 114, 132], settings).mark == :measured
}

test "strong fringes are allowed a tiny max_misfit, wherever the shifts start" {
  first = F64(each(0..90))
  shifts_degrees = [first, first + 90.0, first + 180.0, first + 270.0]
  settings = Settings { shifts_degrees, max_misfit: 0.000_05 }
  expect read_with([50_001, 29_999, 10_001, 29_999], settings).mark == :measured
}

// Twice the cosine of a multiple of 60 or 90 degrees, which is a whole number.
fn doubled_cosine(degrees: Int) -> Int {
  (2.0 * F64(degrees).to_radians().cos()).round().to_int() else panic("it's from -2 to 2")
}

// The brightnesses are built from a known background, amplitude and misfit, with no rounding.
test "any pixel passes limits that it just meets, and fails one that's a billionth stricter" (
  seed: u32,
) {
  var rng = random.new(seed)
  (spacing, first_shift) = (each(90, -90, 60, 120), rng.between(-360, 360))
  (amplitude, angle) = (2 * rng.between(1, 10_000), spacing * rng.below(6))

  // Only quarter cycles can miss their cosine by a whole number of counts.
  misfit = if spacing.abs() == 90 { rng.between(1, amplitude / 2) } else { 0 }
  background = amplitude + misfit + rng.below(5000)

  var samples = [u16(0); 4], shifts_degrees = [0.0; 4]
  for k in 0..4 {
    fringe = amplitude / 2 * doubled_cosine(angle + k * spacing)
    samples[k] = u16(background + fringe + if k % 2 == 0 { misfit } else { -misfit })
    shifts_degrees[k] = F64(first_shift + k * spacing)
  }

  met = Settings {
    shifts_degrees,
    min_amplitude: F64(amplitude),
    min_contrast: F64(amplitude) / F64(background),
    max_misfit: F64(max(misfit, 1)) / F64(amplitude),
  }

  expect read_with(samples, met).mark == :measured

  (min_amplitude, min_contrast) =
    (met.min_amplitude * 1.000_000_001, met.min_contrast * 1.000_000_001)
  expect read_with(samples, Settings { ..met, min_amplitude }).mark == :low_contrast
  expect read_with(samples, Settings { ..met, min_contrast }).mark == :low_contrast
  if misfit > 0 {
    max_misfit = met.max_misfit - 1e-9
    expect read_with(samples, Settings { ..met, max_misfit }).mark == :frames_disagree
  }
}

test "with the defaults, one bad frame moves a measured phase by at most a twelfth of a cycle" (
  seed: u32,
) {
  var rng = random.new(seed)
  (x, y, bad) = (rng.between(-1000, 1000), rng.between(-1000, 1000), rng.below(4))
  var samples = [u16(1800 + x), u16(1800 - y), u16(1800 - x), u16(1800 + y)]
  truth = F64(y).atan2(F64(x)) / tau
  fitter = Fitter.new(Settings {}.shifts_degrees) else panic("the shifts are usable")
  for count in 0..4096 {
    samples[bad] = u16(count)
    reading = Reading(samples, fitter, Settings {})
    if reading.mark is not :measured { continue }
    cycles = F64(reading.phase) / 65_536.0 - truth
    expect (cycles - cycles.round()).abs() <= 1.0 / 12.0 + 1.0 / 65_536.0
  }
}

test "shifts that repeat an angle leave the other two frames unchecked" {
  var samples: [u16; 4] = [2800, 1300, 1300, 2800]
  bad = each(0..4)
  samples[bad] += 2000
  reading = read_with(samples, Settings { shifts_degrees: [0.0, 120.0, 240.0, 360.0] })
  expect reading.mark == if bad is 1 | 2 { :measured } else { :frames_disagree }
}

// Counts the pixels that pass for fringes, of 90,000 that have only noise of 10 counts.
fn count_false_fringes(spacing: F64, min_amplitude: F64) -> Int {
  shifts_degrees = [0.0, spacing, 2.0 * spacing, 3.0 * spacing]
  settings = Settings { shifts_degrees, min_amplitude }
  fitter = Fitter.new(shifts_degrees) else panic("the shifts are usable")
  var rng = random.new(1), samples = [u16(0); 4], count = 0
  for _ in 0..90_000 {
    for edit sample in samples {
      sample = u16((60.0 + 10.0 * rng.normal()).round().to_int_clamped(0, 65_535))
    }

    if Reading(samples, fitter, settings).mark is :measured { count += 1 }
  }

  count
}

test "the advised min_amplitude keeps noise out, and half of it doesn't" {
  (spacing, multiple) = each((90.0, 5.0), (45.0, 13.0), (30.0, 27.0))
  expect count_false_fringes(spacing, multiple * 10.0) == 0
  expect count_false_fringes(spacing, multiple * 5.0) > 0
}

test "shifts are refused once they'd magnify noise about a hundred times" {
  expect Fitter.new([0.0, 7.0, 14.0, 21.0]) is not none
  expect Fitter.new([0.0, 5.0, 10.0, 15.0]) is none
}

test "shifts that can't give a phase are refused" {
  shifts = each(
    [0.0, 0.0, 0.0, 0.0],
    [0.0, 180.0, 360.0, 540.0],
    [30.0, 30.0, 100.0, 100.0],
    [0.0, 1.571, 3.142, 4.712],
    [0.0, 90.0, 180.0, F64.nan()],
    [F64.infinity(), 90.0, 180.0, 270.0],
  )
  expect Fitter.new(shifts) is none
}

// The panic in `from_radians` is the only one that isn't proved to be out of reach.
test "no brightnesses and no shifts make reading a pixel panic" (
  samples: [u16; 4],
  shifts_degrees: [F64; 4],
) {
  settings = Settings {
    shifts_degrees,
    min_contrast: 0.0,
    min_amplitude: 1e-300,
    max_misfit: 1e300,
  }

  fitter = Fitter.new(shifts_degrees) else return
  expect Reading(samples, fitter, settings).amplitude.is_finite()
}
