// Finds one pixel's phase from its brightness in the four frames.

import ./phase { Wrapped }
import ./settings { Settings }

// Whether a pixel has a height, and if not, why. A new mark goes last, since C sees their numbers.
pub type Mark =
  | measured
  // The caller's mask left it out.
  | masked
  // Its fringes are too faint.
  | low_contrast
  // No cosine fits its four brightnesses, as when something moved between frames.
  | frames_disagree
  // It's in a square of four pixels around which the phase doesn't return to where it began.
  | residue
  // The fringes are too close together to count.
  | too_steep
  // It and a neighbor were reached by routes that disagree about the whole cycles.
  | torn
  // It reached the camera's top count in some frame, so its true brightness there is unknown.
  | overexposed
  // It lies in no square of unmarked pixels that's `min_width` each way.
  | too_narrow
  // It was measured, but a fit of shapes didn't use it.
  | left_out

// All that later stages know of a pixel. One that can't be used keeps nothing of what the camera
// saw there, so it has nothing to guide a neighbor with.
pub data Reading { mark: Mark, phase: Wrapped = 0, amplitude: F32 = 0.0 }

// The best a + b cos(phase + shift) for a pixel, where x is b cos(phase) and y is b sin(phase).
pub data Cosine { background: F64, x: F64, y: F64, misfit: F64 }

pub fn Cosine.amplitude(self) -> F64 { (@x * @x + @y * @y).sqrt() }

// The part of a least-squares fit that depends only on the shifts. A frame's brightness is
// a + x cos(shift) - y sin(shift), so x and y each have a column of four factors.
pub type Fitter { x: Column, y: Column, xx: F64, xy: F64, yy: F64 }

// Four numbers, as their mean and what's left of each.
type Column { mean: F64, centered: [F64; 4] }

fn Column.new(values: [F64; 4]) -> Column {
  [a, b, c, d] = values
  mean = (a + b + c + d) / 4.0
  Column { mean, centered: [a - mean, b - mean, c - mean, d - mean] }
}

fn Column.dot(self, other: Column) -> F64 {
  var total = 0.0
  for k in 0..4 { total += @centered[k] * other.centered[k] }
  total
}

// Shifts that are spread less than this would magnify the camera's noise about a hundred times.
// Radians that were passed as degrees are one example.
const min_spread = 1e-4

// Returns none if the shifts aren't finite, or are too alike to tell a phase from.
pub fn Fitter.new(shifts_degrees: [F64; 4]) -> Fitter? {
  if not shifts_degrees.all(shift => shift.is_finite()) { return none }

  var cosines = [0.0; 4], negated_sines = [0.0; 4]
  for k, shift in shifts_degrees {
    (cosine, sine) = cosine_and_sine(shift)
    (cosines[k], negated_sines[k]) = (cosine, -sine)
  }

  (x, y) = (Column(cosines), Column(negated_sines))
  fitter = Fitter { x, y, xx: x.dot(x), xy: x.dot(y), yy: y.dot(y) }
  if fitter.determinant() > min_spread * (fitter.xx + fitter.yy) { fitter } else { none }
}

// These are exact at each quarter of a cycle, where radians would leave 6e-17 in place of 0. So the
// usual shifts give a fit with no rounding in it.
fn cosine_and_sine(degrees: F64) -> (F64, F64) {
  angle = degrees.floor_mod(360.0).to_radians()
  if degrees.floor_mod(90.0) == 0.0 { return (angle.cos().round(), angle.sin().round()) }
  (angle.cos(), angle.sin())
}

fn Fitter.determinant(self) -> F64 { @xx * @yy - @xy * @xy }

pub fn Fitter.fit(self, samples: [u16; 4]) -> Cosine {
  seen = Column([F64(samples[0]), F64(samples[1]), F64(samples[2]), F64(samples[3])])
  (along_x, along_y) = (seen.dot(@x), seen.dot(@y))
  x = (along_x * @yy - along_y * @xy) / @determinant()
  y = (along_y * @xx - along_x * @xy) / @determinant()

  // Four samples fix three unknowns, and what's left over shows whether they agree.
  var squares = 0.0
  for k in 0..4 {
    miss = seen.centered[k] - x * @x.centered[k] - y * @y.centered[k]
    squares += miss * miss
  }

  background = seen.mean - x * @x.mean - y * @y.mean
  Cosine { background, x, y, misfit: (squares / 4.0).sqrt() }
}

// The fit is rounded, and so is a limit such as 0.07. So that a pixel which exactly meets a limit
// passes, it may miss by this fraction of its amplitude.
const leeway = 1e-12

pub fn has_contrast(cosine: Cosine, settings: Settings) -> Bool {
  amplitude = cosine.amplitude()
  amplitude >= settings.min_amplitude * (1.0 - leeway)
    and amplitude >= settings.min_contrast * cosine.background * (1.0 - leeway)
}

// The mark that a pixel's cosine earns it. It may miss a limit by a trillionth of b.
pub spec fn mark_for(cosine: Cosine, settings: Settings) -> Mark {
  b = (cosine.x * cosine.x + cosine.y * cosine.y).sqrt()
  just_under = 1.0 - 1e-12
  if not (b >= settings.min_amplitude * just_under
      and b >= settings.min_contrast * cosine.background * just_under) {
    :low_contrast
  } else if cosine.misfit > (settings.max_misfit + 1e-12) * b {
    :frames_disagree
  } else {
    :measured
  }
}

pub fn Reading.new(samples: [u16; 4], fitter: Fitter, settings: Settings) -> Reading {
  claim result.mark == mark_for(fitter.fit(samples), settings)

  cosine = fitter.fit(samples)
  if not has_contrast(cosine, settings) { return Reading { mark: :low_contrast } }

  amplitude = cosine.amplitude()
  if cosine.misfit > (settings.max_misfit + leeway) * amplitude {
    return Reading { mark: :frames_disagree }
  }

  // So the angle is a number, and `from_radians` won't panic. The prover can't see into `atan2`.
  prove not cosine.x.is_nan() and not cosine.y.is_nan()

  angle = cosine.y.atan2(cosine.x)
  Reading { mark: :measured, phase: phase.from_radians(angle), amplitude: F32(amplitude) }
}
