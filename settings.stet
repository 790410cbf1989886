// What the caller knows about the interferometer, and how much doubt it will put up with.

// Start from `default_settings`, and change what differs in your lab.
pub data Settings {
  // The phase that was added for each frame, which shows a + b cos(phase + shift). If hills come
  // out as valleys, negate these.
  shifts_degrees: [F64; 4] = [0.0, 90.0, 180.0, 270.0],
  // The height of one cycle, which is half the wavelength for light that meets the mirror squarely.
  // Above 0, and at most 1e9, which is a meter. The default is for a helium-neon laser.
  nm_per_cycle: F64 = 316.4,
  // A pixel has low contrast if b / a is below this. From 0 to 1.
  min_contrast: F64 = 0.1,
  // It also has low contrast if b is below this many of the camera's counts, since noise in the
  // dark can have any b / a. Above 0. Set it from the camera's noise, as a standard deviation in
  // counts: 5 times that for shifts 90 degrees apart, 13 times for 45, and 27 times for 30. Noise
  // that passes can join the mirror's own island, so also mask just inside the rim.
  min_amplitude: F64 = 5.0,
  // A pixel's frames disagree if they miss the best cosine by more than this fraction of b, as a
  // root mean square. Above 0.
  max_misfit: F64 = 0.25,
  // Neighbors are too steep if they're this many cycles apart, or more. Above 0, and at most 0.5.
  max_step: F64 = 0.4,
  // The camera's highest count, such as 255 for 8 bits. A pixel is overexposed if it has this or
  // more in any frame. From 1 to 65,535.
  top_count: Int = 65_535,
  // A pixel is too narrow unless it lies in a square of this many pixels each way, in which none
  // has a mark. That cuts the thin bridges that noise makes, and real necks too. 1 or more.
  min_width: Int = 1,
}

// Returns settings for a helium-neon laser, and shifts of a quarter cycle each.
export fn default_settings() -> Settings { Settings {} }

// Whether each number is in its range. The shifts are judged by the fit that uses them.
pub fn Settings.are_in_range(self) -> Bool {
  // The claims of `measure` call this, so the ranges that the header gives are stated here.
  claim result
    == (0.0 < @nm_per_cycle <= 1e9
      and 0.0 <= @min_contrast <= 1.0
      and 0.0 < @min_amplitude < F64.infinity()
      and 0.0 < @max_misfit < F64.infinity()
      and 0.0 < @max_step <= 0.5
      and 1 <= @top_count <= 65_535
      and @min_width >= 1)

  0.0 < @nm_per_cycle <= 1e9
    and 0.0 <= @min_contrast <= 1.0
    and is_positive(@min_amplitude)
    and is_positive(@max_misfit)
    and 0.0 < @max_step <= 0.5
    and 1 <= @top_count <= 65_535
    and @min_width >= 1
}

fn is_positive(number: F64) -> Bool { number.is_finite() and number > 0.0 }
