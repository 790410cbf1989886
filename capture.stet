// What the caller's camera saw, and the reading of each of its pixels.

import ./grid { Grid, max_pixels }
import ./reading { Fitter, Reading, mark_for }
import ./settings { Settings }

// Each picture has width * height pixels, row by row from the top left.
pub data Capture {
  width: Int,
  height: Int,
  // The brightness at each of the four shifts, in the camera's counts.
  frames: [[u16]; 4],
  // Zero for each pixel to leave out, and anything else for one to use.
  mask: [u8],
}

fn Capture.has_equal_sizes(self) -> Bool {
  size = @mask.size
  @frames[0].size == size
    and @frames[1].size == size
    and @frames[2].size == size
    and @frames[3].size == size
}

pub fn Capture.samples(self, pixel: Size) -> [u16; 4] {
  require @has_equal_sizes(), pixel < @mask.size

  // The claims of `measure` call this, and so can't show that it reads the right pixel.
  claim every k in 0..4 { result[k] == @frames[k][pixel] }

  [@frames[0][pixel], @frames[1][pixel], @frames[2][pixel], @frames[3][pixel]]
}

// Returns none unless there's a possible number of pixels, and each picture has them all.
pub fn Capture.grid(self) -> Grid? {
  if @width < 1 or @height < 1 or @width.checked_mul(@height) != @mask.size { return none }
  if @mask.size > max_pixels or not @has_equal_sizes() { return none }
  Grid { width: @width, height: @height }
}

pub fn Capture.is_overexposed(self, pixel: Size, top_count: Int) -> Bool {
  require @has_equal_sizes(), pixel < @mask.size
  claim result == (@mask[pixel] != 0 and any frame in @frames { frame[pixel] >= top_count })

  @mask[pixel] != 0 and @samples(pixel).any(count => count >= top_count)
}

// Reads a pixel as if the camera had clipped nothing.
pub fn Capture.reading(self, pixel: Size, fitter: Fitter, settings: Settings) -> Reading {
  require @has_equal_sizes(), pixel < @mask.size

  // The claims of `measure` call this too.
  claim @mask[pixel] == 0 or identical(result, Reading(@samples(pixel), fitter, settings))

  if @mask[pixel] == 0 { return Reading { mark: :masked } }
  Reading(@samples(pixel), fitter, settings)
}

pub fn Capture.readings(self, fitter: Fitter, settings: Settings) -> List<Reading> {
  require @has_equal_sizes()
  claim result.size == @mask.size
  claim every pixel, reading in result {
    if @is_overexposed(pixel, settings.top_count) {
      identical(reading, Reading { mark: :overexposed })
    } else {
      @reading(pixel, fitter, settings) returns _
        and identical(reading, @reading(pixel, fitter, settings))
    }
  }

  claim every pixel, reading in result {
    reading.mark
      == if @mask[pixel] == 0 {
        :masked
      } else if @is_overexposed(pixel, settings.top_count) {
        :overexposed
      } else {
        mark_for(fitter.fit(@samples(pixel)), settings)
      }
  }

  var readings = List.filled_by(@mask.size, pixel => @reading(pixel, fitter, settings))

  // This is a pass of its own, since with the test inside it, the loop above isn't vectorized.
  for pixel in 0..readings.size {
    if @is_overexposed(pixel, settings.top_count) {
      readings[pixel] = Reading { mark: :overexposed }
    }
  }

  readings
}
