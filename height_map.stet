// What the caller gets back.

import ./phase { Wrapped }
import ./reading { Mark }

// If the mark isn't `measured`, the height is NaN and the other fields hold 0.
pub data Pixel {
  mark: Mark,
  // From 1 to the map's `island_count`, in the order of the islands' first pixels.
  island: Size = 0,
  // Above the mean of its own island, with the overall tilt removed.
  height_nm: F64 = F64.nan(),
  // The phase that the frames gave, in 65,536ths of a cycle.
  wrapped_phase: Wrapped = 0,
  // The same with its whole cycles restored, and the tilt still in it.
  unwrapped_phase: Int = 0,
}

pub data HeightMap {
  width: Size,
  height: Size,
  // Row by row from the top left.
  pixels: List<Pixel>,
  island_count: Size,
  // The tilt that was removed, in nanometers for each pixel to the right and for each pixel down.
  tilt_x_nm: F64,
  tilt_y_nm: F64,
} where pixels.size == width * height
