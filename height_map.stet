// What the caller gets back.

part claims/height_map, proofs/height_map

import ./grid { max_pixels }
import ./line { Place }
import ./phase { Wrapped }
import ./reading { Mark }

// If the mark isn't `measured`, the height is NaN and the other fields hold 0.
pub data Pixel {
  mark: Mark,
  // From 1 to the map's `island_count`, in the order of the islands' first pixels.
  island: Size = 0,
  // Above the mean of its own island, with the overall tilt and any fitted shapes removed.
  height_nm: F64 = F64.nan(),
  // The phase that the frames gave, in 65,536ths of a cycle.
  wrapped_phase: Wrapped = 0,
  // The same with its whole cycles restored, and the tilt and the shapes still in it.
  unwrapped_phase: Int = 0,
}

// Returns how far a pixel is above another of the same map, in nanometers. There's no answer unless
// both are measured, and on the same island.
export fn Pixel.difference_nm(self, reference: Pixel) -> F64? {
  claim if result is some(nm) { identical(nm, @height_nm - reference.height_nm) }

  if @mark is not :measured or reference.mark is not :measured { return none }
  if @island != reference.island { return none }
  @height_nm - reference.height_nm
}

pub data HeightMap {
  width: Size,
  height: Size,
  // Row by row from the top left, so pixel (x, y) is number y * width + x.
  pixels: List<Pixel>,
  island_count: Size,
  // The tilt that was removed, in nanometers for each pixel to the right and for each pixel down.
  tilt_x_nm: F64,
  tilt_y_nm: F64,
} where width >= 1 and height >= 1 and pixels.size == width * height and pixels.size <= max_pixels

// Returns a pixel's column and row, as the x and y of a fit's formulas.
pub fn HeightMap.coordinates_of(self, at: Size) -> (F64, F64) {
  (F64(at % @width), F64(at / @width))
}

pub fn HeightMap.pixel_at(self, place: Place) -> Pixel {
  require 0 <= place.column < @width, 0 <= place.row < @height

  @pixels[place.row * @width + place.column]
}

// Returns a heading, and then a line for each pixel. One that isn't measured has only its mark.
export fn HeightMap.to_csv(self) -> Text {
  var csv = "x,y,mark,island,height_nm\n"
  for at, pixel in @pixels {
    csv.add("{at % @width},{at / @width},{pixel.mark.name},")
    if pixel.mark is :measured {
      csv.add("{pixel.island},{height_text(pixel.height_nm)}\n")
    } else {
      csv.add(",\n")
    }
  }

  csv
}

// A height that rounds to zero has no sign. Calling `round_to` first would also drop it, but can
// change the last digit of other heights.
fn height_text(nm: F64) -> Text {
  text = nm.to_fixed(3)
  if text == "-0.000" { "0.000" } else { text }
}
