// What the caller gets back.

import ./contradictions { is_torn }
import ./grid { Grid, max_pixels }
import ./islands { Islands, are_joined }
import ./leveling { Relief, relief_of }
import ./line { Place }
import ./narrows { is_narrow }
import ./phase { Wrapped }
import ./reading { Mark }
import ./route { Ground }

// If the mark isn't `measured`, the height is NaN and the other fields hold 0.
pub data Pixel {
  mark: Mark,
  // From 1 to the map's `island_count`, in the order of the islands' first pixels.
  island: Size = 0,
  // Above the mean of its own island, with the overall tilt and any fitted shapes removed.
  height_nm: F64 = F64.nan(),
  // The phase that the frames gave, in 65,536ths of a cycle.
  wrapped_phase: Wrapped = 0,
  // The same with its whole cycles restored, and the tilt and the shapes still in it.
  unwrapped_phase: Int = 0,
}

pub spec fn Pixel.is_blank(self) -> Bool {
  @height_nm.is_nan() and @island == 0 and @wrapped_phase == 0 and @unwrapped_phase == 0
}

// Returns how far a pixel is above another of the same map, in nanometers. There's no answer unless
// both are measured, and on the same island.
export fn Pixel.difference_nm(self, reference: Pixel) -> F64? {
  claim if result is some(nm) { identical(nm, @height_nm - reference.height_nm) }

  if @mark is not :measured or reference.mark is not :measured { return none }
  if @island != reference.island { return none }
  @height_nm - reference.height_nm
}

pub data HeightMap {
  width: Size,
  height: Size,
  // Row by row from the top left, so pixel (x, y) is number y * width + x.
  pixels: List<Pixel>,
  island_count: Size,
  // The tilt that was removed, in nanometers for each pixel to the right and for each pixel down.
  tilt_x_nm: F64,
  tilt_y_nm: F64,
} where width >= 1 and height >= 1 and pixels.size == width * height and pixels.size <= max_pixels

// Returns a pixel's column and row, as the x and y of a fit's formulas.
pub fn HeightMap.coordinates_of(self, at: Size) -> (F64, F64) {
  (F64(at % @width), F64(at / @width))
}

pub fn HeightMap.pixel_at(self, place: Place) -> Pixel {
  require 0 <= place.column < @width, 0 <= place.row < @height

  @pixels[place.row * @width + place.column]
}

pub spec fn HeightMap.grid(self) -> Grid { Grid { width: @width, height: @height } }

pub spec fn HeightMap.has(self, column: Int, row: Int) -> Bool {
  0 <= column < @width and 0 <= row < @height
}

pub spec fn HeightMap.has_no_jumps(self) -> Bool {
  every a, here in @pixels {
    every b, there in @pixels {
      if @grid().are_neighbors(a, b) and here.mark is :measured and there.mark is :measured {
        (here.unwrapped_phase - there.unwrapped_phase).abs() < 32_768
      }
    }
  }
}

pub spec fn HeightMap.marks(self) -> [Mark] { @pixels.map(pixel => pixel.mark) }

pub spec fn HeightMap.marks_before_tears(self) -> [Mark] {
  @pixels.map(pixel => if pixel.mark is :torn { Mark.measured } else { pixel.mark })
}

// Whether each pixel that was unwrapped lies in a square of them, of this many pixels each way.
pub spec fn HeightMap.has_no_narrows(self, min_width: Int) -> Bool {
  every at in 0..@pixels.size { not is_narrow(@grid(), @marks_before_tears(), min_width, at) }
}

// Whether just the measured pixels have labels, and two share one exactly when a path joins them.
pub spec fn HeightMap.has_true_islands(self) -> Bool {
  every a, here in @pixels {
    here.island <= @island_count
      and (here.island > 0) == (here.mark is :measured)
      and every b, there in @pixels {
        if here.island > 0 {
          (here.island == there.island) == are_joined(@grid(), @marks(), a, b)
        }
      }
  }
}

// Whether the labels run from 1 to `island_count` with no gap, in the order of their first pixels.
pub spec fn HeightMap.has_ordered_labels(self) -> Bool { are_ordered(@pixels, @island_count) }

pub spec fn are_ordered(pixels: [Pixel], island_count: Int) -> Bool {
  (every label in 1..=island_count {
    any pixel in pixels { pixel.island == label }
  })
    and every at, pixel in pixels {
      if pixel.island > 1 {
        any before in 0..at { pixels[before].island == pixel.island - 1 }
      }
    }
}

pub proof fn firsts_show_the_order(pixels: [Pixel], found: Islands) {
  require pixels.size == found.labels.size
  require every at, pixel in pixels { pixel.island == found.labels[at] }
  claim are_ordered(pixels, found.count())

  // Each island's first pixel is the one that shows that its label is used.
  prove every label in 1..=found.count() { pixels[found.firsts[label - 1]].island == label }
}

// Each pixel's unwrapped phase. A map doesn't keep those of its torn pixels.
pub spec data Phases { values: List<Int> }

pub spec fn HeightMap.is_unwrapped_from(self, ground: Ground) -> Bool {
  opaque

  any phases: Phases {
    ground.unwraps_to(phases.values) and @has_phases(ground, phases.values)
  }
}

// Whether the map is torn exactly where these phases jump, and has them wherever it's measured.
pub spec fn HeightMap.has_phases(self, ground: Ground, phases: [Int]) -> Bool {
  ground.marks.size == @pixels.size and phases.size == @pixels.size and every at, pixel in @pixels {
    pixel.mark
        == (if is_torn(ground.grid, ground.marks, phases, at) { :torn } else { ground.marks[at] })
      and if pixel.mark is :measured { pixel.unwrapped_phase == phases[at] }
  }
}

pub proof fn phases_show(map: HeightMap, ground: Ground, phases: Phases) {
  require ground.unwraps_to(phases.values), map.has_phases(ground, phases.values)
  claim map.is_unwrapped_from(ground)
}

pub spec fn HeightMap.relief(self) -> Relief {
  relief_of(@width, @pixels.map(pixel => pixel.island), @pixels.map(pixel => pixel.unwrapped_phase))
}

// Whether the tilt and each measured height are those of the map's own relief, in nanometers.
pub spec fn HeightMap.is_level(self, nm_per_cycle: F64) -> Bool {
  ((across, down), scale) = (@relief().slopes(), nm_per_cycle / 65_536.0)
  identical((@tilt_x_nm, @tilt_y_nm), (across * scale, down * scale))
    and every at, pixel in @pixels {
      if pixel.mark is :measured { identical(pixel.height_nm, @relief().height(at) * scale) }
    }
}

// Returns a heading, and then a line for each pixel. One that isn't measured has only its mark.
export fn HeightMap.to_csv(self) -> Text {
  var csv = "x,y,mark,island,height_nm\n"
  for at, pixel in @pixels {
    csv.add("{at % @width},{at / @width},{pixel.mark.name},")
    if pixel.mark is :measured {
      csv.add("{pixel.island},{height_text(pixel.height_nm)}\n")
    } else {
      csv.add(",\n")
    }
  }

  csv
}

// A height that rounds to zero has no sign. Calling `round_to` first would also drop it, but can
// change the last digit of other heights.
fn height_text(nm: F64) -> Text {
  text = nm.to_fixed(3)
  if text == "-0.000" { "0.000" } else { text }
}
