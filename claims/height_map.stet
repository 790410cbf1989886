// What a map should be like, as terms for claims. None of this is built.

part of height_map

import ../contradictions { is_torn }
import ../grid { Grid }
import ../islands { are_joined }
import ../leveling { Relief, relief_of }
import ../narrows { is_narrow }
import ../route { Ground }

pub spec fn Pixel.is_blank(self) -> Bool {
  @height_nm.is_nan() and @island == 0 and @wrapped_phase == 0 and @unwrapped_phase == 0
}

pub spec fn HeightMap.grid(self) -> Grid { Grid { width: @width, height: @height } }

pub spec fn HeightMap.has(self, column: Int, row: Int) -> Bool {
  0 <= column < @width and 0 <= row < @height
}

pub spec fn HeightMap.has_no_jumps(self) -> Bool {
  every a, here in @pixels {
    every b, there in @pixels {
      if @grid().are_neighbors(a, b) and here.mark is :measured and there.mark is :measured {
        (here.unwrapped_phase - there.unwrapped_phase).abs() < 32_768
      }
    }
  }
}

pub spec fn HeightMap.marks(self) -> [Mark] { @pixels.map(pixel => pixel.mark) }

pub spec fn HeightMap.marks_before_tears(self) -> [Mark] {
  @pixels.map(pixel => if pixel.mark is :torn { Mark.measured } else { pixel.mark })
}

// Whether each pixel that was unwrapped lies in a square of them, of this many pixels each way.
pub spec fn HeightMap.has_no_narrows(self, min_width: Int) -> Bool {
  every at in 0..@pixels.size { not is_narrow(@grid(), @marks_before_tears(), min_width, at) }
}

// Whether just the measured pixels have labels, and two share one exactly when a path joins them.
pub spec fn HeightMap.has_true_islands(self) -> Bool {
  every a, here in @pixels {
    here.island <= @island_count
      and (here.island > 0) == (here.mark is :measured)
      and every b, there in @pixels {
        if here.island > 0 {
          (here.island == there.island) == are_joined(@grid(), @marks(), a, b)
        }
      }
  }
}

// Whether the labels run from 1 to `island_count` with no gap, in the order of their first pixels.
pub spec fn HeightMap.has_ordered_labels(self) -> Bool { are_ordered(@pixels, @island_count) }

pub spec fn are_ordered(pixels: [Pixel], island_count: Int) -> Bool {
  (every label in 1..=island_count {
    any pixel in pixels { pixel.island == label }
  })
    and every at, pixel in pixels {
      if pixel.island > 1 {
        any before in 0..at { pixels[before].island == pixel.island - 1 }
      }
    }
}

// Each pixel's unwrapped phase. A map doesn't keep those of its torn pixels.
pub spec data Phases { values: List<Int> }

pub spec fn HeightMap.is_unwrapped_from(self, ground: Ground) -> Bool {
  opaque

  any phases: Phases {
    ground.unwraps_to(phases.values) and @has_phases(ground, phases.values)
  }
}

// Whether the map is torn exactly where these phases jump, and has them wherever it's measured.
pub spec fn HeightMap.has_phases(self, ground: Ground, phases: [Int]) -> Bool {
  ground.marks.size == @pixels.size and phases.size == @pixels.size and every at, pixel in @pixels {
    pixel.mark
        == (if is_torn(ground.grid, ground.marks, phases, at) { :torn } else { ground.marks[at] })
      and if pixel.mark is :measured { pixel.unwrapped_phase == phases[at] }
  }
}

pub spec fn HeightMap.relief(self) -> Relief {
  relief_of(@width, @pixels.map(pixel => pixel.island), @pixels.map(pixel => pixel.unwrapped_phase))
}

// Whether the tilt and each measured height are those of the map's own relief, in nanometers.
pub spec fn HeightMap.is_level(self, nm_per_cycle: F64) -> Bool {
  ((across, down), scale) = (@relief().slopes(), nm_per_cycle / 65_536.0)
  identical((@tilt_x_nm, @tilt_y_nm), (across * scale, down * scale))
    and every at, pixel in @pixels {
      if pixel.mark is :measured { identical(pixel.height_nm, @relief().height(at) * scale) }
    }
}
