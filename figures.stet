// Lists a map's islands, with the figures that say how good each one is.

import sorted
import ./height_map { HeightMap, Pixel }

pub data Figures {
  // The root mean square of the heights.
  rms_nm: F64,
  // The highest height less the lowest.
  peak_to_valley_nm: F64,
  // The same without the n highest and the n lowest, where n is the pixels / 200, rounded down.
  trimmed_peak_to_valley_nm: F64,
}

// The smallest rectangle that holds an island. Columns and rows count from 0.
pub data Bounds { first_column: Int, last_column: Int, first_row: Int, last_row: Int }

pub data Island { pixel_count: Size, bounds: Bounds, figures: Figures }

pub data Listing {
  // In label order, so island 1 comes first.
  islands: List<Island>,
  // The whole map's measured pixels.
  pixel_count: Int,
  // The RMS of all their heights, and the largest of the islands' peak-to-valleys, of each kind.
  // There are none if there's no island.
  figures: Figures?,
}

// Lists a map's islands, and gives the figures of each one and of the whole map.
export fn list_islands(map: HeightMap) -> Listing {
  // Each map that the library makes meets this.
  require every pixel in map.pixels {
    pixel.mark is not :measured or 1 <= pixel.island <= map.island_count
  }

  claim terminates
  claim never panics

  // Each island has the count, the bounds and the peak-to-valley of just its own pixels.
  claim result.islands.size == map.island_count
  claim every i, island in result.islands {
    heights = heights_of(map.pixels, i + 1)
    island.pixel_count == heights.size
      and if heights.size > 0 {
        island.bounds.are_tight(map, i + 1, map.pixels.size)
          and is_range_of(island.figures.peak_to_valley_nm, heights)
      }
  }

  // The whole map has figures just if it has a measured pixel, and no peak-to-valley spans a gap.
  claim result.pixel_count == map.pixels.count(pixel => pixel.mark is :measured)
  claim (result.figures is none) == (result.pixel_count == 0)
  claim if result.figures is some(whole) { whole.are_the_largest_of(result.islands) }

  var tallies = List.filled(map.island_count, Tally {}), pixel_count = 0, squares = 0.0
  for at, pixel in map.pixels {
    invariant pixel_count == map.pixels[..at].count(seen => seen.mark is :measured)
    invariant every i, tally in tallies {
      identical(tally.heights, heights_of(map.pixels[..at], i + 1))
    }

    invariant every i, tally in tallies {
      if tally.heights.size > 0 {
        tally.bounds.are_tight(map, i + 1, at)
      } else {
        every seen in 0..at { not is_on(map.pixels[seen], i + 1) }
      }
    }

    if pixel.mark is not :measured { continue }
    tallies[pixel.island - 1].add(at % map.width, at / map.width, pixel.height_nm)
    pixel_count += 1
    squares += pixel.height_nm * pixel.height_nm
  }

  islands = tallies.map(tally => {
    Island {
      pixel_count: tally.heights.size,
      bounds: tally.bounds,
      figures: Figures(tally.heights),
    }
  })

  if pixel_count == 0 { return Listing { islands, pixel_count, figures: none } }
  Listing { islands, pixel_count, figures: overall(islands, (squares / F64(pixel_count)).sqrt()) }
}

// Heights can't be compared between islands, so no peak-to-valley spans two.
fn overall(islands: [Island], rms_nm: F64) -> Figures? {
  Figures {
    rms_nm,
    peak_to_valley_nm: try islands.map(island => island.figures.peak_to_valley_nm).max(),
    trimmed_peak_to_valley_nm: try islands
      .map(island => island.figures.trimmed_peak_to_valley_nm)
      .max(),
  }
}

// The pixels of one island that have been seen so far.
type Tally {
  bounds: Bounds = Bounds { first_column: 0, last_column: 0, first_row: 0, last_row: 0 },
  heights: List<F64> = [],
}

// Pixels have to be added row by row.
fn Tally.add(edit self, x: Int, y: Int, height: F64) {
  @bounds = if @heights.is_empty() {
    Bounds { first_column: x, last_column: x, first_row: y, last_row: y }
  } else {
    Bounds {
      first_column: min(@bounds.first_column, x),
      last_column: max(@bounds.last_column, x),
      first_row: @bounds.first_row,
      last_row: y,
    }
  }

  @heights.push(height)
}

fn Figures.new(take heights: List<F64>) -> Figures {
  claim (old heights).is_empty() or is_range_of(result.peak_to_valley_nm, old heights)

  // An island can only be empty if the caller has changed the map's marks.
  (some(lowest), some(highest)) = (heights.min(), heights.max())
    else return Figures { rms_nm: 0.0, peak_to_valley_nm: 0.0, trimmed_peak_to_valley_nm: 0.0 }

  Figures {
    rms_nm: (heights.sum(height => height * height) / F64(heights.size)).sqrt(),
    peak_to_valley_nm: highest - lowest,
    trimmed_peak_to_valley_nm: trimmed_peak_to_valley(edit heights),
  }
}

// This rearranges the heights, which is much quicker than sorting them.
fn trimmed_peak_to_valley(edit heights: [F64]) -> F64 {
  require heights.size > 0

  trimmed = heights.size / 200
  sorted.select_nth(edit heights, trimmed, (a, b) => a < b)
  lowest = heights[trimmed]
  sorted.select_nth(edit heights, trimmed, (a, b) => a > b)
  heights[trimmed] - lowest
}

pub spec fn is_on(pixel: Pixel, label: Int) -> Bool {
  pixel.mark is :measured and pixel.island == label
}

pub spec fn heights_of(pixels: [Pixel], label: Int) -> [F64] {
  pixels.filter(pixel => is_on(pixel, label)).map(pixel => pixel.height_nm)
}

// Whether these bounds hold each of an island's pixels before `end`, and one touches each side.
pub spec fn Bounds.are_tight(self, map: HeightMap, label: Int, end: Int) -> Bool {
  require 0 <= end <= map.pixels.size

  (every at in 0..end {
    if is_on(map.pixels[at], label) {
      @first_column <= at % map.width <= @last_column and @first_row <= at / map.width <= @last_row
    }
  })
    and (any at in 0..end {
      is_on(map.pixels[at], label) and at % map.width == @first_column
    })
    and (any at in 0..end {
      is_on(map.pixels[at], label) and at % map.width == @last_column
    })
    and (any at in 0..end {
      is_on(map.pixels[at], label) and at / map.width == @first_row
    })
    and any at in 0..end { is_on(map.pixels[at], label) and at / map.width == @last_row }
}

// Whether this is the highest height less the lowest, given that all are numbers.
pub spec fn is_range_of(range: F64, heights: [F64]) -> Bool {
  heights.any(height => height.is_nan()) or any highest in heights {
    any lowest in heights {
      identical(range, highest - lowest) and every height in heights { lowest <= height <= highest }
    }
  }
}

pub spec fn Figures.are_the_largest_of(self, islands: [Island]) -> Bool {
  (any island in islands {
    identical(island.figures.peak_to_valley_nm, @peak_to_valley_nm)
  })
    and (any island in islands {
      identical(island.figures.trimmed_peak_to_valley_nm, @trimmed_peak_to_valley_nm)
    })
    and every island in islands {
      not (island.figures.peak_to_valley_nm > @peak_to_valley_nm
        or island.figures.trimmed_peak_to_valley_nm > @trimmed_peak_to_valley_nm)
    }
}
