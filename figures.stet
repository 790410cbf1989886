// Lists a map's islands, with the figures that say how good each one is.

import sorted
import ./height_map { HeightMap }

pub data Figures {
  // The root mean square of the heights.
  rms_nm: F64,
  // The highest height less the lowest.
  peak_to_valley_nm: F64,
  // The same without the n highest and the n lowest, where n is the pixels / 200, rounded down.
  trimmed_peak_to_valley_nm: F64,
}

// The smallest rectangle that holds an island. Columns and rows count from 0.
pub data Bounds { first_column: Int, last_column: Int, first_row: Int, last_row: Int }

pub data Island { pixel_count: Size, bounds: Bounds, figures: Figures }

pub data Listing {
  // In label order, so island 1 comes first.
  islands: List<Island>,
  // The whole map's measured pixels.
  pixel_count: Int,
  // The RMS of all their heights, and the largest of the islands' peak-to-valleys, of each kind.
  // There are none if there's no island.
  figures: Figures?,
}

// Lists a map's islands, and gives the figures of each one and of the whole map.
export fn list_islands(map: HeightMap) -> Listing {
  // Each map that the library makes meets this.
  require every pixel in map.pixels {
    pixel.mark is not :measured or 1 <= pixel.island <= map.island_count
  }

  var tallies = List.filled(map.island_count, Tally {}), pixel_count = 0, squares = 0.0
  for at, pixel in map.pixels {
    if pixel.mark is not :measured { continue }
    tallies[pixel.island - 1].add(at % map.width, at / map.width, pixel.height_nm)
    pixel_count += 1
    squares += pixel.height_nm * pixel.height_nm
  }

  var islands = List<Island>()
  islands.reserve(tallies.size)
  for Tally { bounds, heights } in take tallies {
    islands.push(Island { pixel_count: heights.size, bounds, figures: Figures(heights) })
  }

  if pixel_count == 0 { return Listing { islands, pixel_count, figures: none } }

  // Heights can't be compared between islands, so no peak-to-valley spans two.
  var largest = 0.0, largest_trimmed = 0.0
  for island in islands {
    largest = max(largest, island.figures.peak_to_valley_nm)
    largest_trimmed = max(largest_trimmed, island.figures.trimmed_peak_to_valley_nm)
  }

  figures = Figures {
    rms_nm: (squares / F64(pixel_count)).sqrt(),
    peak_to_valley_nm: largest,
    trimmed_peak_to_valley_nm: largest_trimmed,
  }

  Listing { islands, pixel_count, figures }
}

// The pixels of one island that have been seen so far.
type Tally {
  bounds: Bounds = Bounds { first_column: 0, last_column: 0, first_row: 0, last_row: 0 },
  heights: List<F64> = [],
}

// Pixels have to be added row by row.
fn Tally.add(edit self, x: Int, y: Int, height: F64) {
  @bounds = if @heights.is_empty() {
    Bounds { first_column: x, last_column: x, first_row: y, last_row: y }
  } else {
    Bounds {
      first_column: min(@bounds.first_column, x),
      last_column: max(@bounds.last_column, x),
      first_row: @bounds.first_row,
      last_row: y,
    }
  }

  @heights.push(height)
}

fn Figures.new(take heights: List<F64>) -> Figures {
  // An island can only be empty if the caller has changed the map's marks.
  (some(lowest), some(highest)) = (heights.min(), heights.max())
    else return Figures { rms_nm: 0.0, peak_to_valley_nm: 0.0, trimmed_peak_to_valley_nm: 0.0 }

  Figures {
    rms_nm: (heights.sum(height => height * height) / F64(heights.size)).sqrt(),
    peak_to_valley_nm: highest - lowest,
    trimmed_peak_to_valley_nm: trimmed_peak_to_valley(edit heights),
  }
}

// This rearranges the heights, which is much quicker than sorting them.
fn trimmed_peak_to_valley(edit heights: [F64]) -> F64 {
  require heights.size > 0

  trimmed = heights.size / 200
  sorted.select_nth(edit heights, trimmed, (a, b) => a < b)
  lowest = heights[trimmed]
  sorted.select_nth(edit heights, trimmed, (a, b) => a > b)
  heights[trimmed] - lowest
}
