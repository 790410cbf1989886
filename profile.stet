// A cross-section of a map.

import ./figures { is_range_of }
import ./height_map { HeightMap, Pixel }
import ./line { Line, Place, is_nearest }
import ./reading { Mark }

pub data Point {
  column: Int,
  row: Int,
  // The straight distance from the line's start to this pixel, in pixels.
  distance: F64,
  mark: Mark,
  // Above the zero. There's none unless the pixel is measured, and on the zero's island.
  height_nm: F64?,
}

pub data Profile {
  // In order from the line's start to its end.
  points: List<Point>,
  // The highest of their heights less the lowest. There's none if no point has a height.
  peak_to_valley_nm: F64?,
}

pub fn along(map: HeightMap, line: Line, zero: Pixel) -> Profile {
  require line.grid.width == map.width, line.grid.height == map.height

  points = List.filled_by(line.steps() + 1, step => {
    place = line.place(step)
    pixel = map.pixel_at(place)
    Point {
      column: place.column,
      row: place.row,
      distance: place.distance_from(line.start),
      mark: pixel.mark,
      height_nm: pixel.difference_nm(zero),
    }
  })

  Profile { points, peak_to_valley_nm: peak_to_valley(points) }
}

fn peak_to_valley(points: [Point]) -> F64? {
  claim is_peak_to_valley_of(result, points)

  heights = points.filter_map(point => point.height_nm)
  (try heights.max()) - (try heights.min())
}

pub spec fn Profile.follows(self, start: Place, end: Place) -> Bool {
  n = max((end.column - start.column).abs(), (end.row - start.row).abs())
  @points.size == n + 1 and every i, point in @points {
    is_nearest(point.column, start.column, end.column, i, n)
      and is_nearest(point.row, start.row, end.row, i, n)
  }
}

pub spec fn Point.is_read_from(self, map: HeightMap, zero: Place) -> Bool {
  if not (map.has(@column, @row) and map.has(zero.column, zero.row)) { return false }

  pixel = map.pixels[@row * map.width + @column]
  base = map.pixels[zero.row * map.width + zero.column]
  @mark == pixel.mark
    and if pixel.mark is :measured and pixel.island == base.island {
      @height_nm is some(nm) and identical(nm, pixel.height_nm - base.height_nm)
    } else {
      @height_nm is none
    }
}

pub spec fn is_peak_to_valley_of(range: F64?, points: [Point]) -> Bool {
  heights = points.filter_map(point => point.height_nm)
  if range is some(nm) { is_range_of(nm, heights) } else { heights.size == 0 }
}
