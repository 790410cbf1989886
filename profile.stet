// A cross-section of a map.

import ./height_map { HeightMap, Pixel }
import ./line { Line, Place }
import ./reading { Mark }

pub data Point {
  column: Int,
  row: Int,
  // The straight distance from the line's start to this pixel, in pixels.
  distance: F64,
  mark: Mark,
  // Above the zero. There's none unless the pixel is measured, and on the zero's island.
  height_nm: F64?,
}

pub data Profile {
  // In order from the line's start to its end.
  points: List<Point>,
  // The highest of their heights less the lowest. There's none if no point has a height.
  peak_to_valley_nm: F64?,
}

pub fn along(map: HeightMap, line: Line, zero: Pixel) -> Profile {
  require line.grid.width == map.width, line.grid.height == map.height

  points = List.filled_by(line.steps() + 1, step => {
    place = line.place(step)
    pixel = map.pixel_at(place)
    Point {
      column: place.column,
      row: place.row,
      distance: place.distance_from(line.start),
      mark: pixel.mark,
      height_nm: pixel.difference_nm(zero),
    }
  })

  Profile { points, peak_to_valley_nm: peak_to_valley(points) }
}

fn peak_to_valley(points: [Point]) -> F64? {
  heights = points.filter_map(point => point.height_nm)
  (try heights.max()) - (try heights.min())
}
