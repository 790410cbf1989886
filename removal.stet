// Fits shapes to part of a map, and makes a new map of what's left.

import ./grid { Grid }
import ./height_map { HeightMap, Pixel }
import ./islands { Islands }
import ./least_squares { Sample }
import ./reading { Mark }
import ./shapes { Amounts, Circle, Shapes }

pub data Fit {
  amounts: Amounts,
  // What's left. Its tilt is the one that was fitted along with the shapes.
  map: HeightMap,
}

// Returns none if no pixel is used, or the used ones can't tell the terms apart.
pub fn remove(map: HeightMap, labels: [Int], circle: Circle, chosen: Shapes) -> Fit? {
  grid = Grid { width: map.width, height: map.height }
  marks = mark_unused(map, labels, circle)

  // The islands are found afresh, since the circle can cut one in two.
  found = islands.find(grid, marks)

  // Tilt is always fitted, so putting the old one back first would only add it to the answer.
  // Adding it afterward rounds less.
  fitted = try least_squares.fit(grid, found, chosen.fitted_terms(), at => {
    (x, y) = map.place_of(at)
    Sample { terms: circle.terms_at(x, y), height: map.pixels[at].height_nm }
  })

  removed = Removed {
    circle,
    amounts: Amounts(chosen, fitted),
    tilt_x_nm: map.tilt_x_nm + fitted[0] / circle.radius,
    tilt_y_nm: map.tilt_y_nm + fitted[1] / circle.radius,
  }

  Fit { amounts: removed.amounts, map: what_is_left(map, marks, found, removed) }
}

// Returns the map's marks, with `left_out` for each measured pixel that isn't to be used.
fn mark_unused(map: HeightMap, labels: [Int], circle: Circle) -> List<Mark> {
  var is_listed = List.filled(map.island_count + 1, false)
  for label in labels { is_listed[label] = true }

  List.filled_by(map.pixels.size, at => {
    (pixel, (x, y)) = (map.pixels[at], map.place_of(at))
    is_used = is_listed.get(pixel.island) == true and circle.holds(x, y)
    if pixel.mark is :measured and not is_used { :left_out } else { pixel.mark }
  })
}

// All that a fit takes from the mirror, as it's reported.
data Removed { circle: Circle, amounts: Amounts, tilt_x_nm: F64, tilt_y_nm: F64 }

// Returns a pixel's height with the map's tilt put back, and all of this taken out.
fn Removed.leaves(self, map: HeightMap, at: Size) -> F64 {
  require at < map.pixels.size

  (x, y) = map.place_of(at)
  map.pixels[at].height_nm
    + (map.tilt_x_nm - @tilt_x_nm) * (x - @circle.center_x)
    + (map.tilt_y_nm - @tilt_y_nm) * (y - @circle.center_y)
    - @amounts.height(@circle.terms_at(x, y))
}

fn what_is_left(map: HeightMap, marks: [Mark], found: Islands, removed: Removed) -> HeightMap {
  require marks.size == map.pixels.size, found.labels.size == marks.size

  means = island_means(found, at => removed.leaves(map, at))
  pixels = List.filled_by(marks.size, at => {
    island = found.labels[at]
    if island == 0 { return Pixel { mark: marks[at] } }
    Pixel { ..map.pixels[at], island, height_nm: removed.leaves(map, at) - means[island - 1] }
  })

  HeightMap {
    width: map.width,
    height: map.height,
    pixels,
    island_count: found.count(),
    tilt_x_nm: removed.tilt_x_nm,
    tilt_y_nm: removed.tilt_y_nm,
  }
}

// The sums start from each island's first pixel, so that a high island rounds no worse for it.
fn island_means(found: Islands, height_at: fn(Size) -> F64) -> List<F64> {
  bases = found.firsts.map(first => height_at(first))
  var sums = List.filled(found.count(), 0.0), sizes = List.filled(found.count(), 0.0)
  for at, label in found.labels {
    if label == 0 { continue }
    sums[label - 1] += height_at(at) - bases[label - 1]
    sizes[label - 1] += 1.0
  }

  List.filled_by(found.count(), i => bases[i] + sums[i] / sizes[i])
}
