// Fits shapes to part of a map, and makes a new map of what's left.

part claims/removal, proofs/removal

import ./grid { Grid }
import ./height_map { HeightMap, Pixel }
import ./islands { Islands }
import ./least_squares { Sample }
import ./reading { Mark }
import ./shapes { Amounts, Circle, Shapes, Term }

pub data Fit {
  amounts: Amounts,
  // What's left. Its tilt is the one that was fitted along with the shapes.
  map: HeightMap,
}

// Returns none if no pixel is used, or the used ones can't tell the terms apart.
pub fn remove(map: HeightMap, labels: [Int], circle: Circle, chosen: Shapes) -> Fit? {
  require every label in labels { 1 <= label <= map.island_count }
  claim if result is some(fit) {
    fit.amounts.are_just_for(chosen)
      and is_cut_from(fit.map, map, labels, circle)
      and fit.accounts_for(map, circle)
      and fit.map.has_true_islands()
      and fit.map.has_ordered_labels()
      and any at in 0..map.pixels.size { is_used(map, labels, circle, at) }
  }

  grid = Grid { width: map.width, height: map.height }
  marks = mark_unused(map, labels, circle)

  // The islands are found afresh, since the circle can cut one in two.
  found = islands.find(grid, marks)

  // Tilt is always fitted, so putting the old one back first would only add it to the answer.
  // Adding it afterward rounds less.
  fitted = try least_squares.fit(grid, found, chosen.fitted_terms(), at => {
    (x, y) = map.coordinates_of(at)
    Sample { terms: circle.terms_at(x, y), height: map.pixels[at].height_nm }
  })

  removed = Removed {
    circle,
    amounts: Amounts(chosen, fitted),
    tilt_x_nm: map.tilt_x_nm + Term.tilt_x.pick(fitted) / circle.radius,
    tilt_y_nm: map.tilt_y_nm + Term.tilt_y.pick(fitted) / circle.radius,
  }

  left = what_is_left(map, marks, found, removed)
  prove left.marks() == marks
  Fit { amounts: removed.amounts, map: left }
}

// Returns the map's marks, with `left_out` for each measured pixel that isn't to be used.
fn mark_unused(map: HeightMap, labels: [Int], circle: Circle) -> List<Mark> {
  require every label in labels { 1 <= label <= map.island_count }
  claim result.size == map.pixels.size
  claim every at, mark in result {
    before = map.pixels[at].mark
    mark
      == if before is :measured and not is_used(map, labels, circle, at) {
        :left_out
      } else {
        before
      }
  }

  var is_listed = List.filled(map.island_count + 1, false)
  for i, label in labels {
    invariant every other, is_seen in is_listed { is_seen == labels[..i].has(other) }

    is_listed[label] = true
  }

  List.filled_by(map.pixels.size, at => {
    (pixel, (x, y)) = (map.pixels[at], map.coordinates_of(at))
    is_wanted = is_listed.get(pixel.island) == true and circle.holds(x, y)
    if pixel.mark is :measured and not is_wanted { :left_out } else { pixel.mark }
  })
}

// All that a fit takes from the mirror, as it's reported.
data Removed { circle: Circle, amounts: Amounts, tilt_x_nm: F64, tilt_y_nm: F64 }

// Returns a pixel's height with the map's tilt put back, and all of this taken out.
fn Removed.leaves(self, map: HeightMap, at: Size) -> F64 {
  require at < map.pixels.size

  (x, y) = map.coordinates_of(at)
  map.pixels[at].height_nm
    + (map.tilt_x_nm - @tilt_x_nm) * (x - @circle.center_x)
    + (map.tilt_y_nm - @tilt_y_nm) * (y - @circle.center_y)
    - @amounts.height(@circle.terms_at(x, y))
}

fn what_is_left(map: HeightMap, marks: [Mark], found: Islands, removed: Removed) -> HeightMap {
  require marks.size == map.pixels.size, found.labels.size == marks.size
  claim result.width == map.width and result.height == map.height
  claim result.island_count == found.count() and result.has_ordered_labels()
  claim every at, pixel in result.pixels { pixel.island == found.labels[at] }
  claim every at, pixel in result.pixels {
    if found.labels[at] == 0 {
      pixel.mark == marks[at] and pixel.is_blank()
    } else {
      identical(pixel, Pixel { ..map.pixels[at], island: pixel.island, height_nm: pixel.height_nm })
    }
  }

  claim Fit { amounts: removed.amounts, map: result }.accounts_for(map, removed.circle)

  means = island_means(found, at => removed.leaves(map, at))
  pixels = List.filled_by(marks.size, at => {
    island = found.labels[at]
    if island == 0 { return Pixel { mark: marks[at] } }
    Pixel { ..map.pixels[at], island, height_nm: removed.leaves(map, at) - means[island - 1] }
  })

  proof height_map.firsts_show_the_order(pixels, found)

  left = HeightMap {
    width: map.width,
    height: map.height,
    pixels,
    island_count: found.count(),
    tilt_x_nm: removed.tilt_x_nm,
    tilt_y_nm: removed.tilt_y_nm,
  }

  proof all_is_reported(map, removed.circle, Fit { amounts: removed.amounts, map: left }, means)
  left
}

// Returns each island's mean height. The sums start from each island's first pixel, so that a high
// island rounds no worse for it. Using `means_of` or `centers_of` would change that rounding.
fn island_means(found: Islands, height_at: fn(Size) -> F64) -> List<F64> {
  claim result.size == found.count()

  bases = found.firsts.map(first => height_at(first))
  var sums = List.filled(found.count(), 0.0), sizes = List.filled(found.count(), 0.0)
  for at, label in found.labels {
    if label == 0 { continue }
    sums[label - 1] += height_at(at) - bases[label - 1]
    sizes[label - 1] += 1.0
  }

  List.filled_by(found.count(), i => bases[i] + sums[i] / sizes[i])
}
