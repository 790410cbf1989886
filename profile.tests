import random
import ./bench { Bench, mirror, twelve_bit_camera }
import ./fringes { explain, remove_shapes, take_profile }
import ./mirrors { broken_mirror, oval_bowl }
import ./shapes { Circle, Shapes }

fn at(column: Int, row: Int) -> Place { Place { column, row } }

fn is_near(found: F64?, expected: F64?) -> Bool {
  nm = expected else return found is none
  found is some(value) and value.is_near(nm, 0.001)
}

fn are_near(found: [F64?], expected: [F64?]) -> Bool {
  if found.size != expected.size { return false }
  not List.filled_by(found.size, i => is_near(found[i], expected[i])).has(false)
}

fn Profile.places(self) -> List<Place> { @points.map(point => at(point.column, point.row)) }

fn Profile.marks(self) -> List<Mark> { @points.map(point => point.mark) }

fn Profile.heights(self) -> List<F64?> { @points.map(point => point.height_nm) }

fn Profile.has_distances(self, expected: [F64?]) -> Bool {
  are_near(@points.map(point => some(point.distance)), expected)
}

fn Profile.has_heights(self, expected: [F64?], peak_to_valley_nm: F64?) -> Bool {
  are_near(@heights(), expected) and is_near(@peak_to_valley_nm, peak_to_valley_nm)
}

fn bowl_with_a_hole(mark: Mark) -> HeightMap {
  var bench = oval_bowl()
  if mark is :masked { bench.mask[12] = 0 } else { bench.expose(2, 2, 0.0, amplitude: 0.0) }
  bench.measure_exact_nm()
}

test "heights are from the zero, and the map's tilt stays removed" {
  map = mirror(each("0 6 12 6 0", "0 16 32 36 40"))
  from_top = take_profile(map, at(0, 0), at(4, 0), zero: at(2, 0))
  expect from_top.has_distances([0.0, 1.0, 2.0, 3.0, 4.0])
  expect from_top.marks().all(mark => mark is :measured)
  expect from_top.has_heights([-12.0, -6.0, 0.0, -6.0, -12.0], 12.0)

  from_edge = take_profile(map, at(0, 0), at(4, 0), zero: at(0, 0))
  expect from_edge.has_heights([0.0, 6.0, 12.0, 6.0, 0.0], 12.0)
}

test "a slanted line has each pixel's own distance and height" {
  (map, zero) = (oval_bowl().measure_exact_nm(), at(2, 2))
  forward = take_profile(map, at(0, 0), at(4, 2), zero)
  expect forward.places() == [at(0, 0), at(1, 1), at(2, 1), at(3, 2), at(4, 2)]
  expect forward.has_distances([0.0, 1.414, 2.236, 3.606, 4.472])
  expect forward.has_heights([160.0, 40.0, 17.0, 23.0, 92.0], 143.0)

  back = take_profile(map, at(4, 2), at(0, 0), zero)
  expect back.places() == forward.places().reversed()
  expect back.has_distances([0.0, 1.0, 2.236, 3.162, 4.472])
  expect back.has_heights([92.0, 23.0, 17.0, 40.0, 160.0], 143.0)

  steep = take_profile(map, at(1, 4), at(2, 0), zero)
  expect steep.places() == [at(1, 4), at(1, 3), at(2, 2), at(2, 1), at(2, 0)]
  expect steep.has_heights([91.0, 40.0, 0.0, 17.0, 68.0], 91.0)
}

test "a point that isn't measured has its mark and its distance, and no height" {
  mark = each(Mark.masked, Mark.low_contrast)
  across = take_profile(bowl_with_a_hole(mark), at(0, 2), at(4, 2), zero: at(1, 2))
  expect across.has_heights([69.0, 0.0, none, 0.0, 69.0], 69.0)
  expect across.points[2] == Point { column: 2, row: 2, distance: 2.0, mark, height_nm: none }
}

test "one point has a peak-to-valley of 0, or none if it has no height" {
  (map, zero) = (bowl_with_a_hole(:masked), at(1, 2))
  edge = take_profile(map, at(0, 2), at(0, 2), zero)
  expect edge.has_distances([0.0]) and edge.has_heights([69.0], 0.0)
  expect take_profile(map, at(2, 2), at(2, 2), zero).has_heights([none], none)
}

test "a fit's map has no heights where it's left out, and no zero there" {
  circle = Circle { center_x: 2.0, center_y: 2.0, radius: 2.0 }
  map = remove_shapes(oval_bowl().measure_exact_nm(), [1], circle, Shapes { focus: true }).map
  across = take_profile(map, at(0, 1), at(4, 1), zero: at(2, 2))
  expect across.has_heights([none, 0.0, -3.0, 0.0, none], 3.0)
  expect across.marks() == [:left_out, :measured, :measured, :measured, :left_out]
  expect take_profile(map, at(0, 1), at(4, 1), zero: at(0, 0)) fails :bad_pixel
}

test "a point on another island than the zero's is measured, but has no height" {
  map = mirror("0 6 0 # 59 50 59")
  left = take_profile(map, at(0, 0), at(6, 0), zero: at(0, 0))
  expect left.has_heights([0.0, 6.0, 0.0, none, none, none, none], 6.0)
  expect left.marks() == map.pixels.map(pixel => pixel.mark)

  right = take_profile(map, at(0, 0), at(6, 0), zero: at(5, 0))
  expect right.has_heights([none, none, none, none, 9.0, 0.0, 9.0], 9.0)
  expect take_profile(map, at(4, 0), at(6, 0), zero: at(0, 0)).has_heights([none, none, none], none)
}

test "a line has heights beyond a gap that its island goes around, until a fit cuts that" {
  given = mirror("0 0 # 40 40 / 0 0 # 40 40 / 0 0 # 40 40 / 0 0 20 40 40")
  whole = take_profile(given, at(0, 0), at(4, 0), zero: at(0, 0))
  expect whole.heights().map(nm => nm is not none) == [true, true, false, true, true]

  cut = remove_shapes(given, [1], Circle { center_x: 2.0, center_y: 0.0, radius: 2.5 }, Shapes {})
  expect take_profile(cut.map, at(0, 0), at(4, 0), zero: at(0, 0))
    .has_heights([0.0, 0.0, none, none, none], 0.0)
}

// With the default settings, a cycle is 316.4 nm.
fn flat_with_a_low_edge(fall_nm: F64) -> HeightMap {
  Bench(100, 20, (x, _) => if x == 99.0 { -fall_nm / 316.4 } else { 0.0 }, twelve_bit_camera)
    .measure()
}

// The frames can't show a whole cycle.
test "a fall of over half a cycle in one pixel can read as a rise, or as a smaller fall" {
  (fall_nm, seen_nm) = each((100.0, -100.0), (220.0, 96.0), (360.0, -44.0))
  map = flat_with_a_low_edge(fall_nm)
  expect map.pixels.all(pixel => pixel.mark is :measured)
  edge = take_profile(map, at(98, 10), at(99, 10), zero: at(98, 10))
  expect edge.points[1].height_nm is some(nm) and nm.is_near(seen_nm, 0.5)
}

test "a fall of nearly half a cycle in one pixel is too steep" {
  for i, pixel in flat_with_a_low_edge(130.0).pixels {
    expect pixel.mark == if i % 100 >= 98 { :too_steep } else { :measured }
  }
}

test "a start, an end or a zero outside the map is refused" {
  (map, good) = (mirror("0 0 0 / 0 0 0"), at(2, 1))
  far = each(-1, Int.min_value(), Int.max_value())
  for bad in [at(3, 0), at(0, 2), at(far, 1), at(1, far)] {
    expect take_profile(map, bad, good, good) fails :bad_pixel
    expect take_profile(map, good, bad, good) fails :bad_pixel
    expect take_profile(map, good, good, bad) fails :bad_pixel
  }

  expect explain(:bad_pixel)
    == "the start, the end or the zero is outside the map, or the zero isn't measured"
}

test "a profile of a broken mirror has the map's own heights, from either end" (seed: u32) {
  var rng = random.new(seed)
  map = broken_mirror(edit rng, max_side: 20)
  (width, height) = (map.width, map.height)
  places = List.filled_by(3, _ => at(rng.below(width), rng.below(height)))
  (start, end, zero) = (places[0], places[1], places[2])

  base = map.pixels[zero.row * width + zero.column]
  if base.mark is not :measured {
    expect take_profile(map, start, end, zero) fails :bad_pixel
    return
  }

  forward = take_profile(map, start, end, zero)
  var heights = List<F64>()
  for point in forward.points {
    pixel = map.pixels[point.row * width + point.column]
    (across, down) = (F64(point.column - start.column), F64(point.row - start.row))
    expect point.mark == pixel.mark and point.distance.is_near(across.hypot(down), 1e-9)
    if pixel.island == base.island {
      expect point.height_nm == pixel.height_nm - base.height_nm
      heights.push(pixel.height_nm)
    } else {
      expect point.height_nm is none
    }
  }

  heights.sort()
  expect is_near(forward.peak_to_valley_nm, heights.last().map(highest => highest - heights[0]))
  back = take_profile(map, end, start, zero)
  expect back.places() == forward.places().reversed()
  expect back.heights() == forward.heights().reversed()
}
