import random
import ./bench { Bench, mirror }
import ./mirrors { broken_mirror }

fn Figures.are_near(self, rms: F64, peak_to_valley: F64, trimmed: F64) -> Bool {
  @rms_nm.is_near(rms, 0.001)
    and @peak_to_valley_nm.is_near(peak_to_valley, 0.001)
    and @trimmed_peak_to_valley_nm.is_near(trimmed, 0.001)
}

test "each island has its own figures, and no peak-to-valley spans two" {
  listing = list_islands(mirror("0 6 0 # 59 50 59"))
  [left, right] = listing.islands else panic("there are two islands")
  expect left.pixel_count == 3 and left.figures.are_near(2.828, 6.0, 6.0)
  expect left.bounds == Bounds { first_column: 0, last_column: 2, first_row: 0, last_row: 0 }
  expect right.pixel_count == 3 and right.figures.are_near(4.243, 9.0, 9.0)
  expect right.bounds == Bounds { first_column: 4, last_column: 6, first_row: 0, last_row: 0 }
  expect listing.pixel_count == 6
  expect listing.figures is some(whole) and whole.are_near(3.606, 9.0, 9.0)
}

test "a map with no island has no figures" {
  expect list_islands(mirror("# .")) == Listing { islands: [], pixel_count: 0, figures: none }
}

test "one height in 200 is trimmed from each end, rounded down" {
  (width, rms, trimmed) = each((400, 7.053, 0.0), (399, 7.062, 100.0))
  sign = each(1.0, -1.0)
  bench =
    Bench.of_exact_nm(width, 1, (x, _) => if 0.0 < x < F64(width - 1) { 0.0 } else { sign * 100.0 })
  listing = list_islands(bench.measure_exact_nm())
  expect listing.islands[0].figures.are_near(rms, 100.0, trimmed)
  expect listing.figures is some(whole) and whole.are_near(rms, 100.0, trimmed)
}

test "the two largest peak-to-valleys may be on different islands" {
  map = mirror("0 6 0 # {"0 ".repeat(100)}100{" 0".repeat(100)}")
  expect list_islands(map).figures is some(whole) and whole.are_near(6.992, 100.0, 6.0)
}

test "an island that the caller has masked by hand is listed with no pixels" {
  var map = mirror("0 # 0 6 0")
  map.pixels[0] = Pixel { mark: :masked }
  listing = list_islands(map)
  expect listing.islands.map(island => island.pixel_count) == [0, 3]
  expect listing.figures is some(whole) and whole.are_near(2.828, 6.0, 6.0)
}

test "a listing matches a slow one that sorts each island" (seed: u32) {
  var rng = random.new(seed)
  map = broken_mirror(edit rng, max_side: 40)
  (width, height) = (map.width, map.height)

  listing = list_islands(map)
  expect listing.islands.size == map.island_count
  for i, island in listing.islands {
    members = List.filled_by(width * height, at => at).filter(at => map.pixels[at].island == i + 1)
    (columns, rows) = (members.map(at => at % width).sorted(), members.map(at => at / width))
    heights = members.map(at => map.pixels[at].height_nm).sorted()
    (last, n) = (members.size - 1, members.size / 200)
    expect island.pixel_count == members.size
    expect (island.bounds.first_column, island.bounds.last_column) == (columns[0], columns[last])
    expect (island.bounds.first_row, island.bounds.last_row) == (rows[0], rows[last])
    expect island.figures.are_near(
      rms_of(heights),
      heights[last] - heights[0],
      heights[last - n] - heights[n],
    )
  }

  all = map.pixels.filter(pixel => pixel.mark is :measured).map(pixel => pixel.height_nm)
  expect listing.pixel_count == all.size and (listing.figures is none) == all.is_empty()
  whole = listing.figures else return
  each_one = listing.islands.map(island => island.figures)
  expect whole.rms_nm.is_near(rms_of(all), 1e-9)
  expect whole.peak_to_valley_nm == each_one.map(one => one.peak_to_valley_nm).max()
  expect whole.trimmed_peak_to_valley_nm == each_one.map(one => one.trimmed_peak_to_valley_nm).max()
}

fn rms_of(heights: [F64]) -> F64 { (heights.sum(nm => nm * nm) / F64(heights.size)).sqrt() }
