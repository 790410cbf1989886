import random
import ./bench { Bench, mirror, sketch }
import ./figures { list_islands }
import ./fringes { remove_shapes }
import ./mirrors { oval_bowl }
import ./picture

fn circle_at(center_x: F64, center_y: F64, radius: F64) -> Circle {
  Circle { center_x, center_y, radius }
}

// Whether just the expected amounts are given, in the order of README.md's table of shapes.
fn Fit.has_amounts(self, expected: [F64?; 6], tolerance: F64 = 0.001) -> Bool {
  @listed_amounts().map(amount => amount is none) == expected.map(amount => amount is none)
    and List
      .filled_by(6, k => (@listed_amounts()[k] else 0.0) - (expected[k] else 0.0))
      .all(miss => miss.abs() <= tolerance)
}

fn Fit.listed_amounts(self) -> [F64?; 6] {
  a = @amounts
  [a.focus_nm, a.astigmatism_0_nm, a.astigmatism_45_nm, a.coma_x_nm, a.coma_y_nm, a.spherical_nm]
}

fn HeightMap.has_tilt(self, across: F64, down: F64, tolerance: F64 = 0.001) -> Bool {
  @tilt_x_nm.is_near(across, tolerance) and @tilt_y_nm.is_near(down, tolerance)
}

fn HeightMap.is_flat(self) -> Bool {
  @pixels.all(pixel => pixel.mark is not :measured or pixel.height_nm.is_near(0.0, 0.001))
}

fn bowl_with_a_blank_corner() -> HeightMap {
  var bench = oval_bowl()
  bench.expose(4, 4, 0.0, amplitude: 0.0)
  bench.measure_exact_nm()
}

test "removing focus from an oval bowl leaves its astigmatism" {
  given = bowl_with_a_blank_corner()
  fit = remove_shapes(given, [1], circle_at(2.0, 2.0, 2.0), Shapes { focus: true })
  expect fit.has_amounts([40.0, none, none, none, none, none]) and fit.map.has_tilt(10.0, 0.0)
  expect sketch(fit.map) == "--1-- / -111- / 11111 / -111- / --1-."
  for (at, nm) in [(10, 12.0), (2, -12.0), (12, 0.0)] {
    expect fit.map.pixels[at].height_nm.is_near(nm, 0.001)
    expect fit.map.pixels[at].wrapped_phase == given.pixels[at].wrapped_phase
    expect fit.map.pixels[at].unwrapped_phase == given.pixels[at].unwrapped_phase
  }

  expect list_islands(fit.map).figures is some(left)
    and left.rms_nm.is_near(6.861, 0.001)
    and left.peak_to_valley_nm.is_near(24.0, 0.001)
  expect fit.map.to_csv().lines()[1] == "0,0,left_out,,"
  expect picture.to_ppm(fit.map).last_items(3 * 25).starts_with([64, 64, 64])
}

test "focus and astigmatism leave nothing of it, together or in turn" {
  (circle, both) = (circle_at(2.0, 2.0, 2.0), Shapes { focus: true, astigmatism: true })
  focused = remove_shapes(bowl_with_a_blank_corner(), [1], circle, Shapes { focus: true }).map
  (given, focus) = each((bowl_with_a_blank_corner(), 40.0), (focused, 0.0))
  fit = remove_shapes(given, [1], circle, both)
  expect fit.has_amounts([focus, 12.0, 0.0, none, none, none])
  expect fit.map.has_tilt(10.0, 0.0) and fit.map.is_flat()
}

const two_slopes = "0 10 20 # 0 -50 -100 / 0 10 20 # 0 -50 -100"

test "only the listed islands count toward the tilt" {
  (given, circle) = (mirror(two_slopes), circle_at(3.0, 0.0, 10.0))
  expect given.has_tilt(-20.0, 0.0)

  left = remove_shapes(given, [1], circle, Shapes {}).map
  expect left.has_tilt(10.0, 0.0) and left.is_flat() and sketch(left) == "111#--- / 111#---"
  right = remove_shapes(given, [2, 2], circle, Shapes {}).map
  expect right.has_tilt(-50.0, 0.0) and right.is_flat() and sketch(right) == "---#111 / ---#111"

  both = remove_shapes(given, [2, 1], circle, Shapes {}).map
  expect both.has_tilt(-20.0, 0.0) and both.to_csv() == given.to_csv()
}

test "a circle can cut an island, and then no height is given across the cut" {
  given = mirror("0 0 # 40 40 / 0 0 # 40 40 / 0 0 # 40 40 / 0 0 20 40 40")
  cut = remove_shapes(given, [1], circle_at(2.0, 0.0, 2.5), Shapes {}).map
  expect sketch(cut) == "11#22 / 11#22 / -1#2- / -----" and cut.island_count == 2
  expect cut.has_tilt(0.0, 0.0) and cut.is_flat()
  expect cut.pixels[0].difference_nm(cut.pixels[4]) is none
  expect given.pixels[0].difference_nm(given.pixels[4]) is not none

  wider = remove_shapes(given, [1], circle_at(2.0, 0.0, 3.0), Shapes {}).map
  expect sketch(wider) == "11#22 / 11#22 / 11#22 / --3--" and wider.island_count == 3
}

test "a pixel that's left out stays so in a later fit with a wider circle" {
  flat = Bench.of_exact_nm(5, 5, (_, _) => 0.0).measure_exact_nm()
  first = remove_shapes(flat, [1], circle_at(2.0, 2.0, 1.0), Shapes {}).map
  expect sketch(first) == "----- / --1-- / -111- / --1-- / -----"
  second = remove_shapes(first, [1], circle_at(2.0, 2.0, 10.0), Shapes {}).map
  expect sketch(second) == sketch(first)
}

test "a bad circle is refused first, then a bad label, and then what can't be fitted" {
  (given, labels) = (mirror(two_slopes), each(List<Int>(), [1], [3]))
  (bad, good) = (each(F64.nan(), F64.infinity(), (1e9).nextafter(2e9)), circle_at(3.0, 0.0, 10.0))
  for circle in [
    Circle { ..good, radius: (1.0).nextafter(0.0) },
    Circle { ..good, radius: bad },
    Circle { ..good, center_x: bad },
    Circle { ..good, center_x: -bad },
    Circle { ..good, center_y: bad },
    Circle { ..good, center_y: -bad },
  ] {
    expect remove_shapes(given, labels, circle, Shapes {}) fails :bad_setting
  }

  for circle in [circle_at(50.0, 50.0, 1.0), circle_at(3.0, 0.0, 1e9), circle_at(1e9, -1e9, 1e9)] {
    expect remove_shapes(given, [1], circle, Shapes {}) fails :cannot_fit
    for label in [0, -1, 3, Int.min_value()] {
      expect remove_shapes(given, [1, label], circle, Shapes {}) fails :bad_island
    }
  }

  expect remove_shapes(given, [], good, Shapes {}) fails :cannot_fit
}

test "one row shows no tilt down, and four corners show no focus" {
  expect remove_shapes(mirror("0 6 0"), [1], circle_at(1.0, 0.0, 1.0), Shapes {}) fails :cannot_fit
  (square, circle) = (mirror("0 0 / 0 0"), circle_at(0.5, 0.5, 1.0))
  expect remove_shapes(square, [1], circle, Shapes { focus: true }) fails :cannot_fit
  expect remove_shapes(square, [1], circle, Shapes {}) succeeds
}

// The tilt's two terms and the shapes' six, written again from README.md's table of shapes.
fn plain_terms(circle: Circle, x: F64, y: F64) -> [F64; 8] {
  (u, v) = ((x - circle.center_x) / circle.radius, (y - circle.center_y) / circle.radius)
  q = u.powi(2) + v.powi(2)
  [
    u,
    v,
    2.0 * q - 1.0,
    u.powi(2) - v.powi(2),
    2.0 * u * v,
    (3.0 * q - 2.0) * u,
    (3.0 * q - 2.0) * v,
    6.0 * q.powi(2) - 6.0 * q + 1.0,
  ]
}

fn plain_shapes(amounts: [F64?; 6], circle: Circle, x: F64, y: F64) -> F64 {
  terms = plain_terms(circle, x, y)
  List.filled_by(6, k => (amounts[k] else 0.0) * terms[k + 2]).sum()
}

const every_shape = Shapes { focus: true, astigmatism: true, coma: true, spherical: true }

test "each shape comes back from four islands, however high one of them is" {
  (circle, lift) = (circle_at(50.0, 49.0, 48.0), each(0.0, 300.0))
  amounts: [F64?; 6] = [200.0, 30.0, -20.0, 15.0, -10.0, 25.0]
  var bench = Bench.of_exact_nm(100, 100, (x, y) => {
    3.0 * x
      - 2.0 * y
      + plain_shapes(amounts, circle, x, y)
      + if x < 40.0 and y < 60.0 { lift } else { 0.0 }
  })

  bench.cover((x, y) => x == 40 or y == 60 or (x - 50).pow(2) + (y - 49).pow(2) > 48 * 48)
  given = bench.measure_exact_nm()
  expect given.island_count == 4 and given.has_tilt(5.244, -3.75)

  fit = remove_shapes(given, [1, 2, 3, 4], circle, every_shape)
  expect fit.has_amounts(amounts, 0.01) and fit.map.has_tilt(3.0, -2.0, 0.01)
  expect list_islands(fit.map).figures is some(left) and left.rms_nm < 0.01

  focused = remove_shapes(given, [1, 2, 3, 4], circle, Shapes { focus: true })
  expect focused.has_amounts([202.04, none, none, none, none, none], 0.01)
  expect list_islands(focused.map).figures is some(left) and left.rms_nm.is_near(17.18, 0.01)
}

test "a pixel on the circle is used, even if the circle's fractions are rounded" {
  // In tenths of a pixel, so that the truth can be worked out in whole numbers.
  given = Bench.of_exact_nm(20, 20, (_, _) => 0.0).measure_exact_nm()
  (cx, cy, radius) = (each(90..100), each(100, 102, 108), each(37, 40, 49, 50, 61, 65))
  circle = circle_at(F64(cx) / 10.0, F64(cy) / 10.0, F64(radius) / 10.0)
  (on, under) = (
    remove_shapes(given, [1], circle, Shapes {}).map,
    remove_shapes(given, [1], Circle { ..circle, radius: circle.radius - 1e-12 }, Shapes {}).map,
  )

  for at in 0..400 {
    square = (at % 20 * 10 - cx).pow(2) + (at / 20 * 10 - cy).pow(2)
    expect (on.pixels[at].mark is :measured) == (square <= radius * radius)
    expect (under.pixels[at].mark is :measured) == (square < radius * radius)
  }
}

// A rough mirror with holes in it, and something to ask of it.
data Trial { bench: Bench, labels: List<Int>, circle: Circle, shapes: Shapes }

fn Trial.new(seed: u32) -> Trial {
  var rng = random.new(seed)
  (width, height, covered) = (rng.between(2, 14), rng.between(2, 14), 0.5 * rng.float())
  var bench = Bench.of_exact_nm(width, height, (x, y) => 40.0 * x - 70.0 * y + F64(rng.below(100)))
  bench.cover((_, _) => rng.chance(covered))
  bench.expose(rng.below(width), rng.below(height), 0.0, amplitude: 0.0)

  labels =
    List.filled_by(bench.measure_exact_nm().island_count, i => i + 1).filter(_ => rng.chance(0.8))
  radius = (2.0).pow(1.0 + 8.0 * rng.float().powi(3))
  circle = circle_at(F64(width) * rng.float(), F64(height) * rng.float(), radius)
  shapes = Shapes {
    focus: rng.chance(0.5),
    astigmatism: rng.chance(0.5),
    coma: rng.chance(0.5),
    spherical: rng.chance(0.5),
  }

  Trial { bench, labels: labels.reversed() + labels.first_items(1), circle, shapes }
}

fn Trial.fit(self, given: HeightMap) -> Fit? {
  remove_shapes(given, @labels, @circle, @shapes) catch :cannot_fit { return none }
}

// Masks the unused pixels and measures again, which labels the islands that the fit should have.
fn Trial.measure_used(self, given: HeightMap) -> HeightMap {
  var bench = @bench
  bench.cover((x, y) => {
    not @labels.has(given.pixels[y * given.width + x].island)
      or (F64(x) - @circle.center_x).hypot(F64(y) - @circle.center_y) > @circle.radius
  })

  bench.measure_exact_nm()
}

// Each fitted term's values at the used pixels, from their islands' means.
fn Trial.columns(self, used: HeightMap) -> List<List<F64>> {
  s = @shapes
  is_fitted = [true, true, s.focus, s.astigmatism, s.astigmatism, s.coma, s.coma, s.spherical]
  places = List.filled_by(used.pixels.size, at => at).filter(at => used.pixels[at].island > 0)
  terms = List.filled_by(used.pixels.size, at => {
    plain_terms(@circle, F64(at % used.width), F64(at / used.width))
  })

  List.filled_by(8, k => k).filter(k => is_fitted[k]).map(k => places.map(at => {
    island = places.filter(other => used.pixels[other].island == used.pixels[at].island)
    terms[at][k] - island.sum(other => terms[other][k]) / F64(island.size)
  }))
}

fn dot(a: [F64], b: [F64]) -> F64 { List.filled_by(a.size, i => a[i] * b[i]).sum() }

// Returns the least RMS of any mix of the columns whose amounts' squares sum to 1. Pairs of them
// are turned until all are at right angles, and then the shortest one is that mix.
fn least_rms(take columns: List<List<F64>>) -> F64 {
  size = columns[0].size
  if size == 0 { return 0.0 }
  for _ in 0..12 {
    for i in 0..columns.size {
      for k in 0..i {
        (a, b) = (copy columns[i], copy columns[k])
        angle = (2.0 * dot(a, b)).atan2(dot(a, a) - dot(b, b)) / 2.0
        (cosine, sine) = (angle.cos(), angle.sin())
        columns[i] = List.filled_by(size, n => cosine * a[n] + sine * b[n])
        columns[k] = List.filled_by(size, n => cosine * b[n] - sine * a[n])
      }
    }
  }

  columns.map(column => (dot(column, column) / F64(size)).sqrt()).min() else panic("tilt has two")
}

// Checks a fit against the rules in README.md and NOTES.md, and returns whether it was answered.
fn check_fit(seed: u32) -> Bool {
  trial = Trial(seed)
  given = trial.bench.measure_exact_nm()
  used = trial.measure_used(given)
  columns = trial.columns(used)
  fit = trial.fit(given) else {
    expect least_rms(columns) <= 0.001
    return false
  }

  expect least_rms(columns) >= 0.0001
  expect fit.map.island_count == used.island_count
  for at, pixel in fit.map.pixels {
    is_left_out = given.pixels[at].mark is :measured and used.pixels[at].island == 0
    expect pixel.mark == if is_left_out { :left_out } else { given.pixels[at].mark }
    expect pixel.island == used.pixels[at].island
      and pixel.height_nm.is_nan() == (pixel.island == 0)
  }

  // Least squares leaves no mean in any island, and none of any fitted term.
  left = fit.map.pixels.filter(pixel => pixel.island > 0)
  for label in 1..=used.island_count {
    expect left.filter(pixel => pixel.island == label).sum(pixel => pixel.height_nm).abs() < 1e-6
  }

  for column in columns {
    expect dot(column, left.map(pixel => pixel.height_nm)).abs() < 1e-6
  }

  expect_all_is_reported(given, trial.circle, fit)
  true
}

fn expect_all_is_reported(given: HeightMap, circle: Circle, fit: Fit) {
  for a, pixel in fit.map.pixels {
    b = fit.map.pixels.find_where(other => other.island == pixel.island) else panic("it's there")
    now = pixel.difference_nm(fit.map.pixels[b]) else continue
    before = given.pixels[a].difference_nm(given.pixels[b]) else panic("they were joined")
    ((ax, ay), (bx, by)) = (given.coordinates_of(a), given.coordinates_of(b))
    shapes = plain_shapes(fit.listed_amounts(), circle, ax, ay)
      - plain_shapes(fit.listed_amounts(), circle, bx, by)
    expect (now + fit.map.tilt_x_nm * (ax - bx) + fit.map.tilt_y_nm * (ay - by) + shapes).is_near(
      before + given.tilt_x_nm * (ax - bx) + given.tilt_y_nm * (ay - by),
      1e-6,
    )
  }
}

test "any fit is by least squares, reports all that it removes, or is rightly refused" (seed: u32) {
  _ = check_fit(seed)
}

test "so it is with 200 fixed ones, of which many are answered and many refused" {
  expect 50
    <= List.filled_by(200, seed => check_fit(u32(seed))).count(is_answered => is_answered)
    <= 150
}

test "no amount or height depends on an unused pixel, or on how high an island is" (seed: u32) {
  trial = Trial(seed)
  given = trial.bench.measure_exact_nm()
  fit = trial.fit(given) else return

  // This map has another tilt, since it never had the unused pixels.
  var other = trial.measure_used(given)
  for edit pixel in other.pixels { pixel.height_nm += 1000.0 * F64(pixel.island) }

  again =
    remove_shapes(other, List.filled_by(other.island_count, i => i + 1), trial.circle, trial.shapes)
  expect again.has_amounts(fit.listed_amounts())
  expect again.map.has_tilt(fit.map.tilt_x_nm, fit.map.tilt_y_nm, 1e-6)
  for at, pixel in again.map.pixels {
    expect pixel.island == 0 or pixel.height_nm.is_near(fit.map.pixels[at].height_nm, 1e-6)
  }
}
