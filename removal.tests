import ./bench { Bench, mirror, sketch }
import ./figures { list_islands }
import ./fringes { remove_shapes }
import ./picture

fn circle_at(center_x: F64, center_y: F64, radius: F64) -> Circle {
  Circle { center_x, center_y, radius }
}

// Whether just the expected amounts are given, in the order of the ticket's table.
fn Fit.has_amounts(self, expected: [F64?; 6], tolerance: F64 = 0.001) -> Bool {
  @listed_amounts().map(amount => amount is none) == expected.map(amount => amount is none)
    and List
      .filled_by(6, k => (@listed_amounts()[k] else 0.0) - (expected[k] else 0.0))
      .all(miss => miss.abs() <= tolerance)
}

fn Fit.listed_amounts(self) -> [F64?; 6] {
  a = @amounts
  [a.focus_nm, a.astigmatism_0_nm, a.astigmatism_45_nm, a.coma_x_nm, a.coma_y_nm, a.spherical_nm]
}

fn HeightMap.has_tilt(self, across: F64, down: F64, tolerance: F64 = 0.001) -> Bool {
  @tilt_x_nm.is_near(across, tolerance) and @tilt_y_nm.is_near(down, tolerance)
}

fn HeightMap.is_flat(self) -> Bool {
  @pixels.all(pixel => pixel.mark is not :measured or pixel.height_nm.is_near(0.0, 0.001))
}

fn oval_bowl() -> HeightMap {
  var bench =
    Bench.of_nm(5, 5, (x, y) => 10.0 * x + 23.0 * (x - 2.0).powi(2) + 17.0 * (y - 2.0).powi(2))
  bench.expose(4, 4, 0.0, amplitude: 0.0)
  bench.measure_nm()
}

test "removing focus from an oval bowl leaves its astigmatism" {
  given = oval_bowl()
  fit = remove_shapes(given, [1], circle_at(2.0, 2.0, 2.0), Shapes { focus: true })
  expect fit.has_amounts([40.0, none, none, none, none, none]) and fit.map.has_tilt(10.0, 0.0)
  expect sketch(fit.map) == "--1-- / -111- / 11111 / -111- / --1-."
  for (at, nm) in [(10, 12.0), (2, -12.0), (12, 0.0)] {
    expect fit.map.pixels[at].height_nm.is_near(nm, 0.001)
    expect fit.map.pixels[at].wrapped_phase == given.pixels[at].wrapped_phase
    expect fit.map.pixels[at].unwrapped_phase == given.pixels[at].unwrapped_phase
  }

  expect list_islands(fit.map).figures is some(left)
    and left.rms_nm.is_near(6.861, 0.001)
    and left.peak_to_valley_nm.is_near(24.0, 0.001)
  expect fit.map.to_csv().lines()[1] == "0,0,left_out,,"
  expect picture.to_ppm(fit.map).last_items(3 * 25).starts_with([64, 64, 64])
}

test "focus and astigmatism leave nothing of it, together or in turn" {
  (circle, both) = (circle_at(2.0, 2.0, 2.0), Shapes { focus: true, astigmatism: true })
  focused = remove_shapes(oval_bowl(), [1], circle, Shapes { focus: true }).map
  (given, focus) = each((oval_bowl(), 40.0), (focused, 0.0))
  fit = remove_shapes(given, [1], circle, both)
  expect fit.has_amounts([focus, 12.0, 0.0, none, none, none])
  expect fit.map.has_tilt(10.0, 0.0) and fit.map.is_flat()
}

const two_slopes = "0 10 20 # 0 -50 -100 / 0 10 20 # 0 -50 -100"

test "only the listed islands count toward the tilt" {
  (given, circle) = (mirror(two_slopes), circle_at(3.0, 0.0, 10.0))
  expect given.has_tilt(-20.0, 0.0)

  left = remove_shapes(given, [1], circle, Shapes {}).map
  expect left.has_tilt(10.0, 0.0) and left.is_flat() and sketch(left) == "111#--- / 111#---"
  right = remove_shapes(given, [2, 2], circle, Shapes {}).map
  expect right.has_tilt(-50.0, 0.0) and right.is_flat() and sketch(right) == "---#111 / ---#111"

  both = remove_shapes(given, [2, 1], circle, Shapes {}).map
  expect both.has_tilt(-20.0, 0.0) and both.to_csv() == given.to_csv()
}

test "a circle can cut an island, and then no height is given across the cut" {
  given = mirror("0 0 # 40 40 / 0 0 # 40 40 / 0 0 # 40 40 / 0 0 20 40 40")
  cut = remove_shapes(given, [1], circle_at(2.0, 0.0, 2.5), Shapes {}).map
  expect sketch(cut) == "11#22 / 11#22 / -1#2- / -----" and cut.island_count == 2
  expect cut.has_tilt(0.0, 0.0) and cut.is_flat()
  expect cut.pixels[0].difference_nm(cut.pixels[4]) is none
  expect given.pixels[0].difference_nm(given.pixels[4]) is not none

  wider = remove_shapes(given, [1], circle_at(2.0, 0.0, 3.0), Shapes {}).map
  expect sketch(wider) == "11#22 / 11#22 / 11#22 / --3--" and wider.island_count == 3
}

test "a bad circle is refused first, then a bad label, and then what can't be fitted" {
  (given, labels) = (mirror(two_slopes), each(List<Int>(), [1], [3]))
  (bad, good) = (each(F64.nan(), F64.infinity(), (1e9).nextafter(2e9)), circle_at(3.0, 0.0, 10.0))
  for circle in [
    Circle { ..good, radius: (1.0).nextafter(0.0) },
    Circle { ..good, radius: bad },
    Circle { ..good, center_x: bad },
    Circle { ..good, center_x: -bad },
    Circle { ..good, center_y: bad },
    Circle { ..good, center_y: -bad },
  ] {
    expect remove_shapes(given, labels, circle, Shapes {}) fails :bad_setting
  }

  for circle in [circle_at(50.0, 50.0, 1.0), circle_at(3.0, 0.0, 1e9), circle_at(1e9, -1e9, 1e9)] {
    expect remove_shapes(given, [1], circle, Shapes {}) fails :cannot_fit
    for label in [0, -1, 3, Int.min_value()] {
      expect remove_shapes(given, [1, label], circle, Shapes {}) fails :bad_island
    }
  }

  expect remove_shapes(given, [], good, Shapes {}) fails :cannot_fit
}

test "one row shows no tilt down, and four corners show no focus" {
  expect remove_shapes(mirror("0 6 0"), [1], circle_at(1.0, 0.0, 1.0), Shapes {}) fails :cannot_fit
  (square, circle) = (mirror("0 0 / 0 0"), circle_at(0.5, 0.5, 1.0))
  expect remove_shapes(square, [1], circle, Shapes { focus: true }) fails :cannot_fit
  expect remove_shapes(square, [1], circle, Shapes {}) succeeds
}
