import ./bench { Bench }
import ./settings { Settings }

fn two_islands() -> HeightMap {
  pixels: List<Pixel> = [
    Pixel { mark: :measured, island: 1, height_nm: -1.25 },
    Pixel { mark: :masked },
    Pixel { mark: :measured, island: 2, height_nm: 0.0 },
    Pixel { mark: :measured, island: 1, height_nm: 1.25 },
    Pixel { mark: :torn },
    Pixel { mark: :low_contrast },
  ]
  HeightMap { width: 3, height: 2, pixels, island_count: 2, tilt_x_nm: 0.0, tilt_y_nm: 0.0 }
}

test "a difference is given only within an island" {
  pixels = two_islands().pixels
  expect pixels[3].difference_nm(pixels[0]) == 2.5 and pixels[2].difference_nm(pixels[2]) == 0.0
  (a, b) = each((0, 2), (0, 1), (1, 4), (4, 4))
  expect pixels[a].difference_nm(pixels[b]) is none and pixels[b].difference_nm(pixels[a]) is none
}

test "a CSV has every pixel, and no number for one that isn't measured" {
  expect two_islands().to_csv() == """
    x,y,mark,island,height_nm
    0,0,measured,1,-1.250
    1,0,masked,,
    2,0,measured,2,0.000
    0,1,measured,1,1.250
    1,1,torn,,
    2,1,low_contrast,,

    """
}

fn csv_heights(map: HeightMap) -> List<Text> {
  map.to_csv().lines()[1..].map(line => Text(line.cut_last(',').1 else panic("it has commas")))
}

test "a height that rounds to zero has no sign in the CSV" {
  bench = Bench(3, 1, (x, _) => if x == 1.0 { 0.125 } else { 0.0 })
  expect csv_heights(bench.measure(Settings { nm_per_cycle: 0.008 })) == ["0.000", "0.001", "0.000"]
  expect csv_heights(bench.measure(Settings { nm_per_cycle: 0.016 }))
    == ["-0.001", "0.001", "-0.001"]
}

// Half a thousandth is a tie, so these heights are on one, just beside one, or between two.
test "a CSV's height is the nearest thousandth, and is signed only if that's negative" (
  halves: i32,
  any_height: F64,
) {
  near_tie = F64(each(Int(halves), halves % 4)) / 2000.0
  height_nm = each(near_tie, near_tie.nextafter(1e9), near_tie.nextafter(-1e9), any_height)
  if not height_nm.is_finite() { return }  // No map that the library makes has such a height.

  var map = two_islands()
  map.pixels[0].height_nm = height_nm
  text = csv_heights(map)[0]
  expect text.trim_prefix("-") == height_nm.abs().to_fixed(3)
  expect text.starts_with("-") == (height_nm <= -0.0005)
}
