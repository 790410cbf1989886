// What `min_width` cuts from a measured map, and what it leaves.

import random
import ./bench { Bench, eight_bits, sketch }
import ./picture
import ./settings { Settings }

const chance_bridge = "000...000 / 000123000 / 000...000"

test "with a min_width of 1, a chance bridge leaves a flat's sides a cycle apart" {
  map = Bench.of_picture(chance_bridge).measure()
  expect map.island_count == 1 and map.tilt_x_nm.is_near(49.44, 0.005)
  expect map.pixels[8].unwrapped_phase - map.pixels[0].unwrapped_phase == 65_536
}

test "a larger min_width cuts a chance bridge" {
  map = Bench.of_picture(chance_bridge).measure(Settings { min_width: each(2, 3) })
  expect map.island_count == 2 and map.tilt_x_nm == 0.0 and map.tilt_y_nm == 0.0
  expect map.pixels.all(pixel => pixel.mark is not :measured or pixel.height_nm == 0.0)
  expect map.pixels[8].difference_nm(map.pixels[0]) is none
  expect sketch(map) == "111...222 / 111nnn222 / 111...222"
  expect map.to_csv().lines().has("4,1,too_narrow,,")
  expect picture.to_ppm(map).last_items(3 * 14).starts_with([255, 0, 0])
}

fn sketch_at_width(drawn: Str, min_width: Int) -> Text {
  sketch(Bench.of_picture(drawn).measure(Settings { ..eight_bits, min_width }))
}

const real_neck = "000000000 / 000000000 / 000...000"

test "a real neck is cut only if it's thinner than min_width" {
  expect sketch_at_width(real_neck, 2) == "111111111 / 111111111 / 111...111"
  expect sketch_at_width(real_neck, 3) == "111nnn222 / 111nnn222 / 111...222"
}

test "a min_width that's too large for the picture leaves no island and no tilt" {
  min_width = each(4, 1 << 62, Int.max_value())
  map = Bench.of_picture(real_neck).measure(Settings { min_width })
  expect sketch(map) == "nnnnnnnnn / nnnnnnnnn / nnn...nnn"
  expect map.island_count == 0 and map.tilt_x_nm == 0.0 and map.tilt_y_nm == 0.0
}

test "two squares that only touch are one island" {
  expect sketch_at_width("00## / 0000 / ##00", 2) == "11## / 1111 / ##11"
}

test "width is judged after the steep steps are marked" {
  expect sketch_at_width("0000222 / 0000222 / 0000222", 3) == "111ssnn / 111ssnn / 111ssnn"
}

test "no square may hold an overexposed pixel" {
  glint = "00000 / 00000 / 00*00 / 00000 / 00000"
  expect sketch_at_width(glint, 2) == "11111 / 11111 / 11*11 / 11111 / 11111"
  expect sketch_at_width(glint, 3) == "nnnnn / nnnnn / nn*nn / nnnnn / nnnnn"
}

test "a tear makes nothing too narrow" {
  // The ring is just wide enough, and winds through a whole cycle.
  ring = "00011 / 00011 / 00#11 / 33222 / 33222"
  torn = sketch_at_width(ring, 1)
  expect torn.contains("t") and sketch_at_width(ring, 2) == torn
}

test "a min_width of 5 keeps the sides of a rough scratch apart, in each of 20 captures" {
  var rng = random.new(each(0..20))
  bench =
    Bench(80, 300, (x, y) => 0.1 * x + 0.03 * y + if 38.0 <= x < 42.0 { rng.float() } else { 0.0 })
  pixels = bench.measure(Settings { min_width: 5 }).pixels
  for y in 0..300 {
    expect (pixels[80 * y].island, pixels[80 * y + 79].island) == (1, 2)
  }
}
