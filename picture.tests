import ./bench { mirror }
import ./reading { Mark }

fn drawn(pixels: List<Pixel>) -> List<u8> {
  width = pixels.size
  to_ppm(HeightMap { width, height: 1, pixels, island_count: 1, tilt_x_nm: 0.0, tilt_y_nm: 0.0 })
}

fn at_height(height_nm: F64) -> Pixel { Pixel { mark: :measured, island: 1, height_nm } }

test "heights span the scale, and unusable pixels don't stretch it" {
  pixels = [at_height(-4.0), at_height(-2.0), at_height(0.0), at_height(4.0)]
  unusable = [Pixel { mark: :masked }, Pixel { mark: :low_contrast }]
  expect drawn(pixels[..] + unusable)
    == concat(["P6\n6 1\n255\n", low, [35, 105, 135], middle, high, [0, 0, 0], [128, 128, 128]])
}

test "all islands share one range of colors" {
  left: [u8; 9] = [38, 144, 138, 250, 245, 160, 38, 144, 138]
  right: [u8; 9] = [208, 230, 156, 30, 40, 130, 208, 230, 156]
  expect to_ppm(mirror("0 6 0 # 59 50 59")) == concat(["P6\n7 1\n255\n", left, [0, 0, 0], right])
}

test "a flat map has the middle shade" { expect drawn([at_height(0.0)]).ends_with(middle) }

test "each contradiction is red, and so is a narrow place" {
  mark = each(Mark.frames_disagree, :residue, :too_steep, :too_narrow, :torn)
  expect drawn([Pixel { mark }]).ends_with([255, 0, 0])
}
