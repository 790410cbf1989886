// Draws a height map, with its doubtful spots in colors that no height has.

import ./height_map { HeightMap, Pixel }

type Color = [u8; 3]

// Returns a binary PPM file. Heights run from dark blue at the lowest, through green, to pale
// yellow at the highest. Masked pixels are black, overexposed ones are magenta, those with low
// contrast are gray, and other doubts are red. Those that a fit left out are dark gray. Shades on
// different islands can't be compared.
export fn to_ppm(map: HeightMap) -> List<u8> {
  var lowest = F64.infinity(), highest = -F64.infinity()
  for pixel in map.pixels {
    if pixel.mark is :measured {
      (lowest, highest) = (min(lowest, pixel.height_nm), max(highest, pixel.height_nm))
    }
  }

  var file = concat(["P6\n{map.width} {map.height}\n255\n"])
  for pixel in map.pixels { file.extend(color_of(pixel, lowest, highest)) }
  file
}

fn color_of(pixel: Pixel, lowest: F64, highest: F64) -> Color {
  match pixel.mark {
    :measured =>
      shade(if highest > lowest { (pixel.height_nm - lowest) / (highest - lowest) } else { 0.5 })
    :masked => [0, 0, 0]
    :overexposed => [255, 0, 255]
    :low_contrast => [128, 128, 128]
    :left_out => [64, 64, 64]
    :frames_disagree | :residue | :too_steep | :too_narrow | :torn => [255, 0, 0]
  }
}

const low: Color = [30, 40, 130]
const middle: Color = [40, 170, 140]
const high: Color = [250, 245, 160]

// The fraction is 0 for the lowest height, and 1 for the highest.
fn shade(fraction: F64) -> Color {
  if fraction < 0.5 {
    blend(low, middle, 2.0 * fraction)
  } else {
    blend(middle, high, 2.0 * fraction - 1.0)
  }
}

fn blend(from: Color, to: Color, fraction: F64) -> Color {
  var color = from
  for k in 0..3 {
    value = F64(from[k]) + (F64(to[k]) - F64(from[k])) * fraction
    color[k] = u8(value.round().to_int_clamped(0, 255))
  }

  color
}
