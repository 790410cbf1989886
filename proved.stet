// Rules that follow from the claims on the library's calls, or that compare two calls.

part proofs/proved

import ./capture { Capture }
import ./contradictions { screen, with_contradictions }
import ./figures { list_islands }
import ./fringes { measure, remove_shapes, take_profile }
import ./grid { Grid }
import ./height_map { HeightMap, Phases }
import ./islands { are_joined }
import ./leveling { Relief, Spot, as_float }
import ./line { Place }
import ./narrows { with_narrows }
import ./phase
import ./reading { Fitter, Mark, Reading, has_contrast }
import ./reliability
import ./route { Ground, Route, ground_of }
import ./settings { Settings }
import ./shapes { Circle, Shapes }

// Masked, overexposed and low-contrast pixels guide nothing: two captures that differ only at
// pixels which have the same one of those faults in both give the very same map.
pub proof fn unusable_pixels_guide_nothing(
  a: Capture,
  b: Capture,
  settings: Settings,
  fitter: Fitter,
) {
  require a.width == b.width, a.height == b.height, a.mask == b.mask
  require a.grid() is not none, b.grid() is not none, settings.are_in_range()
  require identical(Fitter.new(settings.shifts_degrees), some(fitter))
  require every pixel in 0..a.mask.size {
    is_overexposed = a.is_overexposed(pixel, settings.top_count)
    is_overexposed == b.is_overexposed(pixel, settings.top_count)
      and (a.samples(pixel) == b.samples(pixel)
        or a.mask[pixel] == 0
        or is_overexposed
        or not (has_contrast(fitter.fit(a.samples(pixel)), settings)
          or has_contrast(fitter.fit(b.samples(pixel)), settings)))
  }

  claim if measure(a, settings) returns from_a {
    if measure(b, settings) returns from_b { identical(from_a, from_b) }
  }

  prove if a.readings(fitter, settings) returns of_a {
    if b.readings(fitter, settings) returns of_b { identical(of_a, of_b) }
  }
}

// Nor does any other pixel that's marked before unwrapping: if two captures get the same marks, and
// have the same frames at each pixel that's measured or torn, they give the very same map.
pub proof fn doubted_pixels_guide_nothing(
  a: Capture,
  b: Capture,
  settings: Settings,
  fitter: Fitter,
) {
  require a.width == b.width, a.height == b.height, a.mask == b.mask
  require a.grid() is not none, b.grid() is not none, settings.are_in_range()
  require identical(Fitter.new(settings.shifts_degrees), some(fitter))

  claim if measure(a, settings) returns from_a and measure(b, settings) returns from_b {
    if are_alike(a, b, from_a, from_b) { identical(from_a, from_b) }
  }

  spec grid = Grid { width: a.width, height: a.height }
  prove if measure(a, settings) returns from_a and measure(b, settings) returns from_b {
    if screen(grid, a.readings(fitter, settings), settings) returns left_a {
      if screen(grid, b.readings(fitter, settings), settings) returns left_b {
        if are_alike(a, b, from_a, from_b) { identical(left_a, left_b) }
      }
    }
  }
}

spec fn are_alike(a: Capture, b: Capture, from_a: HeightMap, from_b: HeightMap) -> Bool {
  from_a.pixels.size == from_b.pixels.size and every at, pixel in from_a.pixels {
    pixel.mark == from_b.pixels[at].mark
      and if pixel.mark is :measured | :torn {
        every k in 0..4 { a.frames[k].get(at) == b.frames[k].get(at) }
      }
  }
}

// If the pixels that can be read show a surface on which no step reaches `max_step`, then every one
// of them that lies in a square of them, `min_width` each way, is measured. The others are too
// narrow, and each island has that surface's shape.
pub proof fn a_good_mirror_comes_back_whole(
  capture: Capture,
  settings: Settings,
  fitter: Fitter,
  surface: [Int],
) {
  require capture.grid() is not none, settings.are_in_range()
  require identical(Fitter.new(settings.shifts_degrees), some(fitter))
  claim if measure(capture, settings) returns map
      and capture.readings(fitter, settings) returns readings {
    if is_gentle(surface, map.grid(), readings, settings.max_step) {
      marks = readings.map(reading => reading.mark)
      is_true_to(map, with_narrows(map.grid(), marks, settings.min_width), surface)
    }
  }

  if measure(capture, settings) returns map
      and capture.readings(fitter, settings) returns readings {
    if screen(map.grid(), readings, settings) returns screened {
      if reliability.rank(map.grid(), screened) returns levels {
        if is_gentle(surface, map.grid(), readings, settings.max_step) {
          nothing_contradicts(surface, map.grid(), readings, settings.max_step)
          prove is_gentle(surface, map.grid(), screened, settings.max_step)
          every_island_is_sound(
            map,
            screened,
            ground_of(map.grid(), screened, levels),
            surface,
            settings.max_step,
          )
        }
      }
    }
  }
}

spec fn is_gentle(surface: [Int], grid: Grid, readings: [Reading], max_step: F64) -> Bool {
  surface.size == readings.size and every a, here in readings {
    if here.mark is :measured {
      (surface[a] - here.phase) % 65_536 == 0 and every b, there in readings {
        if there.mark is :measured and grid.are_neighbors(a, b) {
          rise = (surface[a] - surface[b]).abs()
          rise < 32_768 and F64(rise) < max_step * 65_536.0
        }
      }
    }
  }
}

spec fn is_true_to(map: HeightMap, marks: [Mark], surface: [Int]) -> Bool {
  marks.size == map.pixels.size
    and surface.size == map.pixels.size
    and every a, here in map.pixels {
      here.mark == marks[a] and every b, there in map.pixels {
        if here.island > 0 and here.island == there.island {
          here.unwrapped_phase - there.unwrapped_phase == surface[a] - surface[b]
        }
      }
    }
}

// Nothing is torn without a contradiction. Take the island of `anchor`, as it was before any tears.
// If some surface has its phases and no jumps, the island is measured whole, with that shape.
pub proof fn a_sound_island_comes_back_whole(
  map: HeightMap,
  ground: Ground,
  surface: [Int],
  anchor: Int,
) {
  require map.is_unwrapped_from(ground), ground.is_whole(), ground.is_usable(anchor)
  require map.pixels.size == ground.size(), surface.size == ground.size()
  require explains(surface, ground, anchor)
  claim has_shape(map, ground, surface, anchor)

  prove every phases: Phases {
    if ground.unwraps_to(phases.values) and map.has_phases(ground, phases.values) {
      has_shape(map, ground, surface, anchor)
    }
  } by {
    unwraps_to_the_surface(ground, phases.values, surface, anchor)
    islands.joined_to_itself(ground.grid, ground.marks, anchor)
  }
}

spec fn explains(surface: [Int], ground: Ground, anchor: Int) -> Bool {
  require ground.is_whole(), surface.size == ground.size()

  every a, height in surface {
    if are_joined(ground.grid, ground.marks, anchor, a) {
      (height - ground.wrapped[a]) % 65_536 == 0 and every b, other in surface {
        if ground.are_linked(a, b) { (height - other).abs() < 32_768 }
      }
    }
  }
}

spec fn has_shape(map: HeightMap, ground: Ground, surface: [Int], anchor: Int) -> Bool {
  require surface.size == map.pixels.size, 0 <= anchor < surface.size

  every at, pixel in map.pixels {
    if are_joined(ground.grid, ground.marks, anchor, at) {
      pixel.mark is :measured
        and pixel.unwrapped_phase - map.pixels[anchor].unwrapped_phase
          == surface[at] - surface[anchor]
    }
  }
}

// No height between islands is claimed: two of `measure`'s maps that differ only in how high each
// island's phases are have the very same tilt and heights, and so the same differences.
pub proof fn raising_an_island_changes_no_height(a: HeightMap, b: HeightMap, nm_per_cycle: F64) {
  require a.is_level(nm_per_cycle), b.is_level(nm_per_cycle)
  require a.width == b.width, a.pixels.size == b.pixels.size
  require every at, here in a.pixels {
    here.mark == b.pixels[at].mark
      and here.island == b.pixels[at].island
      and every other, there in a.pixels {
        if here.island > 0 and here.island == there.island {
          here.unwrapped_phase - there.unwrapped_phase
            == b.pixels[at].unwrapped_phase - b.pixels[other].unwrapped_phase
        }
      }
  }

  claim identical((a.tilt_x_nm, a.tilt_y_nm), (b.tilt_x_nm, b.tilt_y_nm))
  claim every at, pixel in a.pixels {
    if pixel.mark is :measured { identical(pixel.height_nm, b.pixels[at].height_nm) }
  }

  prove a.pixels.map(pixel => pixel.island) == b.pixels.map(pixel => pixel.island)
  prove identical(a.relief(), b.relief())
}

// Two pixels of one of `measure`'s maps have a height difference exactly when a path joins them.
pub proof fn only_joined_pixels_have_a_difference(map: HeightMap, a: Int, b: Int) {
  require map.has_true_islands(), 0 <= a < map.pixels.size, 0 <= b < map.pixels.size
  claim (map.pixels[a].difference_nm(map.pixels[b]) is not none)
    == are_joined(map.grid(), map.marks(), a, b)
}

// A height difference is the phase difference in nanometers, less the tilt that the map reports,
// to within a picometer. Rounding grows with the numbers, so this is for a map of ordinary size.
pub proof fn a_difference_is_the_phases_less_the_tilt(
  map: HeightMap,
  nm_per_cycle: F64,
  a: Int,
  b: Int,
) {
  require map.is_level(nm_per_cycle), is_ordinary(map, nm_per_cycle)
  require 0 <= a < map.pixels.size, 0 <= b < map.pixels.size
  claim if map.pixels[a].difference_nm(map.pixels[b]) is some(difference) {
    (across, down) = (
      as_float(a % map.width) - as_float(b % map.width),
      as_float(a / map.width) - as_float(b / map.width),
    )
    rise = as_float(map.pixels[a].unwrapped_phase - map.pixels[b].unwrapped_phase)
      * (nm_per_cycle / 65_536.0)
    (difference + map.tilt_x_nm * across + map.tilt_y_nm * down - rise).abs() <= 0.001
  }

  if map.pixels[a].difference_nm(map.pixels[b]) is not none {
    (relief, island) = (map.relief(), map.pixels[a].island)
    relief_is_bounded(map, nm_per_cycle)
    mean_is_bounded(relief, a)
    rises_differ_as_phases(map, nm_per_cycle, a, b)
    rise = as_float(map.pixels[a].unwrapped_phase - map.pixels[b].unwrapped_phase)
    (across, down) = relief.slopes()
    slope_is_bounded(across, nm_per_cycle)
    slope_is_bounded(down, nm_per_cycle)
    mean_cancels(
      relief.spot(a),
      relief.spot(b),
      relief.mean(island),
      across,
      down,
      rise,
      nm_per_cycle,
    )
  }
}

// Up to 100,000 pixels each way and 65,536 cycles of phase, with under a cycle of tilt to a pixel.
spec fn is_ordinary(map: HeightMap, nm_per_cycle: F64) -> Bool {
  map.width <= 100_000
    and map.height <= 100_000
    and 1.0 <= nm_per_cycle <= 10_000.0
    and map.tilt_x_nm.abs() <= nm_per_cycle
    and map.tilt_y_nm.abs() <= nm_per_cycle
    and map.has_true_islands()
    and every pixel in map.pixels { pixel.unwrapped_phase.abs() <= 1 << 32 }
}

// A fit makes no jump, and gives no height difference that the given map withheld. So each new
// island is part of one old one, whose heights could be compared.
pub proof fn a_fit_joins_nothing(given: HeightMap, labels: [Int], circle: Circle, shapes: Shapes) {
  require given.has_true_islands(), given.has_no_jumps()
  claim if remove_shapes(given, labels, circle, shapes) returns fit {
    fit.map.has_no_jumps() and every a, here in fit.map.pixels {
      every b, there in fit.map.pixels {
        if here.difference_nm(there) is not none {
          given.pixels[a].difference_nm(given.pixels[b]) is not none
        }
      }
    }
  }

  if remove_shapes(given, labels, circle, shapes) returns fit {
    prove every a in 0..given.pixels.size {
      every b in 0..given.pixels.size {
        if are_joined(given.grid(), fit.map.marks(), a, b) {
          are_joined(given.grid(), given.marks(), a, b)
        }
      }
    } by {
      islands.joined_among_more(given.grid(), fit.map.marks(), given.marks(), a, b)
    }
  }
}

// The library's own maps meet the `require` of `list_islands`, and have no empty island.
pub proof fn a_map_with_true_islands_can_be_listed(map: HeightMap) {
  require map.has_true_islands(), map.has_ordered_labels()
  claim every pixel in map.pixels {
    pixel.mark is not :measured or 1 <= pixel.island <= map.island_count
  }

  claim every island in list_islands(map).islands { island.pixel_count > 0 }
}

// No profile shows a step that nobody measured: in one of the library's maps, a point has a height
// exactly when a path of measured pixels joins it to the zero.
pub proof fn a_profile_gives_no_height_across_a_gap(
  map: HeightMap,
  start: Place,
  end: Place,
  zero: Place,
) {
  require map.has_true_islands()
  claim if take_profile(map, start, end, zero) returns profile {
    every point in profile.points {
      (point.height_nm is not none) == are_joined(
        map.grid(),
        map.marks(),
        zero.row * map.width + zero.column,
        point.row * map.width + point.column,
      )
    }
  }
}

// Swapping the start and the end gives the same pixels, marks and heights, in reverse.
pub proof fn a_profile_is_the_same_both_ways(
  map: HeightMap,
  start: Place,
  end: Place,
  zero: Place,
) {
  claim if take_profile(map, start, end, zero) returns forward {
    if take_profile(map, end, start, zero) returns back {
      back.points.size == forward.points.size and every i, here in forward.points {
        there = back.points[forward.points.size - 1 - i]
        here.column == there.column
          and here.row == there.row
          and here.mark == there.mark
          and identical(here.height_nm, there.height_nm)
      }
    }
  }
}
