// Turns four phase-shifted photographs of a mirror's fringes into its height map.

// A panic would end the lab's C program, so every index, sum and contract has to be proved.
must only panic explicitly

import ./capture { Capture }
import ./contradictions { mark_tears, screen, screened_mark, with_contradictions }
import ./figures
import ./grid { Grid }
import ./height_map { HeightMap, Phases, Pixel }
import ./islands
import ./leveling
import ./line { Line, Place }
import ./narrows { with_narrows }
import ./phase { Wrapped, cycle }
import ./picture
import ./profile { Profile, is_peak_to_valley_of }
import ./reading { Fitter, Mark, Reading, mark_for }
import ./reliability
import ./removal { Fit, is_cut_from, is_used }
import ./route { ground_of }
import ./settings { Settings }
import ./shapes { Circle, Shapes }
import ./tilt
import ./unwrap { unwrap }

pub type Problem = wrong_size | bad_shifts | bad_setting | bad_island | cannot_fit | bad_pixel

Problem is Shown {
  fn text(self) -> Text {
    match self {
      :wrong_size => "each frame and the mask must have width * height pixels, and at least one"
      :bad_shifts =>
        "the shifts must be finite, in degrees, and have three clearly different angles"
      :bad_setting => "a setting is outside its range"
      :bad_island => "the map has no island with that label"
      :cannot_fit =>
        "the listed islands have too few pixels in the circle to tell the tilt and the shapes apart"
      :bad_pixel => "the start, the end or the zero is outside the map, or the zero isn't measured"
    }
  }
}

// Returns a sentence that says what was wrong.
export fn explain(problem: Problem) -> Text { "{problem}" }

// Measures the mirror in a capture. A bad pixel is marked, and never fails the call.
export fn measure(capture: Capture, settings: Settings) -> HeightMap fails Problem {
  claim terminates
  claim never panics except [phase.from_radians]

  // It fails for the caller's mistakes, and for nothing else.
  claim succeeds
    == (capture.width >= 1
      and capture.height >= 1
      and capture.mask.size == capture.width * capture.height
      and capture.mask.size <= 1 << 46
      and (every frame in capture.frames { frame.size == capture.mask.size })
      and Fitter.new(settings.shifts_degrees) is not none
      and settings.are_in_range())
  claim if succeeds {
    result.width == capture.width and result.height == capture.height
  }

  // The mask is obeyed.
  claim if succeeds {
    every at, pixel in result.pixels { (pixel.mark is :masked) == (capture.mask[at] == 0) }
  }

  // A pixel is marked for its own frames exactly when the caller's limits say so.
  claim if succeeds and Fitter.new(settings.shifts_degrees) is some(fitter) {
    every at, pixel in result.pixels {
      if capture.mask[at] != 0 {
        is_clipped = any frame in capture.frames { frame[at] >= settings.top_count }
        earned: Mark = if is_clipped {
          :overexposed
        } else {
          mark_for(fitter.fit(capture.samples(at)), settings)
        }

        (pixel.mark is :overexposed) == (earned is :overexposed)
          and (pixel.mark is :low_contrast) == (earned is :low_contrast)
          and (pixel.mark is :frames_disagree) == (earned is :frames_disagree)
      }
    }
  }

  // The same goes for residues, steep steps and narrow places. The rest are measured, or else torn.
  claim if succeeds and Fitter.new(settings.shifts_degrees) is some(fitter) {
    if capture.readings(fitter, settings) returns readings {
      every at, pixel in result.pixels {
        screened_mark(result.grid(), readings, settings, at)
          == if pixel.mark is :torn { :measured } else { pixel.mark }
      }
    }
  }

  // Those pixels are unwrapped clearest first, and are torn exactly where that leaves a jump.
  claim if succeeds and Fitter.new(settings.shifts_degrees) is some(fitter) {
    if screen(result.grid(), capture.readings(fitter, settings), settings) returns screened {
      if reliability.rank(result.grid(), screened) returns reliabilities {
        result.is_unwrapped_from(ground_of(result.grid(), screened, reliabilities))
      }
    }
  }

  // A measured pixel has the phase that its own frames gave, plus whole cycles.
  claim if succeeds and Fitter.new(settings.shifts_degrees) is some(fitter) {
    every at, pixel in result.pixels {
      if pixel.mark is :measured {
        reading = capture.reading(at, fitter, settings)
        reading.mark is :measured
          and pixel.wrapped_phase == reading.phase
          and (pixel.unwrapped_phase - reading.phase) % 65_536 == 0
      }
    }
  }

  // No height comes from a brightness that the camera may have clipped.
  claim if succeeds {
    every at, pixel in result.pixels {
      if pixel.mark is :measured {
        every frame in capture.frames { frame[at] < settings.top_count }
      }
    }
  }

  // Each measured or torn pixel lies in a square of such pixels, `min_width` each way. Two squares
  // can still touch along just one pixel, and so join two areas.
  claim if succeeds { result.has_no_narrows(settings.min_width) }

  // The default `min_width` costs no pixel its height.
  claim if succeeds and settings.min_width == 1 {
    every pixel in result.pixels { pixel.mark is not :too_narrow }
  }

  // Measured neighbors are less than half a cycle apart, and other pixels have no height.
  claim if succeeds { result.has_no_jumps() }
  claim if succeeds {
    every pixel in result.pixels { pixel.mark is :measured or pixel.is_blank() }
  }

  // Two pixels have the same label exactly when measured pixels join them.
  claim if succeeds { result.has_true_islands() }

  // The labels run from 1 to `island_count` with no gap, in the order of their first pixels.
  claim if succeeds { result.has_ordered_labels() }

  // The tilt is the least-squares slope of the rises within islands, and a height is what's left.
  claim if succeeds { result.is_level(settings.nm_per_cycle) }

  grid = capture.grid() else fail :wrong_size
  fitter = Fitter.new(settings.shifts_degrees) else fail :bad_shifts
  if not settings.are_in_range() { fail :bad_setting }

  readings = capture.readings(fitter, settings)
  spec marks = with_contradictions(grid, readings, settings.max_step)
  map = map_of(grid, screen(grid, readings, settings), settings.nm_per_cycle)
  prove map.marks_before_tears() == with_narrows(grid, marks, settings.min_width)
  proof narrows.one_pass_is_enough(grid, marks, settings.min_width)
  proof narrows.nothing_is_narrower_than_one(grid, marks)
  map
}

// Fits tilt and the chosen shapes to the measured pixels that are on a listed island, and inside or
// on the circle. Returns the shapes' amounts, and a new map of what's left.
export fn remove_shapes(map: HeightMap, labels: [Int], circle: Circle, shapes: Shapes) -> Fit
    fails Problem {
  claim terminates
  claim never panics

  // A bad circle is refused first, then a bad label, and then a fit with no pixel to use.
  spec is_good_circle = 1.0 <= circle.radius <= 1e9
    and -1e9 <= circle.center_x <= 1e9
    and -1e9 <= circle.center_y <= 1e9
  spec are_good_labels = every label in labels { 1 <= label <= map.island_count }
  claim (fails :bad_setting) == not is_good_circle
  claim (fails :bad_island) == (is_good_circle and not are_good_labels)
  claim if fails and is_good_circle and are_good_labels { fails :cannot_fit }
  claim if succeeds {
    any at in 0..map.pixels.size { is_used(map, labels, circle, at) }
  }

  // Just the chosen shapes have amounts.
  claim if succeeds { result.amounts.are_just_for(shapes) }

  // Used pixels keep their phases, other measured ones are left out, and other marks stay.
  claim if succeeds { is_cut_from(result.map, map, labels, circle) }

  // The new map's islands follow the same rules as a measured one's.
  claim if succeeds {
    result.map.has_true_islands() and result.map.has_ordered_labels()
  }

  // All that's removed is reported.
  claim if succeeds { result.accounts_for(map, circle) }

  if not circle.is_in_range() { fail :bad_setting }
  if not labels.all(label => 1 <= label <= map.island_count) { fail :bad_island }
  removal.remove(map, labels, circle, shapes) else fail :cannot_fit
}

// Gives the pixels along the line from `start` to `end`, and their heights above the pixel `zero`,
// which needn't be on the line. Only those on the zero's island have heights.
export fn take_profile(map: HeightMap, start: Place, end: Place, zero: Place) -> Profile
    fails Problem {
  claim terminates
  claim never panics

  // It fails for a pixel outside the map or a zero that isn't measured, and for nothing else.
  claim succeeds
    == (map.has(start.column, start.row)
      and map.has(end.column, end.row)
      and map.has(zero.column, zero.row)
      and map.pixels[zero.row * map.width + zero.column].mark is :measured)
  claim if fails { fails :bad_pixel }

  // The points are the pixels nearest to the line, in order from the start.
  claim if succeeds { result.follows(start, end) }

  // Each has its pixel's mark, and on the zero's island, its pixel's height less the zero's.
  claim if succeeds {
    every point in result.points { point.is_read_from(map, zero) }
  }

  // The peak-to-valley is of just those heights.
  claim if succeeds {
    is_peak_to_valley_of(result.peak_to_valley_nm, result.points)
  }

  grid = Grid { width: map.width, height: map.height }
  if not (start.is_in(grid) and end.is_in(grid) and zero.is_in(grid)) { fail :bad_pixel }
  if map.pixel_at(zero).mark is not :measured { fail :bad_pixel }
  profile.along(map, Line { grid, start, end }, map.pixel_at(zero))
}

// Unwraps the pixels that passed the screening, marks the tears, and levels what's left.
fn map_of(grid: Grid, take screened: List<Reading>, nm_per_cycle: F64) -> HeightMap {
  require screened.size == grid.size()
  claim result.width == grid.width and result.height == grid.height
  claim result.has_no_jumps() and result.has_true_islands() and result.has_ordered_labels()
  claim result.is_level(nm_per_cycle)
  claim every at, pixel in result.pixels {
    reading = screened[at]
    if pixel.mark is :measured {
      reading.mark is :measured
        and pixel.wrapped_phase == reading.phase
        and (pixel.unwrapped_phase - reading.phase) % cycle == 0
    } else {
      pixel.is_blank()
        and (pixel.mark == reading.mark or (pixel.mark is :torn and reading.mark is :measured))
    }
  }

  claim if reliability.rank(grid, screened) returns reliabilities {
    result.is_unwrapped_from(ground_of(grid, screened, reliabilities))
  }

  marks = screened.map(reading => reading.mark)
  wrapped = screened.map(reading => reading.phase)
  reliabilities = reliability.rank(grid, screened)
  spec ground = ground_of(grid, screened, reliabilities)
  drop(screened)  // The map will need the room.

  unwrapped = unwrap(grid, marks, wrapped, reliabilities)
  map = leveled_map(grid, mark_tears(grid, marks, unwrapped), wrapped, unwrapped, nm_per_cycle)
  proof height_map.phases_show(map, ground, Phases { values: unwrapped })
  map
}

// Labels the islands, removes the tilt, and turns phases into heights.
fn leveled_map(
  grid: Grid,
  marks: [Mark],
  wrapped: [Wrapped],
  unwrapped: [Int],
  nm_per_cycle: F64,
) -> HeightMap {
  require marks.size == grid.size(), wrapped.size == marks.size, unwrapped.size == marks.size
  proved require every value in unwrapped { value.abs() < 1 << 62 }
  claim result.is_level(nm_per_cycle)
  claim result.width == grid.width and result.height == grid.height
  claim result.marks() == marks and result.has_true_islands() and result.has_ordered_labels()
  claim every at, pixel in result.pixels {
    pixel.mark == marks[at]
      and if pixel.mark is :measured {
        pixel.wrapped_phase == wrapped[at] and pixel.unwrapped_phase == unwrapped[at]
      } else {
        pixel.is_blank()
      }
  }

  // The islands are found afresh, since a tear can cut one in two.
  found = islands.find(grid, marks)
  planes = tilt.fit(grid, found, unwrapped)
  nm_per_unit = nm_per_cycle / F64(cycle)

  pixels = List.filled_by(marks.size, at => {
    if marks[at] is not :measured { return Pixel { mark: marks[at] } }

    Pixel {
      mark: :measured,
      island: found.labels[at],
      height_nm: planes.height_above(grid, found, unwrapped, at) * nm_per_unit,
      wrapped_phase: wrapped[at],
      unwrapped_phase: unwrapped[at],
    }
  })

  prove identical(
    leveling.relief_of(
      grid.width,
      pixels.map(pixel => pixel.island),
      pixels.map(pixel => pixel.unwrapped_phase),
    ),
    leveling.relief_of(grid.width, found.labels, unwrapped),
  )

  proof height_map.firsts_show_the_order(pixels, found)

  HeightMap {
    width: grid.width,
    height: grid.height,
    pixels,
    island_count: found.count(),
    tilt_x_nm: planes.slope_x * nm_per_unit,
    tilt_y_nm: planes.slope_y * nm_per_unit,
  }
}
