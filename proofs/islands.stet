// The terms and lemmas that the proof of `find` uses.

part of islands

// Whether the pixel's measured neighbors all have its label.
pub spec fn has_spread(grid: Grid, marks: [Mark], labels: [Size], pixel: Int) -> Bool {
  every other in 0..marks.size {
    if grid.are_neighbors(pixel, other) and marks[other] is :measured {
      labels.get(other) == labels.get(pixel)
    }
  }
}

// Whether the only change is that some unlabeled pixels, all joined to `start`, now have the label.
spec fn is_filling(
  grid: Grid,
  marks: [Mark],
  before: [Size],
  after: [Size],
  start: Int,
  label: Int,
) -> Bool {
  after.size == before.size and after.size == marks.size and every pixel in 0..after.size {
    if after[pixel] == label {
      before[pixel] == 0 and marks[pixel] is :measured and are_joined(grid, marks, start, pixel)
    } else {
      after[pixel] == before[pixel]
    }
  }
}

proof fn path_joins(grid: Grid, marks: [Mark], path: Path, a: Int, b: Int) {
  require is_path(grid, marks, path.pixels, a, b)
  claim are_joined(grid, marks, a, b)
}

pub proof fn joined_to_itself(grid: Grid, marks: [Mark], a: Int) {
  require 0 <= a < marks.size and marks[a] is :measured
  claim are_joined(grid, marks, a, a)

  path_joins(grid, marks, Path { pixels: [a] }, a, a)
}

pub proof fn joined_to_neighbor(grid: Grid, marks: [Mark], a: Int, b: Int, c: Int) {
  require are_joined(grid, marks, a, b), grid.are_neighbors(b, c)
  require 0 <= c < marks.size and marks[c] is :measured
  claim are_joined(grid, marks, a, c)

  prove every path: Path {
    if is_path(grid, marks, path.pixels, a, b) { are_joined(grid, marks, a, c) }
  } by {
    path_joins(grid, marks, Path { pixels: path.pixels + [c] }, a, c)
  }
}

pub proof fn joined_through(grid: Grid, marks: [Mark], start: Int, a: Int, b: Int) {
  require are_joined(grid, marks, start, a), are_joined(grid, marks, start, b)
  claim are_joined(grid, marks, a, b)

  prove every to_a: Path {
    every to_b: Path {
      if is_path(grid, marks, to_a.pixels, start, a)
          and is_path(grid, marks, to_b.pixels, start, b) {
        are_joined(grid, marks, a, b)
      }
    }
  } by {
    path_joins(grid, marks, Path { pixels: to_a.pixels.reversed() + to_b.pixels[1..] }, a, b)
  }
}

pub proof fn joined_share_a_label(grid: Grid, marks: [Mark], labels: [Size], a: Int, b: Int) {
  require labels.size == marks.size, are_joined(grid, marks, a, b)
  require every pixel, mark in marks {
    if mark is :measured { has_spread(grid, marks, labels, pixel) }
  }

  claim labels.get(a) == labels.get(b)

  prove every path: Path {
    if is_path(grid, marks, path.pixels, a, b) { labels.get(a) == labels.get(b) }
  } by {
    prove every i in 0..path.pixels.size { labels.get(path.pixels[i]) == labels.get(a) }
  }
}

// Measuring more pixels breaks no path.
pub proof fn joined_among_more(grid: Grid, fewer: [Mark], more: [Mark], a: Int, b: Int) {
  require more.size == fewer.size, are_joined(grid, fewer, a, b)
  require every pixel, mark in fewer { mark is not :measured or more[pixel] is :measured }
  claim are_joined(grid, more, a, b)
}
