// Groups the measured pixels into islands. Pixels that touch only at a corner aren't joined.

part proofs/islands

import ./grid { Grid }
import ./reading { Mark }

// Islands are numbered from 1, in the order of their first pixels.
pub type Islands {
  // Each pixel's island, or 0 if it isn't measured.
  pub readonly labels: List<Size>,
  // Each island's first pixel.
  pub readonly firsts: List<Size>,
}
  claim are_numbered(@labels, @firsts)

pub spec fn are_numbered(labels: [Size], firsts: [Size]) -> Bool {
  (every pixel, label in labels {
    label <= firsts.size and (label == 0 or firsts[label - 1] <= pixel)
  })
    and (every i, first in firsts { first < labels.size and labels[first] == i + 1 })
    and every i in 1..firsts.size { firsts[i - 1] < firsts[i] }
}

pub fn Islands.count(self) -> Size { @firsts.size }

// Whether the path is made of measured pixels, each of which is a neighbor of the one before.
pub spec fn is_path(grid: Grid, marks: [Mark], path: [Int], from: Int, to: Int) -> Bool {
  path.size > 0
    and path[0] == from
    and path[path.size - 1] == to
    and (every pixel in path { 0 <= pixel < marks.size and marks[pixel] is :measured })
    and every i in 1..path.size { grid.are_neighbors(path[i - 1], path[i]) }
}

spec data Path { pixels: List<Int> }

pub spec fn are_joined(grid: Grid, marks: [Mark], a: Int, b: Int) -> Bool {
  opaque

  any path: Path { is_path(grid, marks, path.pixels, a, b) }
}

pub fn find(grid: Grid, marks: [Mark]) -> Islands {
  require marks.size == grid.size()
  claim result.labels.size == marks.size
  claim every pixel, label in result.labels { (label > 0) == (marks[pixel] is :measured) }
  claim every a, label in result.labels {
    every b, other in result.labels {
      if label > 0 { (label == other) == are_joined(grid, marks, a, b) }
    }
  }

  var labels = List<Size>.filled(marks.size, 0), firsts = List<Size>()
  for start in 0..marks.size {
    // The islands that have been found are whole, and cover each measured pixel before `start`.
    invariant every pixel, label in labels {
      if label > 0 {
        marks[pixel] is :measured and has_spread(grid, marks, labels, pixel)
      } else {
        pixel >= start or marks[pixel] is not :measured
      }
    }

    invariant are_numbered(labels, firsts) and every first in firsts { first < start }

    invariant every a, label in labels {
      every b, other in labels {
        if label > 0 and label == other { are_joined(grid, marks, a, b) }
      }
    }

    if marks[start] is :measured and labels[start] == 0 {
      firsts.push(start)
      count = firsts.size
      fill(grid, marks, edit labels, start, count)
      prove every a in 0..labels.size {
        every b in 0..labels.size {
          if labels[a] == count and labels[b] == count { are_joined(grid, marks, a, b) }
        }
      } by {
        joined_through(grid, marks, start, a, b)
      }
    }
  }

  prove every a in 0..labels.size {
    every b in 0..labels.size {
      if are_joined(grid, marks, a, b) { labels[a] == labels[b] }
    }
  } by {
    joined_share_a_label(grid, marks, labels, a, b)
  }

  Islands { labels, firsts }
}

// Gives the label to every measured pixel that's joined to `start`.
fn fill(grid: Grid, marks: [Mark], edit labels: [Size], start: Size, label: Size) {
  proved require labels.size == marks.size, marks.size == grid.width * grid.height
  proved require start < marks.size and marks[start] is :measured and labels[start] == 0, label > 0
  proved require every pixel, other in labels {
    other != label
      and (other == 0 or (marks[pixel] is :measured and has_spread(grid, marks, labels, pixel)))
  }

  claim labels[start] == label
  claim is_filling(grid, marks, old labels, labels, start, label)
  claim every pixel in 0..labels.size {
    if labels[pixel] == label { has_spread(grid, marks, labels, pixel) }
  }

  var pending: List<Size> = [start]
  labels[start] = label
  proof joined_to_itself(grid, marks, start)
  while pending.pop() is some(pixel) {
    decreases pending.size + labels.count(other => other == 0)

    // Each pixel with the label has either passed it on, or is waiting to.
    invariant every done in 0..labels.size {
      if labels[done] == label { pending.has(done) or has_spread(grid, marks, labels, done) }
    }

    neighbors = grid.neighbors(pixel)
    spec left = pending.size + labels.count(other => other == 0)
    for at, neighbor in neighbors {
      invariant pending.size + labels.count(other => other == 0) == left
      invariant labels[start] == label
        and labels[pixel] == label
        and is_filling(grid, marks, old labels, labels, start, label)
      invariant every waiting in pending { waiting < labels.size and labels[waiting] == label }
      invariant every done in 0..labels.size {
        if labels[done] == label and done != pixel {
          pending.has(done) or has_spread(grid, marks, labels, done)
        }
      }

      invariant every k in 0..at {
        if neighbors[k] is some(seen) { marks[seen] is not :measured or labels[seen] > 0 }
      }

      if neighbor is some(next) and marks[next] is :measured and labels[next] == 0 {
        proof joined_to_neighbor(grid, marks, start, pixel, next)
        labels[next] = label
        pending.push(next)
      }
    }
  }
}
