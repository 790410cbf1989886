// Groups the measured pixels into islands. Pixels that touch only at a corner aren't joined.

import ./grid { Grid }
import ./reading { Mark }

// Islands are numbered from 1, in the order of their first pixels.
pub data Islands {
  // Each pixel's island, or 0 if it isn't measured.
  labels: List<Size>,
  count: Size,
}

pub fn find(grid: Grid, marks: [Mark]) -> Islands {
  require marks.size == grid.size()

  var labels = List<Size>.filled(marks.size, 0), count: Size = 0
  for start in 0..marks.size {
    if marks[start] is :measured and labels[start] == 0 {
      count += 1
      fill(grid, marks, edit labels, start, count)
    }
  }

  Islands { labels, count }
}

// Gives the label to every measured pixel that's joined to `start`.
fn fill(grid: Grid, marks: [Mark], edit labels: [Size], start: Size, label: Size) {
  var pending: List<Size> = [start]
  labels[start] = label
  while pending.pop() is some(pixel) {
    for neighbor in grid.neighbors(pixel) {
      if neighbor is some(next) and marks[next] is :measured and labels[next] == 0 {
        labels[next] = label
        pending.push(next)
      }
    }
  }
}
