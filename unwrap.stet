// Restores the whole cycles, working outward from each island's most reliable pixel.

import ./frontier { Frontier }
import ./grid { Grid }
import ./islands { Islands }
import ./phase { Wrapped, cycle }
import ./reliability { Level }

type Progress = left_out | unreached | waiting | done

// Returns the unwrapped phases. Each island's most reliable pixel keeps its wrapped phase, and so
// does each pixel that's in no island.
pub fn unwrap(grid: Grid, found: Islands, wrapped: [Wrapped], levels: [Level]) -> List<Int> {
  require found.labels.size == grid.size(), wrapped.size == grid.size(), levels.size == grid.size()
  claim result.size == wrapped.size
  claim every pixel, value in result { (value - wrapped[pixel]) % cycle == 0 }

  var unwrapped = wrapped.map(value => Int(value)), frontier = Frontier()
  var progress = found.labels.map(label => if label == 0 { Progress.left_out } else { :unreached })
  for start in starting_pixels(found, levels) {
    progress[start] = :waiting
    frontier.push(start, levels[start])
  }

  while frontier.pop() is some(pixel) {
    // A pixel follows the most reliable of its neighbors that are done.
    var guide: Size? = none
    for neighbor in grid.neighbors(pixel) {
      next = neighbor else continue
      match progress[next] {
        :done => if guide is not some(best) or levels[next] > levels[best] { guide = next }
        :unreached => {
          progress[next] = :waiting
          frontier.push(next, levels[next])
        }
        :left_out | :waiting => {}
      }
    }

    if guide is some(from) {
      unwrapped[pixel] = unwrapped[from] + phase.step(wrapped[from], wrapped[pixel])
    }

    progress[pixel] = :done
  }

  unwrapped
}

// Returns each island's most reliable pixel, or the first of several.
fn starting_pixels(found: Islands, levels: [Level]) -> List<Size> {
  require levels.size == found.labels.size
  claim result.size == found.count()
  claim every i, start in result { start < levels.size and found.labels[start] == i + 1 }
  claim every pixel, label in found.labels {
    if label > 0 { is_preferred(levels, result[label - 1], pixel) }
  }

  var starts = copy found.firsts
  for pixel, label in found.labels {
    invariant starts.size == found.count()
    invariant every i, start in starts {
      start < levels.size
        and found.labels[start] == i + 1
        and (start < pixel or start == found.firsts[i])
    }

    invariant every seen in 0..pixel {
      if found.labels[seen] > 0 { is_preferred(levels, starts[found.labels[seen] - 1], seen) }
    }

    if label > 0 and levels[pixel] > levels[starts[label - 1]] { starts[label - 1] = pixel }
  }

  starts
}

spec fn is_preferred(levels: [Level], a: Int, b: Int) -> Bool {
  levels[a] > levels[b] or (levels[a] == levels[b] and a <= b)
}
