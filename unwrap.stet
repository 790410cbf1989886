// Restores the whole cycles, working outward from each island's most reliable pixel.

part proofs/unwrap

import ./frontier { Frontier }
import ./grid { Grid }
import ./islands { Islands }
import ./phase { Wrapped, cycle, half_cycle }
import ./reading { Mark }
import ./reliability { Level }
import ./route { Ground, Route }

type Progress = unusable | unreached | waiting | done

// Returns the unwrapped phases. Each island's most reliable pixel keeps its wrapped phase, and so
// does each pixel that isn't measured.
pub fn unwrap(grid: Grid, marks: [Mark], wrapped: [Wrapped], levels: [Level]) -> List<Int> {
  require marks.size == grid.size(), wrapped.size == marks.size, levels.size == marks.size
  spec ground = Ground { grid, marks, wrapped, levels }
  claim terminates
  claim result.size == wrapped.size
  claim every pixel, value in result { (value - wrapped[pixel]) % cycle == 0 }
  claim every value in result { value.abs() <= cycle + half_cycle * marks.size }
  claim ground.unwraps_to(result)

  found = islands.find(grid, marks)
  starts = starting_pixels(found, levels)
  var unwrapped = wrapped.map(value => Int(value)), frontier = Frontier()
  var progress = marks.map(mark => if mark is :measured { Progress.unreached } else { :unusable })
  prove every start in starts { ground.is_usable(start) and ground.is_start(start) }
  for at, start in starts {
    invariant is_queued(ground, progress, frontier)
    invariant every pixel, state in progress {
      state is not :done and (state is :waiting) == starts[..at].has(pixel)
    }

    progress[start] = :waiting
    frontier.push(start, levels[start])
  }

  // A pixel's turn is the size of the picture until it's done.
  spec var turns = marks.map(_ => Int(marks.size))
  spec var guides = turns
  spec var turn = 0
  while frontier.pop() is some(pixel) {
    invariant is_queued(ground, progress, frontier) and has_edge(ground, progress)
    invariant every start in starts { progress[start] is :waiting | :done }
    invariant ground.fits(Route { turns, guides }, unwrapped)
    invariant turn == progress.count(state => state is :done)
    invariant every at, value in unwrapped {
      (value - wrapped[at]) % cycle == 0 and value.abs() <= cycle + half_cycle * turn
    }

    invariant is_in_order(ground, progress, turns, turn)
    invariant every at, state in progress {
      if state is :done {
        ground.follows_guide(Route { turns, guides }, unwrapped, at)
      } else {
        unwrapped[at] == wrapped[at]
      }
    }

    decreases marks.size - turn

    spec before = progress
    prove pixel < progress.size and progress[pixel] is :waiting and turn < marks.size
    prove every other, state in progress {
      if state is :waiting { levels[other] <= levels[pixel] }
    }

    guide = visit(grid, levels, edit progress, edit frontier, pixel)
    if guide is some(from) {
      unwrapped[pixel] = unwrapped[from] + phase.step(wrapped[from], wrapped[pixel])
    }

    progress[pixel] = :done
    proof takes_its_turn(ground, before, progress, turns, turn, pixel)
    spec turns = turns.with_item_at(pixel, turn)
    spec guides = guides.with_item_at(pixel, guide else pixel)
    spec turn += 1
  }

  prove every state in progress { state is not :waiting }
  prove every pixel, label in found.labels {
    if label > 0 { progress[pixel] is :done }
  } by {
    is_done_if_joined(ground, progress, starts[label - 1], pixel)
  }

  proof route_shows(ground, Route { turns, guides }, unwrapped)
  unwrapped
}

// Queues a pixel's unreached neighbors, and returns the most reliable of those that are done.
fn visit(
  grid: Grid,
  levels: [Level],
  edit progress: [Progress],
  edit frontier: Frontier,
  pixel: Size,
) -> Size? {
  proved require levels.size == grid.size(), progress.size == levels.size, pixel < levels.size
  claim every other, state in progress {
    was = (old progress)[other]
    state == if was is :unreached and grid.are_neighbors(pixel, other) { :waiting } else { was }
  }

  claim every other: Size {
    every level: Level {
      is_new =
        other < levels.size and progress[other] != (old progress)[other] and level == levels[other]
      frontier.count(other, level) == (old frontier).count(other, level) + Int(is_new)
    }
  }

  claim if result is some(guide) {
    grid.are_neighbors(pixel, guide) and progress[guide] is :done
  }

  claim every other, state in progress {
    if state is :done and grid.are_neighbors(pixel, other) {
      result is some(guide) and levels[other] <= levels[guide]
    }
  }

  var guide: Size? = none
  for neighbor in grid.neighbors(pixel) {
    next = neighbor else continue
    match progress[next] {
      :done => if guide is not some(best) or levels[next] > levels[best] { guide = next }
      :unreached => {
        progress[next] = :waiting
        frontier.push(next, levels[next])
      }
      :unusable | :waiting => {}
    }
  }

  guide
}

// Returns each island's most reliable pixel, or the first of several.
fn starting_pixels(found: Islands, levels: [Level]) -> List<Size> {
  require levels.size == found.labels.size
  claim result.size == found.count()
  claim every i, start in result { start < levels.size and found.labels[start] == i + 1 }
  claim every pixel, label in found.labels {
    if label > 0 { is_preferred(levels, result[label - 1], pixel) }
  }

  var starts = copy found.firsts
  for pixel, label in found.labels {
    invariant every i, start in starts {
      start < levels.size
        and found.labels[start] == i + 1
        and (start < pixel or start == found.firsts[i])
    }

    if label > 0 and levels[pixel] > levels[starts[label - 1]] { starts[label - 1] = pixel }
  }

  starts
}

spec fn is_preferred(levels: [Level], a: Int, b: Int) -> Bool {
  levels[a] > levels[b] or (levels[a] == levels[b] and a <= b)
}
