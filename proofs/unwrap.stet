// The terms and lemmas that the proof of `unwrap` uses.

part of unwrap

// Whether the progress and the ground agree on which pixels are unusable, and the frontier has each
// waiting pixel once, at its own level, and nothing else.
spec fn is_queued(ground: Ground, progress: [Progress], frontier: Frontier) -> Bool {
  ground.is_whole()
    and progress.size == ground.size()
    and (every pixel, state in progress { (state is :unusable) != ground.is_usable(pixel) })
    and (every pixel, state in progress {
      frontier.count(pixel, ground.levels[pixel]) == Int(state is :waiting)
    })
    and every pixel: Size {
      every level: Level {
        frontier.count(pixel, level) == 0
          or (pixel < progress.size and level == ground.levels[pixel])
      }
    }
}

// Whether the pixels that wait are the starts and those beside one that's done.
spec fn has_edge(ground: Ground, progress: [Progress]) -> Bool {
  every pixel, state in progress {
    is_beside = any other, there in progress {
      there is :done and ground.grid.are_neighbors(pixel, other)
    }

    match state {
      :unreached => not is_beside
      :waiting => is_beside or ground.is_start(pixel)
      :unusable | :done => true
    }
  }
}

// Whether each pixel that's done has had a turn by the rule, and the others' turns are still ahead.
spec fn is_in_order(ground: Ground, progress: [Progress], turns: [Int], turn: Int) -> Bool {
  ground.is_whole()
    and progress.size == ground.size()
    and turns.size == ground.size()
    and every pixel, state in progress {
      if state is :done {
        0 <= turns[pixel] < turn and ground.was_clearest(turns, pixel)
      } else {
        turns[pixel] == ground.size()
      }
    }
}

proof fn takes_its_turn(
  ground: Ground,
  before: [Progress],
  after: [Progress],
  turns: [Int],
  turn: Int,
  next: Int,
) {
  require is_in_order(ground, before, turns, turn), 0 <= turn < ground.size()
  require 0 <= next < before.size and before[next] is not :done, after.size == before.size
  require every pixel, state in after {
    (state is :done) == (pixel == next or before[pixel] is :done)
  }

  require every done, state in before {
    every other, there in before {
      if state is :done and there is not :done and ground.are_linked(done, other) {
        ground.levels[other] <= ground.levels[next]
      }
    }
  }

  claim is_in_order(ground, after, turns.with_item_at(next, turn), turn + 1)
}

// Once nothing waits, an island that has one pixel done has them all done.
proof fn is_done_if_joined(ground: Ground, progress: [Progress], start: Int, pixel: Int) {
  require ground.is_whole(), progress.size == ground.size(), has_edge(ground, progress)
  require every at, state in progress {
    state is not :waiting and (state is :unusable) != ground.is_usable(at)
  }

  require 0 <= start < progress.size and progress[start] is :done, 0 <= pixel < progress.size
  require islands.are_joined(ground.grid, ground.marks, start, pixel)
  claim progress[pixel] is :done

  // Being done has spread to every neighbor, as a label does, so it's the same all along a path.
  is_done = progress.map(state => Size(Int(state is :done)))
  islands.joined_share_a_label(ground.grid, ground.marks, is_done, start, pixel)
}

proof fn route_shows(ground: Ground, route: Route, unwrapped: [Int]) {
  require ground.is_route_to(route, unwrapped)
  claim ground.unwraps_to(unwrapped)
}
