import random

fn unwrapped(width: Size, is_open: [Bool], wrapped: [Wrapped], levels: [Level]) -> List<Int> {
  grid = Grid { width, height: is_open.size / width }
  marks = is_open.map(open => if open { Mark.measured } else { :masked })
  unwrap(grid, marks, wrapped, levels)
}

test "cycles are counted both ways from the most reliable pixel" {
  expect unwrapped(5, [true; 5], [35_536, 60_536, 20_000, 45_000, 4464], [1, 1, 9, 1, 1])
    == [-30_000, -5000, 20_000, 45_000, 70_000]
}

test "an unreliable pixel is gone around, and its error goes no further" {
  // Going through the 40,000 would put the right-hand column a cycle too low.
  wrapped: [Wrapped; 6] = [0, 40_000, 10_000, 0, 5000, 10_000]
  expect unwrapped(3, [true; 6], wrapped, [9, 1, 5, 8, 7, 6])
    == [0, -25_536, 10_000, 0, 5000, 10_000]
}

test "nothing crosses a masked pixel" {
  is_open = [true, true, false, true, true]
  expect unwrapped(5, is_open, [60_000, 10_000, 30_000, 50_000, 0], [9, 8, 255, 2, 1])
    == [60_000, 75_536, 30_000, 50_000, 65_536]
}

// The spec's words, slowly: take the best pixel that touches what's done, or else the best of all.
fn plain_unwrap(width: Size, is_open: [Bool], wrapped: [Wrapped], levels: [Level]) -> List<Int> {
  var values = wrapped.map(value => Int(value)), done = List<Int>()
  var left = List.filled_by(is_open.size, pixel => pixel).filter(pixel => is_open[pixel])
  while left.max_by(pixel => levels[pixel]) is some(best_of_all) {
    reachable = left.filter(a => done.any(b => touch(width, a, b)))
    next = reachable.max_by(pixel => levels[pixel]) else best_of_all
    guides = done.filter(pixel => touch(width, pixel, next))
    if guides.max_by(pixel => levels[pixel]) is some(guide) {
      while values[next] - values[guide] >= 32_768 { values[next] -= 65_536 }
      while values[next] - values[guide] < -32_768 { values[next] += 65_536 }
    }

    done.push(next)
    left.retain(pixel => pixel != next)
  }

  values
}

fn touch(width: Size, a: Int, b: Int) -> Bool {
  (a % width - b % width).abs() + (a / width - b / width).abs() == 1
}

// Random phases contradict each other everywhere, so any change of order shows in the answer.
test "the order of unwrapping matches a plain version" (seed: u32) {
  width = each(1, 5, 6)
  var rng = random.new(seed), levels = List.filled_by(30, pixel => u8(pixel * 8))
  rng.shuffle(edit levels)
  is_open = List.filled_by(30, _ => rng.chance(0.8))
  wrapped = List.filled_by(30, _ => u16(rng.below(65_536)))
  expect unwrapped(width, is_open, wrapped, levels) == plain_unwrap(width, is_open, wrapped, levels)
}
