// The pixels that are waiting to be unwrapped. With a queue for each level, a push or a pop takes
// the same time however many are waiting.

import ./reliability { Level }

pub type Frontier { queues: List<Deque<Size>>, pub readonly highest: Level = 0 }
  where queues.size == 256
  claim every level, queue in @queues { level <= @highest or queue.size == 0 }

// How many times a pixel is waiting at a level.
pub spec fn Frontier.count(self, pixel: Size, level: Level) -> Int {
  @queues[level].items().count_of(pixel)
}

pub fn Frontier.new() -> Frontier {
  claim every pixel: Size {
    every level: Level { result.count(pixel, level) == 0 }
  }

  Frontier { queues: List.filled(256, Deque<Size>()) }
}

pub fn Frontier.push(edit self, pixel: Size, level: Level) {
  claim every other: Size {
    every at: Level {
      @count(other, at) == (old self).count(other, at) + Int(other == pixel and at == level)
    }
  }

  @queues[level].push_back(pixel)
  @highest = max(@highest, level)
}

// Removes the most reliable pixel. Of several, it's the one that has waited longest, so that the
// unwrapped area grows evenly.
pub fn Frontier.pop(edit self) -> Size? {
  claim if result is some(pixel) { (old self).count(pixel, @highest) > 0 }
  claim every other: Size {
    every at: Level {
      before = (old self).count(other, at)
      @count(other, at) == before - Int(result == other and at == @highest)
        and if before > 0 { result is not none and at <= @highest }
    }
  }

  while @highest > 0 and @queues[@highest].is_empty() { @highest -= 1 }
  @queues[@highest].pop_front()
}
