// The pixels that are waiting to be unwrapped. With a queue for each level, a push or a pop takes
// the same time however many are waiting.

import ./reliability { Level }

// No queue above `highest` has any pixels.
pub type Frontier { queues: List<Deque<Size>>, highest: Level = 0 } where queues.size == 256

pub fn Frontier.new() -> Frontier { Frontier { queues: List.filled(256, Deque<Size>()) } }

pub fn Frontier.push(edit self, pixel: Size, level: Level) {
  @queues[level].push_back(pixel)
  @highest = max(@highest, level)
}

// Removes the most reliable pixel. Of several, it's the one that has waited longest, so that the
// unwrapped area grows evenly.
pub fn Frontier.pop(edit self) -> Size? {
  while @highest > 0 and @queues[@highest].is_empty() { @highest -= 1 }
  @queues[@highest].pop_front()
}
