// A picture's pixels are numbered from 0, row by row from the top left.

// With more pixels than this, two unwrapped phases could be too far apart for an Int. No machine
// has the memory for so many.
pub const max_pixels = 1 << 46

pub data Grid { width: Size, height: Size }
  where 1 <= width <= max_pixels and 1 <= height <= max_pixels and width * height <= max_pixels

pub fn Grid.size(self) -> Int { @width * @height }

// Whether two pixels share a side. The end of one row doesn't touch the start of the next.
pub spec fn Grid.are_neighbors(self, a: Int, b: Int) -> Bool {
  (first, second) = (min(a, b), max(a, b))
  0 <= first
    and second < @width * @height
    and (second == first + @width or (second == first + 1 and second % @width != 0))
}

// Returns the pixels above, below, to the left and to the right, or none at the picture's edge.
// The sides come last so that a fill which keeps a stack runs along the rows, as memory does.
pub fn Grid.neighbors(self, pixel: Size) -> [Size?; 4] {
  require pixel < @size()
  claim every other: Size { result.has(some(other)) == @are_neighbors(pixel, other) }

  x = pixel % @width
  [
    if pixel >= @width { pixel - @width } else { none },
    if pixel + @width < @size() { pixel + @width } else { none },
    if x > 0 { pixel - 1 } else { none },
    if x + 1 < @width { pixel + 1 } else { none },
  ]
}
