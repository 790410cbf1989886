// A picture's pixels are numbered from 0, row by row from the top left.

pub data Grid { width: Size, height: Size } where width >= 1 and height >= 1

pub fn Grid.size(self) -> Int { @width * @height }

// Returns the pixels to the left, to the right, above and below, or none at the picture's edge.
pub inline fn Grid.neighbors(self, pixel: Size) -> [Size?; 4] {
  x = pixel % @width
  [
    if x > 0 { pixel - 1 } else { none },
    if x + 1 < @width { pixel + 1 } else { none },
    if pixel >= @width { pixel - @width } else { none },
    if pixel + @width < @size() { pixel + @width } else { none },
  ]
}
